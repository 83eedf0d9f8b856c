// Labels large sets in a real build, checks that every label resolves, and prints how long it took.

import labels { Labels, Style, last_part, no_part }
import random
import unicode { display_width }

data WrongLabel { set: Text }
data TooSlow { set: Text }

fn label_and_resolve(set: Str, names: [List<Text>]) {
  start = Clock.monotonic()
  found = Labels.new(names, no_part)
  elapsed = Clock.monotonic() - start

  for name in names {
    label = found.label_of(name) else fail WrongLabel { set }
    if found.resolve(label) != name[..] { fail WrongLabel { set } }
  }

  Console.print("{set}: {names.size} names in {elapsed}")
}

// Checks that the answers all differ, and that each reads back with its own name's last part.
fn shorten_and_parse(set: Str, names: [Text], trim_ends: Bool = false) {
  style = Style("/")
  start = Clock.monotonic()
  texts = labels.shorten(names, style, last_part, trim_ends: trim_ends)
  elapsed = Clock.monotonic() - start

  if Set.of(texts).size != Set.of(names).size { fail WrongLabel { set } }
  for index, name in names {
    label = style.parse(texts[index])
    last = label.pieces.last() else fail WrongLabel { set }
    :part(part) = last else fail WrongLabel { set }
    if style.split(name).last() != part { fail WrongLabel { set } }
  }

  Console.print("{set}: {names.size} names shortened in {elapsed}")
}

// Checks that each title resolves and is marked rightly, and returns the first one's width.
fn fit_and_resolve(
  set: Str,
  names: [Text],
  width: Int,
  fill: Bool = false,
  trim_ends: Bool = false,
) -> Int {
  start = Clock.monotonic()
  titles = labels.fit(names, Style("/"), last_part, width, fill: fill, trim_ends: trim_ends)
  elapsed = Clock.monotonic() - start

  for index, title in titles.all {
    if titles.resolve(title.text) != names[index][..] { fail WrongLabel { set } }
    if title.is_too_wide != (display_width(title.text) > width) { fail WrongLabel { set } }
  }

  Console.print("{set}: {names.size} names fitted to {width} columns in {elapsed}")
  display_width((titles.all.first() else fail WrongLabel { set }).text)
}

// The first name is far too long, and its title has to use all of the room.
fn fit_to_full_width(
  set: Str,
  names: [Text],
  width: Int,
  fill: Bool = false,
  trim_ends: Bool = false,
) {
  if fit_and_resolve(set, names, width, fill, trim_ends) != width { fail WrongLabel { set } }
}

// Each of these takes a few milliseconds, so the limit leaves room for a slow machine.
fn fit_within_a_second(set: Str, folder: Str) {
  start = Clock.monotonic()
  _ = fit_and_resolve(set, ["x/f", "{folder}/f"], 40)
  if Clock.monotonic() - start >= 1s { fail TooSlow { set } }
}

// README.md says that a name of up to this many bytes is never slow.
const size_limit = 2_000

// Fits two names that repeat this unit up to that size. Each takes 0.2 seconds at most, so the
// limit leaves room for a slow machine.
fn fit_at_size_limit(set: Str, style: Style, unit: Str) {
  ending = "é{style.separator}f"
  count = (size_limit - ending.size) / unit.size
  names: List<Text> = [unit.repeat(count) + ending, unit.repeat(count - 1) + ending]

  start = Clock.monotonic()
  titles = labels.fit(names, style, last_part, 1, fill: true, trim_ends: true)
  elapsed = Clock.monotonic() - start

  if titles.resolve(titles.all[0].text) != names[0][..] { fail WrongLabel { set } }
  if elapsed >= 2s { fail TooSlow { set } }
  Console.print("{set}: 2 names of {size_limit} bytes fitted in {elapsed}")
}

// Paths of 4 to 12 parts, in which many files have the same name.
fn source_tree(count: Size) -> List<List<Text>> {
  var rng = random.new(1)
  List.filled_by(count, _ => {
    folders = List.filled_by(3 + rng.below(9), _ => "folder{rng.below(12)}")
    folders + ["file{rng.below(500)}.txt"]
  })
}

fn clashing_pairs(count: Size) -> List<Text> {
  List.filled_by(count, at => "file{at}") + List.filled_by(count, at => "folder/file{at}")
}

fn repeated(size: Size) -> List<Text> { List.filled_by(size, _ => "a") }

fn main() {
  label_and_resolve("a source tree", source_tree(200_000))
  label_and_resolve("a long shared stretch", [["x"] + repeated(500_000), ["y"] + repeated(500_000)])

  // These are the slowest kinds, since a name is told apart only once all of it shows.
  label_and_resolve("each the tail of the next", List.filled_by(300, repeated))
  label_and_resolve("two long tails", [repeated(2000), repeated(2001)])

  shorten_and_parse("a source tree", source_tree(200_000).map(parts => parts.join("/")))
  shorten_and_parse("a part of many quotes", ["a/" + "\"".repeat(1_000_000), "/".repeat(500_000)])

  paths = source_tree(200_000).map(parts => parts.join("/"))
  _ = fit_and_resolve("a source tree, filled", paths, 60, fill: true)
  fit_to_full_width("many parts, filled", ["/".repeat(500_000)], 250_000, fill: true)
  fit_to_full_width("many emoji, filled", ["👍🏽/".repeat(200_000)], 300_002, fill: true)

  _ = fit_and_resolve("a source tree", paths, 40)
  fit_to_full_width("a long part", ["a".repeat(1_000_000) + "/f", "x/f"], 500_003)
  fit_to_full_width("a part of many quotes", ["\"".repeat(1_000_000) + "/f", "x/f"], 500_005)
  fit_to_full_width("a part of many emoji", ["👍🏽".repeat(200_000) + "/f", "x/f"], 200_003)
  fit_to_full_width(
    "a part that's mostly invisible",
    ["abcd{"\t".repeat(1_000_000)}efgh/f", "x/f"],
    9,
  )

  fit_within_a_second("joiners that join nothing", "a\u{200b}\u{200d}".repeat(4_000))
  fit_within_a_second("skin tones that join nothing", "\u{1}\u{1f3fd}".repeat(8_000))

  // These are the slowest kinds that are known, and take time in proportion to their size squared.
  fit_at_size_limit("nothing but separators", Style("/"), "/")
  fit_at_size_limit("a gap mark that joins emoji", Style("\t", "\u{200d}"), "\r")

  shorten_and_parse("a source tree, trimmed", paths, trim_ends: true)
  shorten_and_parse("all in pairs that keep their marks", clashing_pairs(100_000), trim_ends: true)
  _ = fit_and_resolve("a source tree, trimmed", paths, 30, trim_ends: true)
  _ = fit_and_resolve("a source tree, filled and trimmed", paths, 60, fill: true, trim_ends: true)
  fit_to_full_width(
    "many parts, trimmed",
    ["/".repeat(500_000)],
    250_000,
    fill: true,
    trim_ends: true,
  )
  long_part = "a".repeat(1_000_000)
  fit_to_full_width("a long part, trimmed", ["r/{long_part}/f", "r/x/f"], 500_003, trim_ends: true)
}
