// Labels large sets in a real build, checks that every label resolves, and prints how long it took.

import labels { Labels, Style, last_part, no_part }
import random

data WrongLabel { set: Text }

fn check(set: Str, names: [List<Text>]) {
  start = Clock.monotonic()
  found = Labels.new(names, no_part)
  elapsed = Clock.monotonic() - start

  for name in names {
    label = found.label_of(name) else fail WrongLabel { set }
    if found.resolve(label) != name[..] { fail WrongLabel { set } }
  }

  Console.print("{set}: {names.size} names in {elapsed}")
}

// Checks that the answers all differ, and that each reads back with its own name's last part.
fn check_shortened(set: Str, names: [Text]) {
  style = Style("/")
  start = Clock.monotonic()
  texts = labels.shorten(names, style, last_part)
  elapsed = Clock.monotonic() - start

  if Set.of(texts).size != Set.of(names).size { fail WrongLabel { set } }
  for index, name in names {
    label = style.parse(texts[index])
    last = label.pieces.last() else fail WrongLabel { set }
    :part(part) = last else fail WrongLabel { set }
    if style.split(name).last() != part { fail WrongLabel { set } }
  }

  Console.print("{set}: {names.size} names shortened in {elapsed}")
}

// Paths of 4 to 12 parts, in which many files have the same name.
fn source_tree(count: Size) -> List<List<Text>> {
  var rng = random.new(1)
  List.filled_by(count, _ => {
    folders = List.filled_by(3 + rng.below(9), _ => "folder{rng.below(12)}")
    folders + ["file{rng.below(500)}.txt"]
  })
}

fn repeated(size: Size) -> List<Text> { List.filled_by(size, _ => "a") }

fn main() {
  check("a source tree", source_tree(200_000))
  check("a long shared stretch", [["x"] + repeated(500_000), ["y"] + repeated(500_000)])

  // These are the slowest kinds, since a name is told apart only once all of it shows.
  check("each the tail of the next", List.filled_by(300, repeated))
  check("two long tails", [repeated(2000), repeated(2001)])

  check_shortened("a source tree", source_tree(200_000).map(parts => parts.join("/")))
  check_shortened("a part of many quotes", ["a/" + "\"".repeat(1_000_000), "/".repeat(500_000)])
}
