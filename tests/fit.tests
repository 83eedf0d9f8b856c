// Examples of fitting titles to a width.

import labels { BadWidth, Style, fit, last_part, no_part }
import unicode { display_width }
import ./examples { fitted, metrics, shop, spelled }

test "a label that fits is the title" {
  expect fitted(shop, each(18, 30, Int.max_value()))
    == ["…/server/…/main.rs", "…/client/…/main.rs", "…/cart.rs"]
}

test "if nothing fits, the title is the label, too wide" {
  expect fitted(shop, 16)
    == ["…/server/…/main.rs (too wide)", "…/client/…/main.rs (too wide)", "…/cart.rs"]
}

test "width is counted in columns, quotes and all" {
  expect fitted(["a/東京"], 6) == ["…/東京"]
  expect fitted(["a/東京"], 5) == ["…/東京 (too wide)"]
  expect fitted(["…"], 3) == [`"…"`]
  expect fitted([""], 1) == [`"" (too wide)`]
}

test "a width below 1 is refused with a reason" {
  width = each(0, -1, Int.min_value())
  expect fitted(shop, width) fails BadWidth { .. }
  expect fitted([], width) fails BadWidth { .. }
  expect "{BadWidth { width }}" == "the width has to be at least 1 column, but it's {width}"
}

test "titles come in the order that was asked, repeats included" {
  expect fitted(["b/x", "y", "a/x", "b/x"], 16) == ["b/x", "y", "a/x", "b/x"]
  expect fitted([], 16).is_empty()
}

test "only a title's exact text resolves" {
  titles = fit(shop, Style("/"), last_part, 16)
  expect titles.resolve("…/server/…/main.rs") == "shop/server/src/main.rs"
  expect titles.resolve("…/cart.rs") == "shop/client/src/cart.rs"
  expect titles.resolve(each(`…/"cart.rs"`, "shop/client/src/cart.rs", `"`, "")) is none
}

test "a long part is clipped, with as many characters kept as fit" {
  pods: List<Text> = [
    "prod.eu.checkout-service-7d9f8b6c5d-szprk.http.p50",
    "prod.eu.checkout-service-7d9f8b6c5d-szprk.http.p99",
    "prod.eu.checkout-service-7d9f8b6c5d-m625h.http.p50",
    "prod.eu.checkout-service-7d9f8b6c5d-m625h.http.p99",
  ]

  expect spelled(fit(pods, Style(".", "*"), last_part, 24)) == [
    "*.checkou*d-szprk.*.p50",
    "*.checkou*d-szprk.*.p99",
    "*.checkou*d-m625h.*.p50",
    "*.checkou*d-m625h.*.p99",
  ]
}

test "a clipped title resolves, and the label that it replaced doesn't" {
  titles = fit(shop, Style("/"), last_part, 17)
  expect spelled(titles) == ["…/se…er/…/main.rs", "…/cl…nt/…/main.rs", "…/cart.rs"]
  expect titles.resolve("…/se…er/…/main.rs") == "shop/server/src/main.rs"
  expect titles.resolve("…/server/…/main.rs") is none
}

test "one k serves the whole title, and a part that it wouldn't narrow stays whole" {
  paths: List<Text> = ["abcdefg/0123456789/f", "abcdefg/x/f", "y/0123456789/f"]
  expect fitted(paths, 19)[0] == "abcdefg/0123…6789/f"
  expect fitted(paths, 17)[0] == "abcdefg/012…789/f"
  expect fitted(paths, 16)[0] == "ab…fg/01…89/f"
}

test "a required part is never clipped" {
  expect fitted(["a/a-long-file-name"], 9) == ["…/a-long-file-name (too wide)"]
  expect spelled(fit(["a/a-long-file-name"], Style("/"), no_part, 9)) == ["…/a-l…ame"]
}

test "names that would clip alike go back to their labels" {
  paths: List<Text> = [
    "backup-monday-full/db.sql",
    "backup-friday-full/db.sql",
    "backup-monday-diff/db.sql",
  ]

  expect fitted(paths, 16) == [
    "backup-monday-full/db.sql (too wide)",
    "backup-friday-full/db.sql (too wide)",
    "back…diff/db.sql",
  ]
}

test "a name doesn't clip to another's label, and doesn't clash with its own repeat" {
  expect fitted(["abcdefgh/f", "ab…gh/f", "abcdefgh/f"], 7)
    == ["abcdefgh/f (too wide)", "ab…gh/f", "abcdefgh/f (too wide)"]
  expect fitted(["abcdefgh/f", "x/f", "abcdefgh/f"], 7) == ["ab…gh/f", "x/f", "ab…gh/f"]
}

test "a name doesn't clip to another name, whether or not that one shows whole" {
  paths: List<Text> = ["abcdefgh/f", "abcdefgh/g", "ab…gh/f"]
  expect spelled(fit(paths, Style("/"), no_part, 7, :first))
    == ["abcdefgh/f (too wide)", "ab…gh/g", "ab…gh/…"]
  expect spelled(fit(paths, Style("/"), no_part, 7, :first, fill: true))
    == ["abcdefgh/f (too wide)", "ab…gh/g", "ab…gh/f"]
}

test "clipping counts the characters that a person sees" {
  expect fitted(["東京都庁舎資料/a.md", "cafe\u{301}-menu-re\u{301}sume\u{301}/a.md"], 14)
    == ["東京…資料/a.md", "cafe\u{301}…sume\u{301}/a.md"]
  expect fitted(["🇫🇷👍🏽-and-🇯🇵🇰🇪/f", "x/f"], 11)[0] == "🇫🇷👍🏽…🇯🇵🇰🇪/f"
}

test "a clipped part is quoted like any other" {
  expect fitted([`"abcdefgh"/f`, "x/f"], 12)[0] == `"""a…h"""/f`
}

test "the largest k is found even if a smaller one doesn't fit" {
  // Keeping two would make a separator with the gap mark, and so need quotes.
  expect spelled(fit([`a:cdefgh""`], Style("::", ":*"), no_part, 8)) == [`a:c:*h""`]
}

test "a clip that only saves the quotes still counts" {
  expect spelled(fit(["xabc"], Style("abcabc"), no_part, 5)) == ["xa…bc"]
}

test "filling reveals parts while there's room, and a name that fits whole shows whole" {
  expect fitted(shop, 20, fill: true)
    == ["…/server/src/main.rs", "…/client/src/main.rs", "…/client/src/cart.rs"]
  expect fitted(shop, each(23, Int.max_value()), fill: true) == shop
}

test "filling starts from the end that's tried first" {
  expect spelled(fit(metrics, Style(".", "*"), no_part, 22, :first, fill: true))
    == ["prod.eu.checkout.*", "prod.us.checkout.*", "prod.us.search.*"]
}

test "filling doesn't skip a part that's too wide" {
  expect fitted(["a/b/a-long-folder/c/f"], 12, fill: true) == ["…/c/f"]
}

test "the longest run is found even if a shorter one, or the label, doesn't fit" {
  expect fitted(["/a/f"], 4, fill: true) == ["/a/f"]
  expect spelled(fit(["a/b/f"], Style("/", "[...]"), last_part, 5, fill: true)) == ["a/b/f"]
}

test "with no room to fill, the title is the label, or is clipped" {
  width = each(16, 17, 18)
  expect fitted(shop, width, fill: true)[..2] == fitted(shop, width)[..2]
}

test "a filled title and a clipped one that match both go back to their labels" {
  paths: List<Text> = ["ab…gh/f/end", "abcdefgh/f/end", "x/f/end"]
  titles = fit(
    paths,
    Style("/"),
    (name, at) => at == if name[0] == "ab…gh" { 0 } else { 1 },
    9,
    :first,
    fill: true,
  )
  expect spelled(titles) == ["ab…gh/…", "abcdefgh/f/… (too wide)", "x/f/end"]
  expect titles.resolve("ab…gh/f/…") is none
}

test "a name that's filled whole keeps that title from one that would clip to it" {
  paths: List<Text> = ["ab…gh/f", "abcdefgh/f", "x/f"]
  style = Style("/")
  titles = fit(paths, style, (name, at) => (name[0] == "ab…gh") == (at == 0), 7, fill: true)
  expect spelled(titles) == ["ab…gh/f", "abcdefgh/f (too wide)", "x/f"]
  expect titles.resolve("ab…gh/f") == "ab…gh/f"
}

test "a clip is compared with other names as they print, quotes and all" {
  expect spelled(fit([`"abcdefgh/f`, `"abcdefgh/g`, `"a…gh/f`], Style("/"), no_part, 10, :first))
    == [`"""abcdefgh"/f (too wide)`, `"""a…gh"/g`, `"""a…gh"/…`]

  // The third is spelled like the first's clip, but prints with quotes of its own.
  expect spelled(
    fit([`"abcdefgh/f`, `"abcdefgh/g`, `"""a…gh"/f`], Style("/"), no_part, 10, :first)
  )[0] == `"""a…gh"/f`
}

// Generated names like these showed that printing every candidate took too long.
test "long names are fitted at many widths without delay" {
  paths: List<Text> = ["/".repeat(5000), "each index is an entry's".repeat(176)]
  for width in 5..4000 by 100 {
    expect display_width(fitted(paths, width, fill: true)[0]) == width
    expect display_width(fit(paths, Style("/"), no_part, width).all[1].text) == width
  }
}

test "a long name of joiners that join nothing is clipped without delay" {
  unit = "a\u{200b}\u{200d}"
  expect fitted(["x/f", unit.repeat(4_000) + "/f"], 40)
    == ["x/f", "{unit.repeat(18)}a\u{200b}…\u{200b}\u{200d}{unit.repeat(18)}/f"]
}

test "a long name of skin tones that join nothing is clipped without delay" {
  unit = "\u{1}\u{1f3fd}"
  expect fitted(["x/f", unit.repeat(8_000) + "/f"], 40)
    == ["x/f", "{unit.repeat(9)}…{unit.repeat(9)}/f"]
}
