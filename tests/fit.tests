// Examples of fitting titles to a width.

import labels { BadWidth, Style, Titles, fit, last_part }

const shop: List<Text> = [
  "shop/server/src/main.rs",
  "shop/client/src/main.rs",
  "shop/client/src/cart.rs",
]

fn spelled(titles: Titles) -> List<Text> {
  titles.all.map(title => if title.is_too_wide { "{title.text} (too wide)" } else { title.text })
}

fn fitted(paths: [Text], width: Int) -> List<Text> {
  spelled(fit(paths, Style("/"), last_part, width))
}

test "a label that fits is the title" {
  expect fitted(shop, each(18, 30, Int.max_value()))
    == ["…/server/…/main.rs", "…/client/…/main.rs", "…/cart.rs"]
}

test "if nothing fits, the title is the label, too wide" {
  expect fitted(shop, 16)
    == ["…/server/…/main.rs (too wide)", "…/client/…/main.rs (too wide)", "…/cart.rs"]
}

test "width is counted in columns, quotes and all" {
  expect fitted(["a/東京"], 6) == ["…/東京"]
  expect fitted(["a/東京"], 5) == ["…/東京 (too wide)"]
  expect fitted(["…"], 3) == [`"…"`]
  expect fitted([""], 1) == [`"" (too wide)`]
}

test "a width below 1 is refused with a reason" {
  width = each(0, -1, Int.min_value())
  expect fitted(shop, width) fails BadWidth { .. }
  expect fitted([], width) fails BadWidth { .. }
  expect "{BadWidth { width }}" == "the width has to be at least 1 column, but it's {width}"
}

test "titles come in the order that was asked, repeats included" {
  expect fitted(["b/x", "y", "a/x", "b/x"], 16) == ["b/x", "y", "a/x", "b/x"]
  expect fitted([], 16).is_empty()
}

test "only a title's exact text resolves" {
  titles = fit(shop, Style("/"), last_part, 16)
  expect titles.resolve("…/server/…/main.rs") == "shop/server/src/main.rs"
  expect titles.resolve("…/cart.rs") == "shop/client/src/cart.rs"
  expect titles.resolve(each(`…/"cart.rs"`, "shop/client/src/cart.rs", `"`, "")) is none
}
