// Names and helpers that the examples of titles and of end marks share.

import labels { Style, Titles, fit, last_part }

pub const shop: List<Text> = [
  "shop/server/src/main.rs",
  "shop/client/src/main.rs",
  "shop/client/src/cart.rs",
]

pub const metrics: List<Text> = [
  "prod.eu.checkout.latency.p99",
  "prod.us.checkout.latency.p99",
  "prod.us.search.errors.count",
]

pub fn spelled(titles: Titles) -> List<Text> {
  titles.all.map(title => if title.is_too_wide { "{title.text} (too wide)" } else { title.text })
}

// Returns the titles of paths whose file names are required.
pub fn fitted(
  paths: [Text],
  width: Int,
  fill: Bool = false,
  trim_ends: Bool = false,
) -> List<Text> {
  spelled(fit(paths, Style("/"), last_part, width, fill: fill, trim_ends: trim_ends))
}
