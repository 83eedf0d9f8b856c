// Titles an editor's tabs, and then trims the names in a chart's legend.

import labels { Labels, Style, last_part }

// If the names are text, one call is enough.
fn print_tabs() {
  paths: List<Text> = [
    "shop/server/src/main.rs",
    "shop/client/src/main.rs",
    "shop/client/src/cart.rs",
    "docs/index.md",
    "shop/docs/index.md",
  ]

  for index, title in labels.shorten(paths, Style("/"), last_part) {
    Console.print("{title.pad_end(22)}{paths[index]}")
  }
}

// Keep a Labels to resolve them later. Here a unit, such as "ms", always shows.
fn print_legend() {
  style = Style(".", gap: "*")
  metrics = [
    "prod.europe.checkout.latency.p50.ms",
    "prod.europe.checkout.latency.p99.ms",
    "prod.asia.checkout.latency.p99.ms",
    "prod.asia.checkout.traffic.out.bytes",
  ].map(metric => style.split(metric))

  legend = Labels.new(metrics, (name, at) => name[at] == "ms" or name[at] == "bytes", from: :first)
  for entry in legend.entries {
    Console.print("{style.format(entry.label).pad_end(22)}{entry.name.join(".")}")
  }

  clicked = "*.asia.*.ms"
  if legend.resolve(style.parse(clicked)) is some(name) {
    Console.print("{clicked} is {name.join(".")}")
  }
}

fn main() {
  print_tabs()
  Console.print("")
  print_legend()
}
