import unicode { display_width }
import ./patterns { patterns, search_letters, usual_styles }

// Each try costs as much as the name is long, so many wasted ones would take quadratic time.
test "filling wastes no tries, whatever part a name repeats" {
  style = each(usual_styles())
  for part in patterns(search_letters, 3) {
    entry = Entry.new(List.filled(20, part), (name, at) => at == name.size - 1)
    for depth in depths_that_may_fit(entry, style, :last, 30, :kept) {
      label = abbreviate(entry.name, shown_to_depth(entry, :last, depth))
      expect display_width(style.format(label)) <= 30
    }
  }
}
