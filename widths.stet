// Measures text in a terminal's columns.

must only panic explicitly

import unicode { display_width }

internal fn fits(title: Str, width: Int) -> Bool { display_width(title) <= width }
