#!/bin/sh
# Releases a user's own library for Python, in a new project that adds this package. Its functions
# fail with this package's refusals, and each has to reach the caller as a failure of that name.
set -eu

. test/new_project.sh

cat > tabs.stet <<'END'
import you/labels { BadQuotes, BadStyle, BadWidth, Style, last_part }

export fn titles(paths: [Text], separator: Str, width: Int) -> List<Text> fails BadStyle | BadWidth {
  labels.fit(paths, Style(separator), last_part, width).all.map(title => title.text)
}

export fn count_pieces(text: Str) -> Int fails BadQuotes {
  style = Style("/") catch _ { panic("a slash is a good separator") }
  style.parse(text).pieces.size
}
END

stet release --lib python tabs.stet -o dist
python3 -m zipfile -e dist/*.whl site

PYTHONPATH=site python3 - <<'END'
import stet_tabs as tabs
from unittest import TestCase

refuses = TestCase().assertRaisesRegex

assert tabs.titles(["a/x/f", "b/y/f"], "/", 20) == ["…/x/f", "…/y/f"]
assert tabs.count_pieces('"a"/…') == 2

with refuses(tabs.BadWidth, "at least 1 column, but it's 0"):
    tabs.titles(["a/f"], "/", 0)

with refuses(tabs.BadStyle, "can't be empty"):
    tabs.titles(["a/f"], "", 20)

with refuses(tabs.BadQuotes, "has to end with a quote"):
    tabs.count_pieces('"a')
END

# Whatever any public call can fail with has to cross over too, in any language.
refusals=$(stet doc "$package/labels.stet" --quiet | sed -n 's/^pub fn .* fails //p' | tr '|' ' ')
test -n "$refusals"
for refusal in $refusals; do
  cat > passing.stet <<END
import you/labels { $refusal }

export fn pass_on(take refusal: $refusal) fails $refusal { fail refusal }
END

  stet check passing.stet --lib python,rust,go,c
done

# So does the plain data that the calls take and return.
cat > passing.stet <<'END'
import you/labels { End, Label, Title }

export fn pass_on(from: End, label: Label<Text>, title: Title) -> (End, Label<Text>, Title) {
  (from, label, title)
}
END

stet check passing.stet --lib python,rust,go,c
