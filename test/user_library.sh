#!/bin/sh
# Releases a user's own library for Python, in a new project that adds this package. Its functions
# fail with this package's refusals, and each has to reach the caller as a failure of that name.
set -eu

package=$PWD
project=$(mktemp -d)
trap 'rm -rf "$project"' EXIT
cd "$project"

mkdir src
cp "$package/package.stet" .
echo 'fn main() {}' > src/main.stet
stet add "$package" you/labels

cat > tabs.stet <<'END'
import you/labels { BadQuotes, BadStyle, BadWidth, Style, last_part }

export fn titles(paths: [Text], separator: Str, width: Int) -> List<Text> fails BadStyle | BadWidth {
  labels.fit(paths, Style(separator), last_part, width).all.map(title => title.text)
}

export fn count_pieces(text: Str) -> Int fails BadQuotes {
  style = Style("/") catch _ { panic("a slash is a good separator") }
  style.parse(text).pieces.size
}
END

stet release --lib python tabs.stet -o dist
python3 -m zipfile -e dist/*.whl site

PYTHONPATH=site python3 - <<'END'
import stet_tabs as tabs
from unittest import TestCase

refuses = TestCase().assertRaisesRegex

assert tabs.titles(["a/x/f", "b/y/f"], "/", 20) == ["…/x/f", "…/y/f"]
assert tabs.count_pieces('"a"/…') == 2

with refuses(tabs.BadWidth, "at least 1 column, but it's 0"):
    tabs.titles(["a/f"], "/", 0)

with refuses(tabs.BadStyle, "can't be empty"):
    tabs.titles(["a/f"], "", 20)

with refuses(tabs.BadQuotes, "has to end with a quote"):
    tabs.count_pieces('"a')
END
