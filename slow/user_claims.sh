#!/bin/sh
# Proves a user's own claims, in a new project that adds this package.
set -eu

package=$PWD
project=$(mktemp -d)
trap 'rm -rf "$project"' EXIT
cd "$project"

mkdir src
cp "$package/package.stet" .
echo 'fn main() {}' > src/main.stet
stet add "$package" you/labels

cat > src/main.stet <<'END'
import you/labels { Style, last_part }

pub fn titles(paths: [Text], style: Style) -> List<Text> {
  claim never panics

  labels.shorten(paths, style, last_part)
}

fn main() {
  _ = titles(["a/b"], Style("/"))
}
END

stet prove
