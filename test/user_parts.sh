#!/bin/sh
# Releases a program that makes every public call, in a new project that adds this package. A user
# who makes no claims mustn't have to prove any of ours, which may be too hard for their part type.
# This one is a type that the prover can't show to be in order.
set -eu

. test/new_project.sh

cat > src/main.stet <<'END'
import you/labels { Labels, Style, first_part, last_part, no_part }

data TypeName { name: Text, arguments: List<TypeName> = [] }
TypeName is Ordered

fn main() {
  int = TypeName { name: "Int" }
  found = Labels.new([[int, TypeName { name: "List", arguments: [int] }]], last_part)
  style = Style("/")
  for entry in found.entries {
    label = found.label_of(entry.name) else panic("it's in the set")
    _ = found.resolve(label)
    text = style.format(label)
    _ = style.parse(text)
    _ = style.split(text)
    _ = labels.shorten([text], style, first_part)
    _ = labels.shorten([text], style, no_part)
    _ = labels.fit([text], style, last_part, 20, fill: true).resolve(text)
    _ = labels.shorten([text], style, last_part, trim_ends: true)
    _ = labels.fit([text], style, last_part, 20, fill: true, trim_ends: true)
  }
}
END

if stet prove -v 2>&1 | grep '^deps/'; then
  echo "a user would have to prove the claims above for their own part type"
  exit 1
fi

stet prove
stet release
