#!/bin/sh
# Proves a user's program in a new project that adds this package. Their part type is one that the
# prover can't show to be in order, which mustn't stop their release.
set -eu

package=$PWD
project=$(mktemp -d)
trap 'rm -rf "$project"' EXIT
cd "$project"

mkdir src
cp "$package/package.stet" .
echo 'fn main() {}' > src/main.stet
stet add "$package" you/labels

cat > src/main.stet <<'END'
import you/labels { Labels, Style, last_part }

data TypeName { name: Text, arguments: List<TypeName> = [] }
TypeName is Ordered

fn main() {
  int = TypeName { name: "Int" }
  found = Labels.new([[int, TypeName { name: "List", arguments: [int] }]], last_part)
  for entry in found.entries { Console.print(Style("/").format(entry.label)) }
}
END

stet prove
