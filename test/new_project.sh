# Moves into a new project that adds this package, as a user's would, and removes it on exit.
# Scripts source this from the package's folder, whose path it leaves in $package.

package=$PWD
project=$(mktemp -d)
trap 'rm -rf "$project"' EXIT
cd "$project"

mkdir src
cp "$package/package.stet" .
echo 'fn main() {}' > src/main.stet
stet add "$package" you/labels
