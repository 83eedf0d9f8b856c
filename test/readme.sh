#!/bin/sh
# Releases each example in README.md as a user would, in a new project that adds this package, and
# compares what it prints with the block of text that follows it.
set -eu

. test/new_project.sh

awk '
  /^```stet$/ { file = "example" ++count ".txt"; next }
  /^```text$/ { file = "expected" count ".txt"; next }
  /^```/      { file = ""; next }
  file        { print > file }
' "$package/README.md"

# If there are no examples, the pattern stays as it is and `cp` fails.
for example in example*.txt; do
  cp "$example" src/main.stet
  stet release
  out/main > printed.txt
  diff -u "expected${example#example}" printed.txt
  echo "${example%.txt} prints what README.md says"
done
