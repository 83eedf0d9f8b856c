#!/bin/sh
# Proves a user's own claims, in a new project that adds this package. They rely on what README.md
# calls proved, including that each call ends without a panic. A proof that passes in the package
# can still fail there. Run this from the package's folder.
set -eu

. test/new_project.sh

cat > src/main.stet <<'END'
import you/labels { Label, Labels, Style, last_part }

pub data Step { kind: Text, id: Int }
Step is Ordered

pub fn titles(paths: [Text], style: Style) -> List<Text> {
  claim never panics
  claim terminates
  claim result.size == paths.size
  claim every j in 0..paths.size {
    every i in 0..j { (result[i] == result[j]) == (paths[i] == paths[j]) }
  }

  labels.shorten(paths, style, last_part)
}

pub fn trimmed_titles(paths: [Text], style: Style) -> List<Text> {
  claim never panics
  claim terminates
  claim result.size == paths.size
  claim every j in 0..paths.size {
    every i in 0..j { (result[i] == result[j]) == (paths[i] == paths[j]) }
  }

  labels.shorten(paths, style, last_part, trim_ends: true)
}

pub fn title_resolves(paths: [Text], style: Style, at: Size, trim_ends: Bool) -> Bool {
  require at < paths.size
  claim never panics
  claim terminates
  claim result

  fitted = labels.fit(paths, style, last_part, 20, :last, true, trim_ends) catch _ { return false }
  fitted.resolve(fitted.all[at].text) == paths[at][..]
}

pub fn resolves(names: [List<Step>], name: List<Step>) -> Bool {
  claim never panics
  claim terminates
  claim result == names.has(name)

  found = Labels.new(names, (steps, at) => steps[at].kind == "disk")
  found.label_of(name) is some(label) and found.resolve(label) == name[..]
}

pub fn reads_back(label: Label<Text>, style: Style) -> Bool {
  claim never panics
  claim terminates

  parsed = style.parse(style.format(label)) catch _ { return false }
  parsed == label
}

fn main() {
  _ = titles(["a/b"], Style("/"))
  _ = trimmed_titles(["a/b"], Style("/"))
  _ = title_resolves(["a/b"], Style("/"), 0, false)
  _ = title_resolves(["a/b"], Style("/"), 0, true)
  _ = resolves([], [])
  _ = reads_back(Label { pieces: [] }, Style("/"))
}
END

stet prove
stet release
