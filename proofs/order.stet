// Shows that `<` puts names in one order. A user who relies on our claims proves the sorting again
// for their own part type, and for a record of several fields, the prover doesn't find this alone.

proof fn parts_are_ordered<Part: Owned + Ordered>(a: Part, b: Part, c: Part) {
  claim not (a < b and b < a)
  claim a < b or b < a or a == b
  claim if a < c { a < b or b < c }
}

pub proof fn names_are_ordered<Part: Owned + Ordered>(a: [Part], b: [Part], c: [Part]) {
  decreases a.size
  claim not (a < b and b < a)
  claim a < b or b < a or a == b
  claim if a < c { a < b or b < c }

  // Each step is kept, even if the part types in proved.stet can do without it.
  if a.size > 0 and b.size > 0 {
    parts_are_ordered(a[0], b[0], b[0])
    if c.size > 0 {
      parts_are_ordered(a[0], b[0], c[0])
      names_are_ordered(a[1..], b[1..], c[1..])
    } else {
      names_are_ordered(a[1..], b[1..], c)
    }
  }
}
