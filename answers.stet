// Chooses what `shorten` answers for each name, which comes down to who keeps their end marks.

must only panic explicitly

import ./clashes { all_differ, settle_clashes }
import ./ends { EndMarks, print_label, printed_trimmed, without_end_gaps }
import ./entry { Entry }
import ./style {
  Style, only_equal_labels_print_alike, printed, printed_reads_back, printed_whole, tokens,
}
import ./values { Label }
import ./wholes { is_other_name, marked_label_spells_no_other, spells_another }

// A name's printed label, and how it was printed.
internal data Answer { text: Text, end_marks: EndMarks }

fn Answer.new(label: Label<Text>, style: Style, end_marks: EndMarks) -> Answer {
  Answer { text: print_label(label, style, end_marks), end_marks }
}

// Returns a different answer for each entry. `names` has their names as they were given.
internal fn choose_answers(
  entries: [Entry<Text>],
  names: [Text],
  style: Style,
  trim_ends: Bool,
) -> List<Answer> {
  claim result.size == entries.size
  claim every at, entry in entries {
    match result[at].end_marks {
      :kept => result[at].text == printed(style, tokens(entry.label))
      :left_off => trim_ends and result[at].text == printed_trimmed(style, entry.label)
    }
  }

  claim if every j in 0..entries.size {
    every i in 0..j { entries[i].label != entries[j].label }
  } {
    every j in 0..result.size {
      every i in 0..j { result[i].text != result[j].text }
    }
  }

  claim every at, entry in entries {
    not spells_another(result[at].text, entry.name, names, style)
  }

  claim if trim_ends {
    every at, entry in entries {
      result[at].text == printed_trimmed(style, entry.label)
        or spells_another(printed_trimmed(style, entry.label), entry.name, names, style)
        or any other in 0..entries.size {
          other != at
            and printed_trimmed(style, entries[other].label) == printed_trimmed(style, entry.label)
        }
    }
  }

  prove every a in entries {
    every b in entries {
      if printed(style, tokens(a.label)) == printed(style, tokens(b.label)) { a.label == b.label }
    }
  } by {
    // With their marks, the labels all print differently, so a name can always go back to its own.
    only_equal_labels_print_alike(style, a.label, b.label)
  }

  prove every a in entries {
    every b in entries {
      if printed(style, tokens(a.label)) == printed_trimmed(style, b.label) {
        printed_trimmed(style, a.label) == printed_trimmed(style, b.label)
      }
    }
  } by {
    trimmed_print_has_no_end_gaps(style, a.label, b)
  }

  prove every entry in entries {
    every name in names {
      if printed(style, tokens(entry.label)) == printed_whole(style, name) {
        entry.name == name.text_parts(style.separator)
      }
    }
  } by {
    marked_label_spells_no_other(style, entry, name)
  }

  marked = entries.map(entry => Answer(entry.label, style, :kept))
  if not trim_ends { return marked }

  known = Set.of(names)
  wanted = List.filled_by(entries.size, at => {
    answer = Answer(entries[at].label, style, :left_off)
    if is_other_name(answer.text, entries[at].name, known, style) {
      copy marked[at]
    } else {
      answer
    }
  })

  // Labels such as "f" and "…/f" differ only in their end marks, so they have to keep them.
  goes_back = settle_clashes(texts_of(wanted), texts_of(marked))

  // A user who relies on our claims proves them again, and this step spares a long search.
  prove if every j in 0..entries.size {
    every i in 0..j { entries[i].label != entries[j].label }
  } {
    all_differ(texts_of(marked))
  }

  prove every at in 0..entries.size {
    if goes_back[at] {
      any other in 0..entries.size {
        other != at
          and (wanted[other].text == wanted[at].text or marked[other].text == wanted[at].text)
      }
    }
  }

  List.filled_by(entries.size, at => copy (if goes_back[at] { marked[at] } else { wanted[at] }))
}

internal fn texts_of(answers: [Answer]) -> List<Str> {
  claim result.size == answers.size
  claim every at, answer in answers { result[at] == answer.text }

  answers.map(answer => answer.text[..])
}

// A name's label never has two gaps in a row, so trimming it again would change nothing.
proof fn trimmed_print_has_no_end_gaps(style: Style, label: Label<Text>, entry: Entry<Text>) {
  claim if printed(style, tokens(label)) == printed_trimmed(style, entry.label) {
    printed_trimmed(style, label) == printed_trimmed(style, entry.label)
  }

  printed_reads_back(style, tokens(label))
  printed_reads_back(style, without_end_gaps(tokens(entry.label)))
}
