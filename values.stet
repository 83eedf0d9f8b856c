// The plain data that the package's calls take, return and fail with. Import it from labels.stet.

// A user's `export fn` can only name a type that's declared in a pub module. An alias isn't enough.
pub module

must only panic explicitly

// A gap stands for one or more hidden parts.
pub type Piece<Part: Owned> = part(Part) | gap

// A name with some of its parts hidden.
pub data Label<Part: Owned> { pieces: List<Piece<Part>> }

// The end of a name whose parts are revealed first, and at which names are lined up to compare
// them.
pub type End = first | last

internal fn End.position(self, depth: Size, size: Size) -> Size {
  require depth < size

  match self {
    :first => depth
    :last => size - 1 - depth
  }
}

// A title that's too wide is what `shorten` answers for its name.
pub data Title { text: Text, is_too_wide: Bool }

// Each of these would let two labels print the same.
pub type BadStyle = empty_mark | quote_in_mark | separator_in_gap

BadStyle is Shown {
  fn text(self) -> Text {
    match self {
      :empty_mark => "the separator and the gap mark can't be empty"
      :quote_in_mark => "the separator and the gap mark can't contain a double quote"
      :separator_in_gap => "the gap mark can't contain the separator, or run into it"
    }
  }
}

// A quoted part isn't closed, or is followed by something other than the separator.
pub data BadQuotes {}

BadQuotes is Shown {
  fn text(self) -> Text {
    "a quoted part has to end with a quote, before the next separator"
  }
}

// The width was below 1.
pub data BadWidth { width: Int }

BadWidth is Shown {
  fn text(self) -> Text { "the width has to be at least 1 column, but it's {@width}" }
}
