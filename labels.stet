// Short, distinct labels for paths and other names that have several parts.

pub module

import ./label

pub type Label<Part: Owned> = label.Label<Part>
pub type Piece<Part: Owned> = label.Piece<Part>
