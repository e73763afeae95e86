// Switches the bracketed list at a cursor between one line and one item per line.

pub module

import ./src/notation

pub type Notation = notation.Notation
pub type Brackets = notation.Brackets
pub type Quotes = notation.Quotes
pub type Reach = notation.Reach
pub type BlockComment = notation.BlockComment
pub type NotationError = notation.NotationError
pub type Syntax = notation.Syntax
