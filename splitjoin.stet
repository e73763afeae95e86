// Switches the bracketed list at a cursor between one line and one item per line.
//
// Declare a Notation, make a Syntax from it, and pass that to toggle, split, join or fit. Every
// position is a byte offset in the UTF-8 text.

pub module

import ./src/assembly { assemble, reads_as_drafts }
import ./src/cursor_move { moved_cursor }
import ./src/draft { Source }
import ./src/fitting { Page, fitted_drafts }
import ./src/layout { comment_in_the_way, lay_out, shape_of }
import ./src/measure { line_after, line_before }
import ./src/nesting { levels_of }
import ./src/notation { is_blank }
import ./src/outline { find_list, reads_as }
import ./src/refusal
import ./src/rules {
  Rewrite, has_reason, is_faithful, is_refitted, keeps_fit_rules, keeps_rules, reads_back,
}
import ./src/style { style_at }
import ./src/trailing { settle_trailing_separator }
import ./src/writer { write_list }

pub type Notation = notation.Notation
pub type Brackets = notation.Brackets
pub type Trailing = notation.Trailing
pub type Quotes = notation.Quotes
pub type Interpolation = notation.Interpolation
pub type InnerPair = notation.InnerPair
pub type Reach = notation.Reach
pub type BlockComment = notation.BlockComment
pub type NotationError = notation.NotationError
pub type Syntax = notation.Syntax
pub type Shape = layout.Shape
pub type Refusal = refusal.Refusal

// One level of indentation.
pub type Indent = Text where it.bytes.all(byte => byte is ' ' | '\t')

// The change to make. The bytes from `start` up to `end` are the list with its brackets, and
// `replacement` is that list in its new `shape`. `cursor` is a position in the changed text.
pub data Edit { start: Size, end: Size, replacement: Text, shape: Shape, cursor: Size }

// Returns the text after the change. It has to be the text that the Edit was made for.
pub fn Edit.apply(self, text: Str) -> Text {
  require @start <= @end, text.is_boundary(@start), text.is_boundary(@end)

  // The text on both sides of the list is unchanged.
  claim result.bytes == text.bytes[..@start] + @replacement.bytes + text.bytes[@end..]

  text[..@start] + @replacement + text[@end..]
}

// Joins the list at the cursor if each of its items has its own line, and otherwise splits it.
pub fn toggle(syntax: Syntax, text: Str, cursor: Int, indent: Indent = "    ") -> Edit
    fails Refusal {
  claim if succeeds { keeps_rules(syntax, text, cursor, none, result) }
  claim if fails refusal { has_reason(syntax, text, cursor, none, refusal) }
  claim terminates

  reshape(syntax, text, cursor, none, indent)
}

// Gives each item of the list at the cursor its own line.
pub fn split(syntax: Syntax, text: Str, cursor: Int, indent: Indent = "    ") -> Edit
    fails Refusal {
  claim if succeeds { keeps_rules(syntax, text, cursor, :split, result) }
  claim if fails refusal { has_reason(syntax, text, cursor, :split, refusal) }
  claim terminates

  reshape(syntax, text, cursor, :split, indent)
}

// Takes out the line breaks between the items of the list at the cursor. Those inside an item stay.
pub fn join(syntax: Syntax, text: Str, cursor: Int) -> Edit fails Refusal {
  claim if succeeds { keeps_rules(syntax, text, cursor, :joined, result) }
  claim if fails refusal { has_reason(syntax, text, cursor, :joined, refusal) }
  claim terminates

  reshape(syntax, text, cursor, :joined, "")
}

// Joins the list at the cursor and the lists in it, and then splits those that keep a line from
// fitting in `width` columns. Each character is one column, and a tab is `tab_width`. With
// `trailing_holds_open`, a list that ends with a separator is split, and so are those around it.
pub fn fit(
  syntax: Syntax,
  text: Str,
  cursor: Int,
  indent: Indent = "    ",
  width: Int? = none,
  tab_width: Size = 4,
  trailing_holds_open: Bool = false,
) -> Edit fails Refusal {
  claim if succeeds {
    keeps_fit_rules(syntax, text, cursor, trailing_holds_open, result)
  }

  claim if fails refusal { has_reason(syntax, text, cursor, :split, refusal) }
  claim terminates

  if not text.is_boundary(cursor) { fail :bad_cursor }
  list = find_list(syntax, text, cursor)
  if cursor >= list.end { panic("the cursor is in the list") }
  levels = levels_of(syntax, text, list)
  before = line_before(text, list.start)
  page = Page { width, tab_width, before, after: line_after(syntax, text, list.end) }
  drafts = fitted_drafts(Source(syntax, text, list, indent), levels, page, trailing_holds_open)
  written = assemble(levels, drafts)
  change = Edit {
    start: list.start,
    end: list.end,
    replacement: written.bytes.utf8() else panic("tokens begin and end between characters"),
    shape: drafts[0].shape,
    cursor: list.start + moved_cursor(drafts[0].pieces, written, cursor),
  }

  changed = change.apply(text)
  if not reads_as_drafts(syntax, changed, change.cursor, list.start, written, drafts) {
    fail :would_change_tokens
  }

  // A marker that a quote has to follow can reach into the list, and so decide what's a comment.
  if width is not none
      and line_after(syntax, changed, list.start + written.bytes.size) != page.after {
    fail :would_change_tokens
  }

  prove is_refitted(syntax, text, levels, drafts, cursor, change)
  change
}

fn reshape(syntax: Syntax, text: Str, cursor: Int, wanted: Shape?, indent: Str) -> Edit
    fails Refusal {
  proved require is_blank(indent)

  claim if succeeds { keeps_rules(syntax, text, cursor, wanted, result) }
  claim if fails refusal { has_reason(syntax, text, cursor, wanted, refusal) }
  claim terminates

  if not text.is_boundary(cursor) { fail :bad_cursor }
  var list = find_list(syntax, text, cursor)
  spec found = list
  shape = wanted else if shape_of(list.pieces) is :split { :joined } else { :split }
  if shape is :joined and comment_in_the_way(list.pieces) is some(at) {
    fail :comment_in_the_way(at)
  }

  settle_trailing_separator(text, edit list.pieces, list.pair, shape)
  gaps = lay_out(syntax, list.pieces, list.pair, shape)
  written = write_list(text, list.pieces, gaps, style_at(text, list.line_start, indent))
  new_cursor = list.start + moved_cursor(list.pieces, written, cursor)
  replacement = written.bytes.utf8() else panic("tokens begin and end between characters")
  change = Edit { start: list.start, end: list.end, replacement, shape, cursor: new_cursor }
  prove is_faithful(Rewrite { pieces: list.pieces, starts: written.starts }, found, cursor, change)

  // The layout keeps pairs of tokens apart, but a marker can also form from three or more.
  if not reads_as(syntax, change.apply(text), new_cursor, list.start, list.pieces) {
    fail :would_change_tokens
  }

  prove reads_back(syntax, text, change, Rewrite { pieces: list.pieces, starts: written.starts })
  change
}
