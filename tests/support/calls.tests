// Calls the package. In a marked text, a ^ stands before the cursor.
import splitjoin { Edit, Indent, Notation, Shape, Syntax, fit, join, split, toggle }

// With no shape, it toggles.
pub fn reshaped(
  syntax: Syntax,
  text: Str,
  cursor: Int,
  shape: Shape?,
  indent: Indent = "    ",
) -> Edit {
  match shape {
    none => toggle(syntax, text, cursor, indent)
    some(:split) => split(syntax, text, cursor, indent)
    some(:joined) => join(syntax, text, cursor)
  }
}

// Reshapes the list at the ^, and marks the new cursor.
pub fn changed(notation: Notation, marked: Str, shape: Shape?, indent: Indent = "  ") -> Text {
  (text, cursor) = without_mark(marked)
  marked_after(text, reshaped(Syntax(notation), text, cursor, shape, indent))
}

// A toggle turns each marked text into the other, and neither changes if it's given its own shape.
pub fn switches(notation: Notation, one_line: Str, lines: Str) {
  expect changed(notation, one_line, none) == lines
  expect changed(notation, lines, none) == one_line
  expect changed(notation, one_line, :joined) == one_line
  expect changed(notation, lines, :split) == lines
}

// Fits the list at the ^, and marks the new cursor. A second fit has to do nothing.
pub fn fitted(
  notation: Notation,
  marked: Str,
  width: Int? = none,
  indent: Indent = "  ",
  tab_width: Size = 4,
  trailing_holds_open: Bool = false,
) -> Text {
  syntax = Syntax(notation)
  (text, cursor) = without_mark(marked)
  change = fit(syntax, text, cursor, indent, width, tab_width, trailing_holds_open)
  after = change.apply(text)
  expect fit(syntax, after, change.cursor, indent, width, tab_width, trailing_holds_open)
    == Edit { ..change, end: change.start + change.replacement.size }
  marked_after(text, change)
}

fn without_mark(marked: Str) -> (Text, Size) {
  (marked.replace("^", ""), marked.bytes.find_or_end('^'))
}

fn marked_after(text: Str, change: Edit) -> Text {
  var after = change.apply(text)
  after.insert(change.cursor, "^")
  after
}
