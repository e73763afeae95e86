// Why a list was left as it is. Each position is a byte offset in the text.
pub type Refusal =
  // The cursor is outside the text, or in the middle of a character.
  | bad_cursor
  | no_list
  // The list, or a list, string or comment inside it, begins here and never ends.
  | unclosed(Size)
  // This closing bracket isn't the one that was expected.
  | mismatched(Size)
  // A join would put what follows the line comment that begins here into that comment. Or a block
  // comment here ends its item's line, and would come to describe the next item.
  | comment_in_the_way(Size)
  // In the new shape, some of the list's tokens would run together and be read as something else.
  | would_change_tokens

Refusal is Shown {
  fn text(self) -> Text {
    match self {
      :bad_cursor => "the cursor isn't at a character of the text"
      :no_list => "the cursor isn't in a list"
      :unclosed(at) => "the bracket, string or comment at byte {at} is never closed"
      :mismatched(at) => "the closing bracket at byte {at} doesn't match its opening one"
      :comment_in_the_way(at) =>
        "the comment at byte {at} would swallow or describe the code after it"
      :would_change_tokens => "the list would be read differently in its new shape"
    }
  }
}
