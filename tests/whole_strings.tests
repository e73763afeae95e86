// Writes strings by their declared rules, and checks that each comes through a change whole. This
// needs no reader, so it can't share a reader's mistakes.
import splitjoin { Brackets, Notation, Quotes, Syntax, toggle }

fn with_strings(quotes: Quotes) -> Notation {
  Notation { brackets: [Brackets { open: "(", close: ")" }], strings: [quotes] }
}

fn expect_two_items(notation: Notation, first: Str, second: Str) {
  syntax = Syntax(notation)
  one_line = "({first}, {second})"
  lines = "(\n {first},\n {second}\n)"
  expect toggle(syntax, one_line, 0, indent: " ").replacement == lines
  expect toggle(syntax, lines, 0).replacement == one_line
}

test "a closing quote that's escaped by doubling doesn't end its string" {
  (quotes, first, second) = each(
    (Quotes { open: "[", close: "]", escape: "]" }, "[a]],b]", "c"),
    (Quotes { open: `@"`, close: `"`, escape: `"` }, `@"a"",b"`, `@""`),
    (Quotes { open: "'", close: "'", escape: "'", reach: :one_character }, "''''", "','"),
  )

  expect_two_items(with_strings(quotes), first, second)
}
