// Tests of the types in splitjoin.stet. Those of the four calls are in tests/, by subject.
import ./tests/support/notations { c_generics }

test "the edit covers just the list" {
  expect toggle(Syntax(c_generics), "é(a) b", 3, indent: "\t")
    == Edit { start: 2, end: 5, replacement: "(\n\ta\n)", shape: :split, cursor: 5 }
}

test "an indent is made of spaces and tabs" {
  expect Indent.of(each("", "  ", "\t ")) is not none
  expect Indent.of(each("x", " #", "\n", "\r", "\u{a0}")) is none
}
