import ./tests/support/calls { changed, switches }
import ./tests/support/notations { c_generics, c_trailing }

test "a list switches between its two shapes" {
  switches(c_generics, "x = f^(a, b + c) + 1", "x = f^(\n  a,\n  b + c\n) + 1")
  switches(c_generics, "f^(g(a, b), 'é, )')", "f^(\n  g(a, b),\n  'é, )'\n)")
  switches(c_generics, "^< a, b >", "^<\n  a,\n  b\n>")
  switches(c_generics, "^[a | b, c]", "^[\n  a |\n  b,\n  c\n]")
  switches(c_generics, "f^(a,)", "f^(\n  a,\n)")
  switches(c_generics, "^<>", "^<\n>")
}

test "empty items are kept" {
  switches(c_generics, "^[, a, , b]", "^[\n  ,\n  a,\n  ,\n  b\n]")
}

test "the edit covers just the list" {
  expect toggle(Syntax(c_generics), "é(a) b", 3, indent: "\t")
    == Edit { start: 2, end: 5, replacement: "(\n\ta\n)", shape: :split, cursor: 5 }
}

test "an indent is made of spaces and tabs" {
  expect Indent.of(each("", "  ", "\t ")) is not none
  expect Indent.of(each("x", " #", "\n", "\r", "\u{a0}")) is none
}

test "a half-wrapped list is split if two items share a line, and otherwise joined" {
  expect changed(c_generics, "f^(a, b,\n  c)", none) == "f^(\n  a,\n  b,\n  c\n)"
  expect changed(c_generics, "f^(a,\n  b)", none) == "f^(a, b)"
  expect changed(c_generics, "^[ a\n, b\n]", none) == "^[a, b]"
}

test "a split keeps blank lines between items, and a join drops them" {
  expect changed(c_generics, "f^(a, b, \n\n c)", :split) == "f^(\n  a,\n  b,\n\n  c\n)"
  expect changed(c_generics, "f^(\n  a,\n\n  b\n)", :joined) == "f^(a, b)"
}

test "a split keeps the blank lines before a separator that moves up" {
  expect changed(c_generics, "^[ a\n\n, b\n]", :split) == "^[\n  a,\n\n  b\n]"
}

test "a cursor has to be at a character of the text" {
  expect toggle(Syntax(c_generics), "(é)", each(-1, 2, 5, Int.max_value())) fails :bad_cursor
  expect toggle(Syntax(c_generics), "(é)", 4) fails :no_list
}

test "the cursor stays on its token" {
  expect changed(c_trailing(:when_split), "f^(a, b)", none) == "f^(\n  a,\n  b,\n)"
  expect changed(c_trailing(:when_split), "f(a^, b)", none) == "f(\n  a^,\n  b,\n)"
  expect changed(c_trailing(:when_split), "f(a, 'é ^é')", none) == "f(\n  a,\n  'é ^é',\n)"
  expect changed(c_trailing(:when_split), "f(a, b^)", none) == "f(\n  a,\n  b,\n^)"
  expect changed(c_trailing(:when_split), "f(\n  /* x\n   ^y */\n  a,\n  b,\n)", none)
    == "f(/* x\n ^y */ a, b)"
}

test "a cursor in space that changes goes to the end of the token before it" {
  expect changed(c_trailing(:when_split), "f(a,  ^ b)", none) == "f(\n  a,^\n  b,\n)"
  expect changed(c_trailing(:when_split), "f(\n ^ a,\n  b,\n)", none) == "f(^a, b)"
  expect changed(c_trailing(:when_split), "f(a  ^ + b)", none) == "f(\n  a  ^ + b\n)"
}

test "a cursor on a comma that's removed stays where the comma was" {
  expect changed(c_trailing(:when_split), "f(\n  a,\n  b^,\n)", none) == "f(a, b^)"
}

test "the cursor doesn't move onto a nested list" {
  expect changed(c_trailing(:when_split), "f(\n ^ [a],\n  [b],\n)", none) == "f^([a], [b])"
  expect changed(c_trailing(:when_split), "f(\n  [a],\n ^ [b],\n)", none) == "f([a],^ [b])"
}

test "white space separates the items of a list that has no separator" {
  lisp = Notation {
    brackets: [Brackets { open: "(", close: ")", separators: [], trailing: :when_split }],
    line_comments: [";"],
    block_comments: [BlockComment { open: "#|", close: "|#", nests: true }],
    escapes: [`#\`],
  }

  switches(lisp, `^(f '(a b) #\) ,c)`, "^(\n  f\n  '(a b)\n  #\\)\n  ,c\n)")
  switches(lisp, "^(a #| x |# b)", "^(\n  a\n  #| x |# b\n)")
  expect changed(lisp, "^(a b ; x\n c)", none) == "^(\n  a\n  b ; x\n  c\n)"
  expect changed(lisp, "^(a ; x\n c)", none) fails :comment_in_the_way(3)
}
