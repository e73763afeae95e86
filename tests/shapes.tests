// A list's two shapes, and which of them a toggle chooses.
import splitjoin { BlockComment, Brackets, Notation }
import ./support/calls { changed, switches }
import ./support/notations { c_generics, readme_notation }

test "a list switches between its two shapes" {
  switches(c_generics, "x = f^(a, b + c) + 1", "x = f^(\n  a,\n  b + c\n) + 1")
  switches(c_generics, "f^(g(a, b), 'é, )')", "f^(\n  g(a, b),\n  'é, )'\n)")
  switches(c_generics, "^< a, b >", "^<\n  a,\n  b\n>")
  switches(c_generics, "^[a | b, c]", "^[\n  a |\n  b,\n  c\n]")
  switches(c_generics, "f^(a,)", "f^(\n  a,\n)")
  switches(c_generics, "^<>", "^<\n>")
}

test "empty items are kept" {
  switches(c_generics, "^[, a, , b]", "^[\n  ,\n  a,\n  ,\n  b\n]")
}

test "white space separates the items of a list that has no separator" {
  lisp = Notation {
    brackets: [Brackets { open: "(", close: ")", separators: [], trailing: :when_split }],
    line_comments: [";"],
    block_comments: [BlockComment { open: "#|", close: "|#", nests: true }],
    escapes: [`#\`],
  }

  switches(lisp, `^(f '(a b) #\) ,c)`, "^(\n  f\n  '(a b)\n  #\\)\n  ,c\n)")
  switches(lisp, "^(a #| x |# b)", "^(\n  a\n  #| x |# b\n)")
  expect changed(lisp, "^(a b ; x\n c)", none) == "^(\n  a\n  b ; x\n  c\n)"
  expect changed(lisp, "^(a ; x\n c)", none) fails :comment_in_the_way(3)
}

test "a half-wrapped list is split if two items share a line, and otherwise joined" {
  expect changed(c_generics, "f^(a, b,\n  c)", none) == "f^(\n  a,\n  b,\n  c\n)"
  expect changed(c_generics, "f^(a,\n  b)", none) == "f^(a, b)"
  expect changed(c_generics, "^[ a\n, b\n]", none) == "^[a, b]"
}

test "a half-wrapped list gains its trailing comma only if a toggle splits it" {
  expect changed(readme_notation, "f(^a,\n  b)", none) == "f(^a, b)"
  expect changed(readme_notation, "f(^a, b,\n  c)", none) == "f(\n  ^a,\n  b,\n  c,\n)"
}

test "a join leaves the lists inside its items in their shapes" {
  expect changed(readme_notation, "f(\n  ^a,\n  [\n    b,\n  ],\n)", :joined) == "f(^a, [\n  b,\n])"
}

test "a split keeps blank lines between items, and a join drops them" {
  expect changed(c_generics, "f^(a, b, \n\n c)", :split) == "f^(\n  a,\n  b,\n\n  c\n)"
  expect changed(c_generics, "f^(\n  a,\n\n  b\n)", :joined) == "f^(a, b)"
}

test "a split keeps the blank lines before a separator that moves up" {
  expect changed(c_generics, "^[ a\n\n, b\n]", :split) == "^[\n  a,\n\n  b\n]"
}
