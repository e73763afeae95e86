// Fits in which a trailing separator holds its list open.
import splitjoin { BlockComment, Brackets, Notation, Syntax, fit }
import ./support/calls { fitted }
import ./support/notations { each_trailing, js_semicolons, python_lambdas, python_wrapped }

fn held(notation: Notation, marked: Str, width: Int? = none) -> Text {
  fitted(notation, marked, width, trailing_holds_open: true)
}

test "the comma decides whether a list is held open, and the line breaks don't" {
  expect held(python_wrapped, "f(^a, b,)", 80) == "f(\n  ^a,\n  b,\n)"
  expect held(python_wrapped, "f(\n  ^a,\n  b\n)", 80) == "f(^a, b)"
}

test "a comma holds nothing unless the fit asks for that" {
  expect fitted(python_wrapped, "f(\n  ^a,\n  b,\n)", 80, trailing_holds_open: false) == "f(^a, b)"
  expect fit(Syntax(python_wrapped), "f(\n  a,\n  b,\n)", 1, width: 80).replacement == "(a, b)"
}

test "a held list splits the one around it, but not those inside it or beside it" {
  expect held(python_wrapped, "f(^a, [g(\n  1\n), 2,], (b, c))")
    == "f(\n  ^a,\n  [\n    g(1),\n    2,\n  ],\n  (b, c),\n)"
}

test "a meaningful comma, a list with no item and a comma in a string hold nothing" {
  expect held(python_wrapped, `f(^x, (a,), [,], ["b,"])`) == `f(^x, (a,), [,], ["b,"])`
  expect held(python_wrapped, "f(^x, (a,,), [,,])") == "f(^x, (a, ,), [, ,])"
}

test "a lone comma with no declared meaning holds its list open" {
  expect held(python_wrapped, "[^a,]") == "[\n  ^a,\n]"
}

test "the width still splits a list inside a held one" {
  expect held(python_wrapped, "[^a, g(bb, cc),]", 12) == "[\n  ^a,\n  g(bb, cc),\n]"
  expect held(python_wrapped, "[^a, g(bb, cc),]", 11) == "[\n  ^a,\n  g(\n    bb,\n    cc,\n  ),\n]"
}

test "a comma outside the chosen list holds nothing" {
  expect held(python_wrapped, "f([^1,\n  2], b,)") == "f([^1, 2], b,)"
}

test "any of a list's own separators holds it open, and no other does" {
  expect held(js_semicolons, "f(^a, \{ x; y; })") == "f(\n  ^a,\n  \{\n    x;\n    y;\n  }\n)"
  expect held(js_semicolons, "f(^a, b;)") == "f(^a, b;)"
}

test "comments after the separator are passed over, and one that holds a comma is no separator" {
  commented = Notation {
    ..js_semicolons,
    block_comments: [BlockComment { open: "/*", close: "*/" }],
  }

  expect held(commented, "f(^a, /* x */ /* y */ )") == "f(\n  ^a,\n  /* x */ /* y */\n)"
  expect held(commented, "f(^a /* , */)") == "f(^a /* , */)"
  expect held(commented, "f(^/* x */,)") == "f(^/* x */,)"
}

test "a barred list is held open by a comma that it already has" {
  expect held(python_wrapped, "[^k for k in ks,]") == "[\n  ^k for k in ks,\n]"
}

test "a list that fits beside one that gained a comma is joined, as a second fit would join it" {
  text = "[^total.get(a, b) + h(ccccc)]"
  expect fitted(python_wrapped, text, 15)
    == "[\n  ^total.get(\n    a,\n    b,\n  ) + h(\n    ccccc\n  ),\n]"
  expect held(python_wrapped, text, 15) == "[\n  ^total.get(\n    a,\n    b,\n  ) + h(ccccc),\n]"
  expect held(python_wrapped, text, 14) == fitted(python_wrapped, text, 14)
}

test "a separator that the fit removes can't keep its list split, as a second fit would join it" {
  expect held(each_trailing, "[^a, b,]") == "[^a, b]"
  expect held(each_trailing, "<^a, [b,]>") == "<^a, [b]>"
  expect held(each_trailing, "[^a, b,]", 5) == "[\n  ^a,\n  b\n]"
}

test "a removed separator still splits a list around it that gains one" {
  expect held(each_trailing, "f(^a, [b,])") == "f(\n  ^a,\n  [b],\n)"
}

test "a separator that stays holds its list open, even if the pair would never write one" {
  expect held(each_trailing, "[^a; b;]") == "[\n  ^a;\n  b;\n]"
  expect held(each_trailing, "[^a,,]") == "[\n  ^a,\n  ,\n]"
}

test "a removed separator's list stays split if a second fit would leave it so" {
  expect fitted(each_trailing, "^([aaa,])", 7, indent: "    ", trailing_holds_open: true)
    == "^(\n    [\n        aaa\n    ],\n)"
}

test "a removed separator can lead to an added one, which in turn lets a list be joined" {
  expect held(each_trailing, "<^total.get(a, b)[c,]<ddddd>>", 18)
    == "<\n  ^total.get(\n    a,\n    b,\n  )[c]<ddddd>\n>"
}

test "a list that's chosen again is measured with its brackets touching as they did" {
  doubled = Notation {
    brackets: [
      each_trailing.brackets[0],
      Brackets { open: "[", close: "]" },
      Brackets { open: "[[", close: "]]" },
    ],
  }

  expect held(doubled, "(^total(a)[y[1]])", 10) == "(\n  ^total(\n    a,\n  )[y[1]],\n)"
}

test "the comma after a lambda that looks like two items holds its list open" {
  expect fitted(python_lambdas(), "(^lambda a, b: c,)", trailing_holds_open: true)
    == "(\n  ^lambda a,\n  b: c,\n)"
}
