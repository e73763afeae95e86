// Where a list's new lines begin, and how the later lines of its items move.
import random
import splitjoin { BlockComment, Notation, Syntax, join, split }
import ./support/calls { changed, fitted, switches }
import ./support/notations {
  c_generics, c_minimal, c_trailing, js_blocks, python_wrapped, readme_notation,
}
import ./support/random_text { pick }

test "the margin and the line ending come from the list's line" {
  switches(c_generics, "x\n\t f^(a)\n", "x\n\t f^(\n\t   a\n\t )\n")
  switches(c_generics, "f^(a)\r\n", "f^(\r\n  a\r\n)\r\n")
  switches(c_generics, "x\r\nf^(a)", "x\r\nf^(\r\n  a\r\n)")
}

test "a line that begins in a string or a comment doesn't give the margin" {
  switches(c_generics, " `\n   ` + f^(a)", " `\n   ` + f^(\n   a\n )")
  switches(c_generics, "/*\n */ f^(a)", "/*\n */ f^(\n  a\n)")
  switches(Notation { ..c_generics, escapes: [`\`] }, "x \\\n f^(a)", "x \\\n f^(\n   a\n )")
}

test "an item that spans lines moves as a whole" {
  switches(
    c_generics,
    " f^(a, [\n   b\n ], [\n   c\n ])",
    " f^(\n   a,\n   [\n     b\n   ],\n   [\n     c\n   ]\n )",
  )
  switches(c_generics, "f^(a +\r\n  b, c)", "f^(\r\n  a +\r\n    b,\r\n  c\r\n)")
  expect changed(c_generics, "f^(a,\n\t\t[\n\t\t\tb\n\t\t])", :joined) == "f^(a, [\n\tb\n])"
}

test "an item that begins on another's last line moves as far as that line does" {
  switches(
    c_generics,
    "f^(a +\n    b, [\n      c\n    ])",
    "f^(\n  a +\n      b,\n  [\n    c\n  ]\n)",
  )
  switches(
    Notation { ..c_generics, escapes: [`\`] },
    "f^(a + \\\n    b, [\n      c\n    ])",
    "f^(\n  a + \\\n    b,\n  [\n    c\n  ]\n)",
  )
}

test "an item that hangs to the left of its first line keeps its nesting" {
  hanging = "f^(a,\n    b, [\n  g(\n    c\n  )\n])"
  expect changed(c_generics, hanging, :split)
    == "f^(\n  a,\n  b,\n  [\n    g(\n      c\n    )\n  ]\n)"
  expect changed(c_generics, hanging, :joined) == "f^(a, b, [\n  g(\n    c\n  )\n])"
}

test "an item that's already in its place doesn't move" {
  lines = each("f^(\n  a +\n b\n)", "f^(\n  [\nb],/* x\n y */\n)")
  expect changed(c_generics, lines, :split) == lines
}

test "blank lines, and lines to the left of their item, don't move" {
  switches(c_generics, " f^([\n\n#if\n   a\n ])", " f^(\n   [\n\n#if\n     a\n   ]\n )")
}

test "the lines of a string never move" {
  switches(c_generics, "f^(`a\n  b\n`, [\n])", "f^(\n  `a\n  b\n`,\n  [\n  ]\n)")
  switches(c_generics, "f^('a\\\n  b')", "f^(\n  'a\\\n  b'\n)")
}

test "the lines of a block comment move together" {
  switches(c_generics, "f^(/* x \n\n * y\n */ a, b)", "f^(\n  /* x \n\n   * y\n   */ a,\n  b\n)")
}

test "a block comment's lines move with its item" {
  notation = Notation {
    ..readme_notation,
    block_comments: [BlockComment { open: "/*", close: "*/" }],
  }

  expect changed(notation, "f(^a /* one\n     two */, b)", :split)
    == "f(\n  ^a /* one\n       two */,\n  b,\n)"
}

test "a comment moves with the line of a comma that's removed" {
  expect changed(c_trailing(:when_split), "^[a\n    , /* x\n       y */]", :joined)
    == "^[a /* x\n   y */]"
}

test "in a fit, a nested list lines up with the line that it now opens on" {
  expect fitted(js_blocks, "f(^g(a,\n      b) + \{\n        x\n        y\n      })")
    == "f(\n  ^g(a, b) + \{\n    x\n    y\n  }\n)"
}

test "in a fit, nested lists end their lines as the chosen one does" {
  expect fitted(python_wrapped, "f(\r\n^g(\na))", 0) == "f(\r\n  ^g(\r\n    a\r\n  )\r\n)"
}

test "in a fit, a label moves with its nested list, and an #ifdef doesn't" {
  expect fitted(js_blocks, "f(\n ^g(\{\n   x\n label:\n#if\n   y\n }))")
    == "f(\n  ^g(\n    \{\n      x\n    label:\n#if\n      y\n    }\n  )\n)"
}

test "in a fit, a nested list's lines have a say in how far its item's move" {
  expect fitted(js_blocks, "f(^a,\n      g(\n  x)\n      .h())")
    == "f(\n  ^a,\n  g(x)\n      .h()\n)"
}

// How far each line that begins with x or ] is to the right of the first such line.
fn nesting(text: Str) -> List<Int> {
  depths = text.lines().filter_map(line => {
    code = line.trim_start()
    if code.get(0) is some('x' | ']') { line.size - code.size } else { none }
  })

  depths.map(depth => depth - depths[0])
}

test "an item's later lines all move by the same distance" (seed: u32) {
  syntax = Syntax(c_minimal)
  var rng = random.new(seed)
  for _ in 0..20 {
    margin = pick(edit rng, ["", "  ", "\t"])
    wrap = "\n{margin}{" ".repeat(rng.below(9))}"
    before = pick(edit rng, ["", "a, ", "a,{wrap}", "a,{wrap}b, ", "a +{wrap}b, ", "a{wrap}, "])
    lines = List.filled_by(3, _ => "\n{margin} {" ".repeat(rng.below(9))}x").join("")
    closing = "\n{margin}{" ".repeat(rng.below(5))}]"
    item = pick(edit rng, ["do{lines}", "[{lines}{closing}", "c /*{lines} */"])
    text = "{margin}({before}{item}, d)"
    expect nesting(split(syntax, text, margin.size).replacement) == nesting(text)
    expect nesting(join(syntax, text, margin.size).replacement) == nesting(text)
  }
}
