// How a line moves if its tabs and spaces are mixed with those of its item's first line.
import random { Rng }
import splitjoin { Notation, Syntax, fit, join, split }
import ./support/calls { changed, fitted }
import ./support/indentation_model { Later, edge_of, moved_lines }
import ./support/notations { c_full, c_minimal, c_templates }
import ./support/random_text { pick }

test "a line that's indented by a tab moves with its item, and moves back" {
  one_line = "(\n  f(^a, \{\n    if (x)\n\ty()\n  }))"
  lines = "(\n  f(\n    ^a,\n    \{\n      if (x)\n\t  y()\n    }\n  ))"
  expect changed(c_templates, one_line, none) == lines
  expect fitted(c_templates, one_line) == lines
  expect changed(c_templates, lines, none) == one_line
}

test "a line that's indented by spaces moves with an item that's indented by tabs" {
  expect changed(c_templates, "\tf(^a, \{\n        x()\n\t})", none, indent: "\t")
    == "\tf(\n\t\t^a,\n\t\t\{\n        \tx()\n\t\t}\n\t)"
}

test "a mixed line stays if it hasn't the white space to lose, and doesn't hold the others back" {
  expect changed(c_templates, "f(\n    ^a,\n    \{\n#if A\n\ty()\n    }\n)", none)
    == "f(^a, \{\n#if A\n\ty()\n})"
}

test "a mixed line stays if it's blank, or follows an escaped line break" {
  expect changed(Notation { ..c_templates, escapes: [`\`] }, "  f(^a \\\n\tb\n\t\n\tc)", none)
    == "  f(\n    ^a \\\n\tb\n\t\n\t  c\n  )"
}

test "in a fit, a mixed line moves by what its item does in all, and not in two steps" {
  expect fitted(c_templates, "  f^(\{\n      if (x)\n\ty()\n  })")
    == "  f^(\n    \{\n      if (x)\n\ty()\n    }\n  )"
}

test "in a join, an item that begins on a mixed line moves as far as that line does" {
  expect changed(c_templates, "f(\n    ^a +\n\tb, \{\n\t    x\n\t}\n)", :joined)
    == "f(^a +\n\tb, \{\n\t    x\n\t})"
  expect changed(c_templates, "f(\n  ^a +\n\t  b, \{\n\t    x\n\t  }\n)", :joined)
    == "f(^a +\n\tb, \{\n\t  x\n\t})"
}

// Indents by tabs of eight columns and then spaces, as GNU code does.
fn gnu(columns: Int) -> Text { "\t".repeat(columns / 8) + " ".repeat(columns % 8) }

test "GNU code keeps its nesting on the screen, and a join puts it back" (seed: u32) {
  var rng = random.new(seed)
  margin = 1 + rng.below(20)
  depths = List.filled_by(4, _ => margin + 1 + rng.below(20))
  text = "{gnu(margin)}(^do{depths.map(depth => "\n{gnu(depth)}x").join("")}, b)"
  for lines in [changed(c_minimal, text, :split), fitted(c_minimal, text)] {
    shown = lines.replace("\t", " ".repeat(8)).lines().filter_map(line => line.find('x'))
    expect shown == depths.map(depth => depth + 2)
    expect changed(c_minimal, lines, :joined) == text
  }
}

fn random_indentation(edit rng: Rng) -> Text {
  List.filled_by(rng.below(5), _ => pick(edit rng, [" ", " ", "\t"])).join("")
}

test "an item's lines move as the README says, however tabs and spaces are mixed" (seed: u32) {
  syntax = Syntax(c_minimal)
  var rng = random.new(seed)
  for _ in 0..20 {
    margin = random_indentation(edit rng)
    first = pick(edit rng, ["", margin]) + random_indentation(edit rng)
    later = List.filled_by(4, _ => {
      Later { indentation: pick(edit rng, ["", margin, first]) + random_indentation(edit rng) }
    })

    lines = later.map(line => "\n{line.indentation}x").join("")
    text = "{margin}(\n{first}do{lines})"
    edge = edge_of(first, later, margin)
    expect join(syntax, text, margin.size).replacement
      == "(do{moved_lines(first, later, edge, margin)})"

    indent = pick(edit rng, [" ", "  ", "\t"])
    to = margin + indent
    moved = if first == to { lines } else { moved_lines(first, later, edge, to) }
    expect split(syntax, text, margin.size, indent).replacement == "(\n{to}do{moved}\n{margin})"
    expect fit(syntax, text, margin.size, indent).replacement == "(\n{to}do{moved}\n{margin})"
  }
}

test "where an item's tab becomes spaces, a mixed line makes the same swap at its end, or stays" {
  text = "\{^\n\tdo\n\t\tx\n \ty\n    z\n}"
  lines = "\{^\n  do\n  \tx\n   y\n    z\n}"
  expect changed(c_full, text, :split) == lines
  expect fitted(c_full, text) == lines
}

test "in a fit, a label that's mixed with its nested list's own line moves with that list" {
  expect fitted(c_full, "f(\n\t^g(\{\n    x\n  l:\n    y\n\t}))", indent: "\t")
    == "f(\n\t^g(\n\t\t\{\n\t\t\tx\n  \tl:\n\t\t\ty\n\t\t}\n\t)\n)"
}

// This is the open question in NOTES.md.
test "in a join, a mixed line that begins with an earlier item's left edge changes at that edge" {
  expect changed(c_full, "  (\n    ^a +\nb, c +\n\td, e +\n    \tx\n  )", :joined)
    == "  (^a +\nb, c +\n\td, e +\n  \tx)"
}
