import random
import ../splitjoin { join, split }
import ../tests/support/random_text { random_list, rich_notation }
import ./nesting { levels_of }
import ./notation { Brackets, BlockComment, Notation, Quotes, Trailing }
import ./outline { find_list }

const drafted_notation = Notation {
  brackets: [
    Brackets { open: "(", close: ")", trailing: :when_split, is_break_only_space: true },
    Brackets { open: "[", close: "]" },
  ],
  strings: [Quotes { open: "'", close: "'", reach: :many_lines }],
  line_comments: ["#"],
  block_comments: [BlockComment { open: "/*", close: "*/" }],
  escapes: [`\`],
}

// Drafts the list that begins a text, or gives none if it can't be joined.
fn drafted(
  text: Str,
  shape: Shape,
  margin: Str = "",
  notation: Notation = drafted_notation,
) -> Text? {
  syntax = Syntax(notation)
  list = find_list(syntax, text, 0)
  source = Source(syntax, text, list, "  ")
  levels = levels_of(syntax, text, list)
  if shape is :joined and needs_lines(levels[0]) { return none }
  draft = match shape {
    :joined => joined_draft(source, levels[0])
    :split => split_draft(source, levels[0], margin)
  }

  var bytes = List<u8>()
  for at, piece in draft.pieces { bytes.extend(draft.spaces[at] + piece.text) }
  bytes.utf8_lossy()
}

test "a line break that's only space becomes one space, and the rest of an item stays" {
  expect drafted("(\n a  + \r\n\n\t b,\n c,\n)", :joined) == "(a  + b, c)"
}

test "a list can't be joined if that would take out any other line break" {
  inside = each("a # x\n", "a \\\n b", "'\n'", "/*\n*/ a", "a /*\n*/ b")
  expect drafted("({inside})", :joined) is none
  expect drafted("[a\n b]", :joined) is none
  expect drafted("[a\n, /* x */\n/* y */ b\n]", :joined) is none
  expect drafted("[a\n,\n/* x */\n/* y */ b\n]", :joined) == "[a, /* x */ /* y */ b]"
}

test "the lists inside a draft are left empty" {
  expect drafted("[(a\n b), [c]]", :joined) == "[(), []]"
}

test "a split draft's lines follow its new margin" {
  expect drafted("[a\n b,\n\n c]", :split, "\t") == "[\n\t  a\n\t   b,\n\n\t  c\n\t]"
}

test "the lines that a break which is only space begins line up with their item's first" {
  expect drafted("(x, a + \n \n      b + # y\nc)", :split)
    == "(\n  x,\n  a + \n \n  b + # y\n  c,\n)"
}

test "a block comment moves with the line that's lined up" {
  expect drafted("(a +\n     /* x\n      * y */ b)", :split) == "(\n  a +\n  /* x\n   * y */ b,\n)"
}

test "a line is lined up however it mixes tabs and spaces, and its comment goes with it" {
  expect drafted("(\n a +\n\t/* x\n\t * y */ b)", :split) == "(\n  a +\n  /* x\n   * y */ b,\n)"
  expect drafted("(\n a +\n /* x\n\t* y */ b)", :split) == "(\n  a +\n  /* x\n\t * y */ b,\n)"
}

test "a line after an escaped line break isn't lined up" {
  expect drafted("(a + \\\n     b)", :split) == "(\n  a + \\\n     b,\n)"
}

test "a comment between items stays with a line after an escaped line break" {
  expect drafted("[a \\\n /* x\n  y */, b]", :split, "\t")
    == "[\n\t  a \\\n /* x\n  y */,\n\t  b\n\t]"
}

test "a comment that moves up beside a nested list follows the line that the list now ends on" {
  expect drafted("[(a,\n      b)\n, /* x\n   y */\nc]", :split)
    == "[\n  (), /* x\n     y */\n  c\n]"
}

test "a list with none inside it is drafted as a split or a join writes it" (
  seed: u32,
  trailing: Trailing,
) {
  var rng = random.new(seed)
  notation = rich_notation(trailing)
  syntax = Syntax(notation)
  for _ in 0..20 {
    text = random_list(edit rng, notation, 0)
    lines = split(syntax, text, 0, indent: "  ") catch _ { continue }
    if find_list(syntax, text, 0).pieces.count(piece => piece.kind is :opener) > 1 { continue }
    expect drafted(text, :split, "", notation) == lines.replacement
    one_line = drafted(text, :joined, "", notation) else continue
    expect one_line == (join(syntax, text, 0) catch :would_change_tokens { continue }).replacement
  }
}
