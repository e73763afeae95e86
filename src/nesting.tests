import random
import ../tests/support/random_text { random_notation, random_text, rich_notation, with_context }
import ./notation { Notation }
import ./outline { find_list }

test "each level has its own pieces, and the brackets of the lists inside it" {
  syntax = Syntax(Notation { brackets: [Brackets { open: "(", close: ")" }] })
  text = "(a, f(b, (c)), (d ))"
  levels = levels_of(syntax, text, find_list(syntax, text, 0))
  shown = levels.map(level => level.pieces.flat_map(piece => piece.space + piece.text).utf8_lossy())
  expect shown == ["(a, f(), ())", "(b, ())", "(c)", "(d )"]
  expect levels.map(level => level.inner) == [[1, 3], [2], [], []]
}

// An outline's pieces, without what's between the brackets of its nested lists.
fn outermost(list: Outline) -> List<Piece> {
  var pieces = List<Piece>(), depth = 0
  for piece in list.pieces {
    if depth <= 1 { pieces.push(piece) }
    if depth == 2 and piece.kind is :closer { pieces.push(Piece { ..piece, space: "" }) }
    if piece.kind is :opener { depth += 1 }
    if piece.kind is :closer { depth -= 1 }
  }

  pieces
}

test "a nested list is read as it would be with the cursor on it" (seed: u32) {
  var rng = random.new(seed)
  for _ in 0..20 {
    for plain in [rich_notation(:keep), random_notation(edit rng, :keep)] {
      notation = with_context(edit rng, plain)
      syntax = Syntax(notation)
      text = random_text(edit rng, notation)
      list = find_list(syntax, text, rng.below(text.size)) catch _ { continue }
      for level in levels_of(syntax, text, list) {
        alone = find_list(syntax, text, level.pieces[0].start)
        expect level.pair == alone.pair and level.pieces == outermost(alone)
      }
    }
  }
}
