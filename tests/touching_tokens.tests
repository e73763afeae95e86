// Tokens that would make a word or a marker if a change let them touch.
import splitjoin { Notation, Quotes }
import ./support/calls { changed, fitted, switches }
import ./support/notations { ml_comments, overlapping_markers, python_wrapped, wrapped_pair }

test "a join leaves a space where two tokens would make a marker" {
  switches(overlapping_markers, "^( *a, b)", "^(\n  *a,\n  b\n)")
  switches(overlapping_markers, "^[ [a], b]", "^[\n  [a],\n  b\n]")
}

test "words that are brackets or separators are kept apart from other words" {
  switches(overlapping_markers, "^<do a and bé end", "^<do\n  a and\n  bé and\nend")
  expect changed(overlapping_markers, "^<do (a)end", :split) == "^<do\n  (a)and\nend"
  expect changed(overlapping_markers, "^<do a\nand b end", :joined) == "^<do a and b end"
}

test "two tokens keep a space if they would make a comment's closing marker" {
  expect fitted(ml_comments, "f (^fold ( * ) 1 xs, y)") == "f (^fold ( * ) 1 xs, y)"
  expect changed(ml_comments, "foldl (\n  ^op *\n) 1 xs", none) == "foldl (^op * ) 1 xs"
}

test "two brackets may make a comment's closing marker, and so may two tokens that touched" {
  expect changed(ml_comments, "x[\n  ^y[1]\n]", none) == "x[^y[1]]"
  expect changed(ml_comments, "(\n  ^op *)", :joined) == "(^op *)"
}

test "a fit ranks a list by the spaces that a second fit would give it" {
  expect fitted(ml_comments, "(^g(aaa) + h(b *).i)", 14) == "(\n  ^g(aaa) + h(\n    b *\n  ).i\n)"
  expect fitted(ml_comments, "(^g(aaaa) + x[y[1]].i)", 15)
    == "(\n  ^g(\n    aaaa\n  ) + x[y[1]].i\n)"
}

test "a second fit chooses the same lists, though a split has parted two brackets that touched" {
  doubled = Notation {
    ..python_wrapped,
    brackets: python_wrapped.brackets + [wrapped_pair("[[", "]]")],
  }

  expect fitted(doubled, "f(^x[y[1]])", 10) == "f(^x[y[1]])"
  expect fitted(doubled, "f(^g(aaaa) + x[y[1]].size)", 14)
    == "f(\n  ^g(aaaa) + x[\n    y[1],\n  ].size\n)"
}

test "a join is refused if three tokens would make a marker" {
  expect changed(overlapping_markers, "^[\n=[a]]\n", :joined) fails :would_change_tokens
}

test "a fit is refused if a nested list would be read differently" {
  lua = Notation { ..python_wrapped, strings: [Quotes { open: "[=[", close: "]=]" }] }
  expect fitted(lua, "f(^a, [\n=[b]])") fails :would_change_tokens
}
