// Where the cursor may be, and where it goes.
import splitjoin { Syntax, toggle }
import ./support/calls { changed, fitted }
import ./support/notations { c_generics, c_trailing, python_wrapped }

test "a cursor has to be at a character of the text" {
  expect toggle(Syntax(c_generics), "(é)", each(-1, 2, 5, Int.max_value())) fails :bad_cursor
  expect toggle(Syntax(c_generics), "(é)", 4) fails :no_list
}

test "the cursor stays on its token" {
  expect changed(c_trailing(:when_split), "f^(a, b)", none) == "f^(\n  a,\n  b,\n)"
  expect changed(c_trailing(:when_split), "f(a^, b)", none) == "f(\n  a^,\n  b,\n)"
  expect changed(c_trailing(:when_split), "f(a, 'é ^é')", none) == "f(\n  a,\n  'é ^é',\n)"
  expect changed(c_trailing(:when_split), "f(a, b^)", none) == "f(\n  a,\n  b,\n^)"
  expect changed(c_trailing(:when_split), "f(\n  /* x\n   ^y */\n  a,\n  b,\n)", none)
    == "f(/* x\n ^y */ a, b)"
}

test "a cursor in space that changes goes to the end of the token before it" {
  expect changed(c_trailing(:when_split), "f(a,  ^ b)", none) == "f(\n  a,^\n  b,\n)"
  expect changed(c_trailing(:when_split), "f(\n ^ a,\n  b,\n)", none) == "f(^a, b)"
  expect changed(c_trailing(:when_split), "f(a  ^ + b)", none) == "f(\n  a  ^ + b\n)"
}

test "a cursor on a comma that's removed stays where the comma was" {
  expect changed(c_trailing(:when_split), "f(\n  a,\n  b^,\n)", none) == "f(a, b^)"
}

test "the cursor doesn't move onto a nested list" {
  expect changed(c_trailing(:when_split), "f(\n ^ [a],\n  [b],\n)", none) == "f^([a], [b])"
  expect changed(c_trailing(:when_split), "f(\n  [a],\n ^ [b],\n)", none) == "f([a],^ [b])"
}

test "a cursor in a break that becomes a space stays in its list" {
  expect fitted(python_wrapped, "f(a + \n ^ [b])") == "f(a +^ [b])"
  expect fitted(python_wrapped, "f(\n ^ [a])") == "f^([a])"
}
