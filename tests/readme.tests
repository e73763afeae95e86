// The examples in README.md. test/outside_program.sh also runs its program as it's written.
import ./support/calls { changed, fitted }
import ./support/notations { python_wrapped, readme_notation }

test "the README's split list toggles back" {
  expect changed(readme_notation, "point = (\n  ^x,\n  [y, z],\n)", none) == "point = (^x, [y, z])"
}

test "the README's fit gives what it shows" {
  expect fitted(python_wrapped, "x = f^([10,\n  20], g(a +\n    b, c))", 20)
    == "x = f^(\n  [10, 20],\n  g(a + b, c),\n)"
}

test "the README's held list gives what it shows" {
  expect fitted(python_wrapped, "f(^a, [1, 2,], (b,\n  c))", trailing_holds_open: true)
    == "f(\n  ^a,\n  [\n    1,\n    2,\n  ],\n  (b, c),\n)"
}
