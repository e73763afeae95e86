// Lists whose one item may have separators of its own, as a lambda's parameters do.
import splitjoin { Trailing }
import ./support/calls { changed, fitted }
import ./support/notations { python_lambdas }

test "a meaningful comma neither goes nor comes where a marker may give the item its own" {
  notation = python_lambdas(each(Trailing.all))
  expect fitted(notation, "x = (^lambda a, b: c,)") == "x = (^lambda a, b: c,)"
  expect changed(notation, "(\n  ^lambda a,\n  b: c,\n)", none) == "(^lambda a, b: c,)"
  expect changed(notation, "(^lambda a, b: c)", none) == "(\n  ^lambda a,\n  b: c\n)"
  expect changed(notation, "(^lambda a, b: c,)", none) == "(\n  ^lambda a,\n  b: c,\n)"
  expect fitted(notation, "[^(lambda a, b: c,)]") == "[^(lambda a, b: c,)]"
}

test "the marker counts only in the list's own code, and before its first separator" {
  notation = python_lambdas()
  expect changed(notation, "f(\n  ^xs,\n  key=lambda a: a,\n)", none) == "f(^xs, key=lambda a: a)"
  expect changed(notation, `f(^g(lambda: 1) + "lambda" + lambdas, b,)`, :joined)
    == `f(^g(lambda: 1) + "lambda" + lambdas, b)`
}

test "the marker does nothing where no comma is meaningful" {
  expect changed(python_lambdas(), "[^lambda a, b: c,]", :joined) == "[^lambda a, b: c]"
  expect changed(python_lambdas(), "[^lambda a, b: c]", :split) == "[\n  ^lambda a,\n  b: c,\n]"
}

test "two items keep their comma too if the first has the marker" {
  expect changed(python_lambdas(), "(^lambda a: a, b,)", :joined) == "(^lambda a: a, b,)"
}

test "the marker doesn't change whether a comma holds its list open" {
  expect fitted(python_lambdas(), "(^lambda a, b: c,)", trailing_holds_open: true)
    == "(\n  ^lambda a,\n  b: c,\n)"
}
