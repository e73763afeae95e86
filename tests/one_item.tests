// Lists whose one item may have separators of its own, as a lambda's parameters do.
import splitjoin { Brackets, Notation, Quotes, Trailing }
import ./examples { changed }
import ./fitting { fitted }

fn with_lambdas(trailing: Trailing = :when_split) -> Notation {
  pair = Brackets { open: "[", close: "]", trailing, item_separators_after: ["lambda"] }
  Notation {
    brackets: [Brackets { ..pair, open: "(", close: ")", is_lone_trailing_meaningful: true }, pair],
    strings: [Quotes { open: `"`, close: `"` }],
  }
}

test "a meaningful comma neither goes nor comes where a marker may give the item its own" {
  python = with_lambdas(each(Trailing.all))
  expect fitted(python, "x = (^lambda a, b: c,)") == "x = (^lambda a, b: c,)"
  expect changed("(\n  ^lambda a,\n  b: c,\n)", none, python) == "(^lambda a, b: c,)"
  expect changed("(^lambda a, b: c)", none, python) == "(\n  ^lambda a,\n  b: c\n)"
  expect changed("(^lambda a, b: c,)", none, python) == "(\n  ^lambda a,\n  b: c,\n)"
  expect fitted(python, "[^(lambda a, b: c,)]") == "[^(lambda a, b: c,)]"
}

test "the marker counts only in the list's own code, and before its first separator" {
  python = with_lambdas()
  expect changed("f(\n  ^xs,\n  key=lambda a: a,\n)", none, python) == "f(^xs, key=lambda a: a)"
  expect changed(`f(^g(lambda: 1) + "lambda" + lambdas, b,)`, :joined, python)
    == `f(^g(lambda: 1) + "lambda" + lambdas, b)`
}

test "the marker does nothing where no comma is meaningful" {
  expect changed("[^lambda a, b: c,]", :joined, with_lambdas()) == "[^lambda a, b: c]"
  expect changed("[^lambda a, b: c]", :split, with_lambdas()) == "[\n  ^lambda a,\n  b: c,\n]"
}

test "two items keep their comma too if the first has the marker" {
  expect changed("(^lambda a: a, b,)", :joined, with_lambdas()) == "(^lambda a: a, b,)"
}

test "the marker doesn't change whether a comma holds its list open" {
  expect fitted(with_lambdas(), "(^lambda a, b: c,)", trailing_holds_open: true)
    == "(\n  ^lambda a,\n  b: c,\n)"
}
