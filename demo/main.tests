import system { FakeLog, FakeStdout }

test "the demo shows three toggles, a refusal and a fit" {
  var stdout = FakeStdout.new()
  code = with Console = edit stdout, Log = FakeLog.new() { main() }
  printed = stdout.out.utf8_lossy()
  expect code == 0
  expect printed.contains("becomes\ndraw([\n  ^sun,\n  \{\n    x: 1\n  },\n  `a, b`,\n])\n")
  expect printed.contains("becomes\nsingle = (^1,)\n")
  expect printed.contains(
    "is refused: the comment at byte 16 would swallow or describe the code after it"
  )
  expect printed.contains("becomes\n(\n  list\n  ^a\n  '(b c)\n)\n")
  expect printed.contains(
    "becomes\nplot^(\n  [x + 1, y],\n  style=\{\n    'color': 'red',\n    'width': 2,\n  }\n)\n"
  )
}

// Splits the list that ends a text.
fn split_last(notation: Notation, text: Str) -> Text {
  toggle(Syntax(notation), text, text.size - 1, indent: " ").replacement
}

test "the demo's JavaScript keeps literals, rest elements and interpolated comments" {
  expect split_last(javascript, "f(/[/,]/, a / b)") == "(\n /[/,]/,\n a / b\n)"
  expect split_last(javascript, "[a, ...rest]") == "[\n a,\n ...rest\n]"
  expect split_last(javascript, "`$\{a // don't\n}`, [a, b]") == "[\n a,\n b,\n]"
}

test "the demo's Python adds a comma only where one belongs" {
  expect split_last(python, "[a, b]") == "[\n a,\n b,\n]"
  expect split_last(python, "[k for k, v in ps]") == "[\n k for k,\n v in ps\n]"
  expect split_last(python, "\{k for k, v in ps}") == "\{\n k for k,\n v in ps\n}"
  expect split_last(python, "(k for k, v in ps)") == "(\n k for k,\n v in ps\n)"
  expect split_last(python, "x[lambda a, b: c]") == "[\n lambda a,\n b: c\n]"
}

test "the demo's Python keeps the comma of a tuple of one lambda" {
  expect split_last(python, "x[\n lambda a,\n b: c,\n]") == "[lambda a, b: c,]"
}

test "the demo's JavaScript joins a wrapped sum, but not two statements" {
  expect fit(
    Syntax(javascript),
    "f(a +\n b, () => \{\n  x()\n  y([c +\n d])\n})",
    1,
    " ",
  ).replacement == "(\n a +\n b,\n () => \{\n  x()\n  y([c + d])\n }\n)"
}
