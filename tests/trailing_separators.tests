// When the separator after a list's last item comes, goes or stays.
import splitjoin { Notation, Trailing }
import ./support/calls { changed, fitted, switches }
import ./support/notations { c_full, c_trailing, js_regexes, python_formats, python_lambdas }

test "a trailing comma can come and go with the line breaks" {
  notation = c_trailing(:when_split)
  switches(notation, "^(a, b)", "^(\n  a,\n  b,\n)")
  switches(notation, "^[a]", "^[\n  a,\n]")
  switches(notation, "^[[a,]]", "^[\n  [a,],\n]")
  switches(notation, "^[]", "^[\n]")
  expect changed(notation, "^(a, b,)", :split) == "^(\n  a,\n  b,\n)"
}

test "a trailing comma can be removed from both shapes" {
  notation = c_trailing(:never_written)
  expect changed(notation, "^(a, b ,)", :split) == "^(\n  a,\n  b\n)"
  expect changed(notation, "^(\na,\nb,\n)", :joined) == "^(a, b)"
  expect changed(notation, "^[a // x\n, /* y */]", :split) == "^[\n  a // x\n  /* y */\n]"
}

test "an added comma goes after a block comment, and before a line comment" {
  notation = c_trailing(:when_split)
  switches(notation, "^[a /* x */]", "^[\n  a /* x */,\n]")
  expect changed(notation, "^[a // x\n]", :split) == "^[\n  a, // x\n]"
  expect changed(notation, "^[a\n/* x */]", :split) == "^[\n  a,\n  /* x */\n]"
}

test "the comma of an empty last item stays" {
  notation = c_trailing(each(Trailing.all))
  switches(notation, "^[a, ,]", "^[\n  a,\n  ,\n]")
  switches(notation, "^[,]", "^[\n  ,\n]")
}

test "no comma is added after an escaped line break" {
  notation = Notation { ..c_trailing(:when_split), escapes: [`\`] }
  switches(notation, "^(a, \\\n)", "^(\n  a,\n  \\\n\n)")
}

test "a comma after an escaped line break stays" {
  notation = Notation { ..c_trailing(each(Trailing.all)), escapes: [`\`] }
  switches(notation, "^[a, \\\n,]", "^[\n  a,\n  \\\n,\n]")
}

test "a list with another separator keeps its ending" {
  notation = c_trailing(each(Trailing.all))
  switches(notation, "^[0; 16]", "^[\n  0;\n  16\n]")
  switches(notation, "^[a; b;]", "^[\n  a;\n  b;\n]")
}

test "a marker that bars a comma may be in any item, but not in a part of a word" {
  expect changed(python_formats, "[^k for k, v in ps]", none) == "[\n  ^k for k,\n  v in ps\n]"
  expect changed(python_formats, "[^format, waitfor]", none) == "[\n  ^format,\n  waitfor,\n]"
}

test "only the list's own code bars its comma, and a join still removes one" {
  expect changed(js_regexes, "[^a, ...rest] = x", none) == "[\n  ^a,\n  ...rest\n] = x"
  expect changed(js_regexes, `[^a, f(...b), "..."]`, none) == "[\n  ^a,\n  f(...b),\n  \"...\",\n]"
  expect changed(js_regexes, "[\n  ^...a,\n  b,\n]", none) == "[^...a, b]"
}

test "a split leaves a barred list the comma that it has" {
  expect changed(js_regexes, "[^...a, b,]", none) == "[\n  ^...a,\n  b,\n]"
}

test "a one-item list's meaningful comma is never added or removed" {
  notation = c_trailing(each(Trailing.all))
  switches(notation, "^(a,)", "^(\n  a,\n)")
  switches(notation, "^(a)", "^(\n  a\n)")
  switches(notation, "^(f(a, b) /* , */)", "^(\n  f(a, b) /* , */\n)")
  expect changed(notation, "^(\n/* x */\na, /* y */\n)", :joined) == "^(/* x */ a, /* y */)"
}

test "a meaningful comma neither goes nor comes where a marker may give the item its own" {
  notation = python_lambdas(each(Trailing.all))
  expect fitted(notation, "x = (^lambda a, b: c,)") == "x = (^lambda a, b: c,)"
  expect changed(notation, "(\n  ^lambda a,\n  b: c,\n)", none) == "(^lambda a, b: c,)"
  expect changed(notation, "(^lambda a, b: c)", none) == "(\n  ^lambda a,\n  b: c\n)"
  expect changed(notation, "(^lambda a, b: c,)", none) == "(\n  ^lambda a,\n  b: c,\n)"
  expect fitted(notation, "[^(lambda a, b: c,)]") == "[^(lambda a, b: c,)]"
}

test "a lambda keeps a comma only from the list's own code, before its first separator" {
  notation = python_lambdas()
  expect changed(notation, "f(\n  ^xs,\n  key=lambda a: a,\n)", none) == "f(^xs, key=lambda a: a)"
  expect changed(notation, `f(^g(lambda: 1) + "lambda" + lambdas, b,)`, :joined)
    == `f(^g(lambda: 1) + "lambda" + lambdas, b)`
}

test "a lambda keeps no comma in a list whose lone one isn't meaningful" {
  expect changed(python_lambdas(), "[^lambda a, b: c,]", :joined) == "[^lambda a, b: c]"
  expect changed(python_lambdas(), "[^lambda a, b: c]", :split) == "[\n  ^lambda a,\n  b: c,\n]"
}

test "two items keep their trailing comma if the first is a lambda" {
  expect changed(python_lambdas(), "(^lambda a: a, b,)", :joined) == "(^lambda a: a, b,)"
}

test "a barring marker counts after an escape, but not across white space" {
  expect changed(c_full, `[^a, \...b]`, none) == "[\n  ^a,\n  \\...b\n]"
  expect changed(c_full, "[^a, .. .b]", none) == "[\n  ^a,\n  .. .b,\n]"
}
