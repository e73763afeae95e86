// Code inside a string, and the comments in that code.
import random
import splitjoin { BlockComment, InnerPair, Interpolation, Notation, Quotes }
import ./support/calls { changed }
import ./support/notations { c_full, c_templates, js_regexes, python_formats }
import ./support/random_text { pick }

test "the # in a format is no comment" {
  expect changed(python_formats, `f(^"{n:#x}", b)`, none) == "f(\n  ^\"\{n:#x}\",\n  b,\n)"
}

test "an interpolated line comment leaves a one-line string unclosed" {
  hole = Interpolation { open: "\{", close: "}", has_line_comments: true }
  notation = Notation {
    ..python_formats,
    strings: [Quotes { open: `"`, close: `"`, interpolation: hole }],
  }

  text = each(`f(^"{n:#x}", b)`, "f(^\"\{n # x\n}\", b)", "f(^\"\{n # x\r\n}\", b)")
  expect changed(notation, text, none) fails :unclosed(2)
}

test "a quote in an interpolated line comment hides no list" {
  expect changed(js_regexes, "x = `$\{a // don't\n}`\nf(^a, b)", none)
    == "x = `$\{a // don't\n}`\nf(\n  ^a,\n  b\n)"
}

test "an interpolated line comment closes nothing, and doesn't stop a join" {
  one_line = "f(^`$\{a // }\n + `p, q`}`, b)"
  lines = "f(\n  ^`$\{a // }\n + `p, q`}`,\n  b\n)"
  expect changed(js_regexes, one_line, none) == lines
  expect changed(js_regexes, lines, none) == one_line
}

test "an open block comment doesn't carry a one-line string into a later string" {
  expect changed(c_templates, "x = \"$\{a /* c}\"\ny = `**/\n(^a, b)`", none) fails :no_list
}

test "an open block comment in a one-line string doesn't hide the lists below it" {
  above = each("x = \"$\{a /* c}\"", "x = \"$\{a /* b")
  expect changed(c_templates, "{above}\nf(^a, b)", none) == "{above}\nf(\n  ^a,\n  b\n)"
}

test "an interpolated block comment may run over a line only if its string may" {
  expect changed(c_templates, "f(^\"$\{a /* c\n*/}\", b)", none) fails :unclosed(2)
  expect changed(c_templates, "f(^`$\{a /* }\n*/}`, \"$\{b /* } */}\")", none)
    == "f(\n  ^`$\{a /* }\n*/}`,\n  \"$\{b /* } */}\"\n)"
}

test "whatever is left open in a one-line string, the next line is read afresh" (seed: u32) {
  var rng = random.new(seed), notation = c_templates
  notation.line_comments = ["//"]
  notation.block_comments.push(BlockComment { open: "#|", close: "|#", nests: true })
  notation.strings.push(Quotes { open: "'", close: "'", reach: :one_character })
  notation.strings[0].inner_pair = InnerPair { open: "[", close: "]" }
  if edit notation.strings[0].interpolation is some(hole) {
    hole.has_line_comments = rng.below(2) == 0
  }

  // None of these closes the string, or escapes the line break.
  parts: List<Text> = [
    "$\{",
    "$\{",
    "}",
    "(",
    ")",
    "[",
    "]",
    "`",
    "'",
    "/*",
    "*/",
    "#|",
    "|#",
    "//",
    " a",
  ]
  for _ in 0..20 {
    line = "x = \"" + List.filled_by(rng.below(6), _ => pick(edit rng, parts)).join("")
    above = line + pick(edit rng, ["\n", "\r\n"])
    below =
      "\n`{List.filled_by(rng.below(4), _ => pick(edit rng, ["*/", "|#", "}", "\""])).join("")}"
    expect changed(notation, "{above}f(^a){below}`", none) == "{above}f(\n  ^a\n){below}`"
    expect changed(notation, "{above}{below}(^a)`", none) fails :no_list
    expect changed(notation, "^({above}{below}`)", none) fails :unclosed(5)
  }
}

test "the outermost string's reach decides whether a one-line one goes on after a line comment" {
  string = "`$\{\"$\{a // }\"\n}\"}`"
  expect changed(c_full, "f(^{string}, b)", none) == "f(\n  ^{string},\n  b\n)"
  expect changed(c_full, "f(^\"$\{a // }\"\n}\", b)", none) fails :unclosed(2)
}
