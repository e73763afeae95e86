// Writes strings by their declared rules, and checks that each comes through a change whole. This
// needs no reader, so it can't share a reader's mistakes.
import random { Rng }
import splitjoin {
  BlockComment, Brackets, InnerPair, Interpolation, Notation, Quotes, Reach, Syntax, toggle,
}
import ./support/calls { changed }
import ./support/notations { c_templates }
import ./support/random_text { pick }

fn with_strings(quotes: Quotes) -> Notation {
  Notation { brackets: [Brackets { open: "(", close: ")" }], strings: [quotes] }
}

fn expect_two_items(notation: Notation, first: Str, second: Str) {
  syntax = Syntax(notation)
  one_line = "({first}, {second})"
  lines = "(\n {first},\n {second}\n)"
  expect toggle(syntax, one_line, 0, indent: " ").replacement == lines
  expect toggle(syntax, lines, 0).replacement == one_line
}

test "a closing quote that's escaped by doubling doesn't end its string" {
  (quotes, first, second) = each(
    (Quotes { open: "[", close: "]", escape: "]" }, "[a]],b]", "c"),
    (Quotes { open: `@"`, close: `"`, escape: `"` }, `@"a"",b"`, `@""`),
    (Quotes { open: "'", close: "'", escape: "'", reach: :one_character }, "''''", "','"),
  )

  expect_two_items(with_strings(quotes), first, second)
}

test "the longer of two markers wins inside a string" {
  hole = Interpolation { open: "%", close: ";" }
  (quotes, string) = each(
    (Quotes { open: `\[`, close: `\]` }, `\[a,b\]`),
    (Quotes { open: "<%", close: "%>", interpolation: hole }, "<%a,b%>"),
    (Quotes { open: "'", close: "'", escape: "%%", interpolation: hole }, "'a%%',b'"),
  )

  expect_two_items(with_strings(quotes), string, "c")
}

test "the longer of two markers wins inside a block comment" {
  (open, close) = each(("#[", "#"), ("#", "#]"))
  notation = Notation {
    brackets: [Brackets { open: "(", close: ")" }],
    block_comments: [BlockComment { open, close, nests: true }],
  }

  expect_two_items(notation, "a {open} {open} x {close} y,z {close}", "b")
}

test "an escape in a character literal stops at the closing quote" {
  quotes = Quotes { open: "\{", close: "}", reach: :one_character }
  expect_two_items(with_strings(quotes), `{\,}`, "c")
}

// One of its markers may begin another, or be what an escape such as \u{e9} ends with.
fn random_quotes(edit rng: Rng) -> Quotes {
  markers: List<Text> = [`"`, "'", "]", "»", "}", `\`, `\]`, "%", "%>", "%!"]
  close = pick(edit rng, markers)
  escapes: List<Text?> = [none, pick(edit rng, markers), close]
  escape = escapes[rng.below(escapes.size)]
  unused = markers.filter(marker => marker != close and escape != marker)
  Quotes {
    open: pick(edit rng, [`"`, "'", "[", `@"`]),
    close,
    escape,
    reach: Reach.all[rng.below(3)],
    interpolation: Interpolation { open: pick(edit rng, unused), close: ";" },
  }
}

// What a string may hold. Each is one character, one escape or some interpolated code.
fn contents_of(quotes: Quotes) -> List<Text> {
  var contents: List<Text> = [",", "(", ")", " ", "é"]
  if quotes.reach is :many_lines { contents.push("\n") }
  if quotes.reach is not :one_character and quotes.interpolation is some(hole) {
    contents.push("{hole.open} (x, y) {hole.close}")
  }

  escape = quotes.escape else return contents
  if escape == quotes.close { return contents + [escape + escape] }

  // An escape covers one character, unless the two spell a longer marker.
  for covered in [Text(","), escape, quotes.close] {
    escaped = "{escape}{covered.char_list()[0]}"
    if quotes.interpolation?.open != escaped { contents.push(escaped) }
  }

  contents
}

fn random_string(edit rng: Rng, quotes: Quotes) -> Text {
  count = if quotes.reach is :one_character { 1 } else { rng.below(5) }
  inside = List.filled_by(count, _ => pick(edit rng, contents_of(quotes)))
  quotes.open + inside.join("") + quotes.close
}

test "any string that's written as declared is one item, and doesn't change" (seed: u32) {
  var rng = random.new(seed)
  for _ in 0..50 {
    quotes = random_quotes(edit rng)
    first = random_string(edit rng, quotes)
    expect_two_items(with_strings(quotes), first, random_string(edit rng, quotes))
  }
}

test "an open block comment doesn't carry a one-line string into a later string" {
  expect changed(c_templates, "x = \"$\{a /* c}\"\ny = `**/\n(^a, b)`", none) fails :no_list
}

test "nor does it hide the lists below it" {
  above = each("x = \"$\{a /* c}\"", "x = \"$\{a /* b")
  expect changed(c_templates, "{above}\nf(^a, b)", none) == "{above}\nf(\n  ^a,\n  b\n)"
}

test "an interpolated block comment may run over a line only if its string may" {
  expect changed(c_templates, "f(^\"$\{a /* c\n*/}\", b)", none) fails :unclosed(2)
  expect changed(c_templates, "f(^`$\{a /* }\n*/}`, \"$\{b /* } */}\")", none)
    == "f(\n  ^`$\{a /* }\n*/}`,\n  \"$\{b /* } */}\"\n)"
}

test "whatever is left open in a one-line string, the next line is read afresh" (seed: u32) {
  var rng = random.new(seed), notation = c_templates
  notation.line_comments = ["//"]
  notation.block_comments.push(BlockComment { open: "#|", close: "|#", nests: true })
  notation.strings.push(Quotes { open: "'", close: "'", reach: :one_character })
  notation.strings[0].inner_pair = InnerPair { open: "[", close: "]" }
  if edit notation.strings[0].interpolation is some(hole) {
    hole.has_line_comments = rng.below(2) == 0
  }

  // None of these closes the string, or escapes the line break.
  parts: List<Text> = [
    "$\{",
    "$\{",
    "}",
    "(",
    ")",
    "[",
    "]",
    "`",
    "'",
    "/*",
    "*/",
    "#|",
    "|#",
    "//",
    " a",
  ]
  for _ in 0..20 {
    line = "x = \"" + List.filled_by(rng.below(6), _ => pick(edit rng, parts)).join("")
    above = line + pick(edit rng, ["\n", "\r\n"])
    below =
      "\n`{List.filled_by(rng.below(4), _ => pick(edit rng, ["*/", "|#", "}", "\""])).join("")}"
    expect changed(notation, "{above}f(^a){below}`", none) == "{above}f(\n  ^a\n){below}`"
    expect changed(notation, "{above}{below}(^a)`", none) fails :no_list
    expect changed(notation, "^({above}{below}`)", none) fails :unclosed(5)
  }
}
