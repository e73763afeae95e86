// Writes strings by their declared rules, and checks that each comes through a change whole. This
// needs no reader, so it can't share a reader's mistakes.
import random { Rng }
import splitjoin { Brackets, Interpolation, Notation, Quotes, Reach, Syntax, toggle }
import ./support/random_text { pick }

fn with_strings(quotes: Quotes) -> Notation {
  Notation { brackets: [Brackets { open: "(", close: ")" }], strings: [quotes] }
}

fn expect_two_items(notation: Notation, first: Str, second: Str) {
  syntax = Syntax(notation)
  one_line = "({first}, {second})"
  lines = "(\n {first},\n {second}\n)"
  expect toggle(syntax, one_line, 0, indent: " ").replacement == lines
  expect toggle(syntax, lines, 0).replacement == one_line
}

test "a closing quote that's escaped by doubling doesn't end its string" {
  (quotes, first, second) = each(
    (Quotes { open: "[", close: "]", escape: "]" }, "[a]],b]", "c"),
    (Quotes { open: `@"`, close: `"`, escape: `"` }, `@"a"",b"`, `@""`),
    (Quotes { open: "'", close: "'", escape: "'", reach: :one_character }, "''''", "','"),
  )

  expect_two_items(with_strings(quotes), first, second)
}

test "the longer of two markers wins inside a string" {
  hole = Interpolation { open: "%", close: ";" }
  (quotes, string) = each(
    (Quotes { open: `\[`, close: `\]` }, `\[a,b\]`),
    (Quotes { open: "<%", close: "%>", interpolation: hole }, "<%a,b%>"),
    (Quotes { open: "'", close: "'", escape: "%%", interpolation: hole }, "'a%%',b'"),
  )

  expect_two_items(with_strings(quotes), string, "c")
}

test "an escape in a character literal stops at the closing quote" {
  quotes = Quotes { open: "\{", close: "}", reach: :one_character }
  expect_two_items(with_strings(quotes), `{\,}`, "c")
}

// One of its markers may begin another, or be what an escape such as \u{e9} ends with.
fn random_quotes(edit rng: Rng) -> Quotes {
  markers: List<Text> = [`"`, "'", "]", "»", "}", `\`, `\]`, "%", "%>", "%!"]
  close = pick(edit rng, markers)
  escapes: List<Text?> = [none, pick(edit rng, markers), close]
  escape = escapes[rng.below(escapes.size)]
  unused = markers.filter(marker => marker != close and escape != marker)
  Quotes {
    open: pick(edit rng, [`"`, "'", "[", `@"`]),
    close,
    escape,
    reach: Reach.all[rng.below(3)],
    interpolation: Interpolation { open: pick(edit rng, unused), close: ";" },
  }
}

// What a string may hold. Each is one character, one escape or some interpolated code.
fn contents_of(quotes: Quotes) -> List<Text> {
  var contents: List<Text> = [",", "(", ")", " ", "é"]
  if quotes.reach is :many_lines { contents.push("\n") }
  if quotes.reach is not :one_character and quotes.interpolation is some(hole) {
    contents.push("{hole.open} (x, y) {hole.close}")
  }

  escape = quotes.escape else return contents
  if escape == quotes.close { return contents + [escape + escape] }

  // An escape covers one character, unless the two spell a longer marker.
  for covered in [Text(","), escape, quotes.close] {
    escaped = "{escape}{covered.char_list()[0]}"
    if quotes.interpolation?.open != escaped { contents.push(escaped) }
  }

  contents
}

fn random_declared_string(edit rng: Rng, quotes: Quotes) -> Text {
  count = if quotes.reach is :one_character { 1 } else { rng.below(5) }
  inside = List.filled_by(count, _ => pick(edit rng, contents_of(quotes)))
  quotes.open + inside.join("") + quotes.close
}

test "any string that's written as declared is one item, and doesn't change" (seed: u32) {
  var rng = random.new(seed)
  for _ in 0..50 {
    quotes = random_quotes(edit rng)
    first = random_declared_string(edit rng, quotes)
    expect_two_items(with_strings(quotes), first, random_declared_string(edit rng, quotes))
  }
}
