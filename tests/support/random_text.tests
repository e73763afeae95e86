// Draws notations that use every kind of marker, and text that's made from a notation's markers.
import random { Rng }
import splitjoin {
  BlockComment, Brackets, InnerPair, Interpolation, Notation, Quotes, Reach, Trailing,
}

// Its markers are long, overlap, or are words.
pub fn rich_notation(trailing: Trailing) -> Notation {
  Notation {
    brackets: [
      Brackets { open: "(", close: ")", trailing, is_lone_trailing_meaningful: true },
      Brackets { open: "[", close: "]", trailing, separators: [",", "::"] },
      Brackets { open: "[[", close: "]]", trailing, separators: ["::", ","] },
      Brackets { open: "do", close: "end", trailing, separators: ["and", ","] },
      Brackets { open: "\{", close: "}", trailing, separators: [] },
      Brackets { open: "«", close: ">", trailing, is_padded: true },
    ],
    strings: [
      Quotes { open: `"`, close: `"`, interpolation: Interpolation { open: "$\{", close: "}" } },
      Quotes {
        open: `"""`,
        close: `"""`,
        reach: :many_lines,
        interpolation: Interpolation { open: `\%`, close: "end" },
      },
      Quotes { open: `r"`, close: `"`, escape: none },
      Quotes { open: "`", close: "`", escape: "`" },
      Quotes { open: "'", close: "'", reach: :one_character },
    ],
    line_comments: ["//", "rem"],
    block_comments: [
      BlockComment { open: "(*", close: "*)", nests: true },
      BlockComment { open: "/*", close: "*/" },
    ],
    escapes: [`\`, `#\`],
    ordinary: ["->"],
  }
}

// Its markers are made from a few characters, so they overlap in ways that nobody planned.
pub fn random_notation(edit rng: Rng, trailing: Trailing) -> Notation {
  var markers = List<Text>()
  while markers.size < 17 {
    var marker = ""
    for _ in 0..=rng.below(2) {
      marker.add(pick(edit rng, ["(", ")", "[", "]", ",", "*", "a", "é"]))
    }

    markers.push_unique(marker)
  }

  Notation {
    brackets: [
      Brackets { open: markers[0], close: markers[1], separators: copy markers[2..4], trailing },
      Brackets { open: markers[4], close: markers[5], separators: [], is_padded: true },
      Brackets {
        open: markers[6],
        close: markers[1],
        separators: [markers[3]],
        trailing,
        is_lone_trailing_meaningful: true,
      },
    ],
    strings: [
      Quotes {
        open: markers[7],
        close: markers[7 + rng.below(2)],
        escape: markers[9],
        reach: Reach.all[rng.below(3)],
        interpolation: Interpolation { open: markers[10], close: markers[11] },
      },
    ],
    line_comments: [markers[12]],
    block_comments: [
      BlockComment { open: markers[13], close: markers[14], nests: rng.below(2) == 0 },
    ],
    escapes: [markers[15]],
    ordinary: [markers[16]],
  }
}

// The same notation, with declarations that depend on what's around a marker. Theirs are drawn from
// its other markers and from words, alone or two together.
pub fn with_context(edit rng: Rng, take notation: Notation) -> Notation {
  markers = markers_of(notation) + words
  for edit pair in notation.brackets {
    pair.trailing_barred_by = some_of(edit rng, markers)
    pair.item_separators_after = some_of(edit rng, markers)
  }

  for edit quotes in notation.strings {
    quotes.only_after = some_of(edit rng, markers)
    if edit quotes.interpolation is some(hole) { hole.has_line_comments = rng.below(3) > 0 }
    free =
      markers.filter(marker => quotes.escape != marker and quotes.interpolation?.open != marker)
    if rng.below(3) > 0 {
      open = pick(edit rng, free.filter(marker => marker != quotes.close))
      quotes.inner_pair = InnerPair { open, close: pick(edit rng, free) }
    }
  }

  notation
}

// The same notation, in which most pairs declare that a line break inside an item is only space.
pub fn with_loose_breaks(edit rng: Rng, take notation: Notation) -> Notation {
  for edit pair in notation.brackets { pair.is_break_only_space = rng.below(3) > 0 }
  notation
}

// The same notation, in which each pair has its own rule for a trailing separator.
pub fn with_mixed_trailing(edit rng: Rng, take notation: Notation) -> Notation {
  for edit pair in notation.brackets { pair.trailing = Trailing.all[rng.below(Trailing.all.size)] }
  notation
}

fn some_of(edit rng: Rng, markers: [Text]) -> List<Text> {
  List.filled_by(rng.below(12), _ => {
    pick(edit rng, markers) + if rng.below(3) == 0 { pick(edit rng, markers) } else { "" }
  })
}

const spaces: List<Text> = [
  "", "", " ", " ", "\t", "\n", "\n    ", "\r\n ", "\n\n ", "\n\t", "\n \t  ",
]

const words: List<Text> = ["x", "é", "2", "_", "*", "/", ":", "-"]

// Mostly a well-formed list, though its parts may touch, and so be read as something else.
pub fn random_list(edit rng: Rng, notation: Notation, depth: Int) -> Text {
  pair = notation.brackets[rng.below(notation.brackets.size)]
  var text = pair.open + pick(edit rng, spaces)
  for _ in 0..rng.below(7) {
    text.add(match rng.below(12) {
      0 | 1 if depth > 0 => random_list(edit rng, notation, depth - 1)
      2 | 3 if not pair.separators.is_empty() => pair.separators[0]
      4 => pick(edit rng, notation.brackets.flat_map(each => each.separators))
      5 => random_string(edit rng, notation, depth)
      6 => random_comment(edit rng, notation)
      7 => pick(edit rng, notation.escapes) + pick(edit rng, ["\n", "\r\n", " ", ",", ")", "é"])
      8 => pick(edit rng, notation.ordinary + words)
      else => pick(edit rng, words)
    })

    text.add(pick(edit rng, spaces))
  }

  text + pair.close
}

// A list whose items are chains of lists. Few of them hold anything that keeps them from being
// joined.
pub fn random_chains(edit rng: Rng, notation: Notation, depth: Int) -> Text {
  pair = notation.brackets[rng.below(notation.brackets.size)]
  var text = copy pair.open
  for item in 0..rng.below(4) {
    if item > 0 { text.add(" {pair.separators.first() else ""}") }
    text.add(pick(edit rng, spaces))
    for _ in 0..=rng.below(4) {
      text.add(match rng.below(40) {
        0 => random_comment(edit rng, notation)
        1 | 2 => pick(edit rng, spaces)
        3..=24 if depth > 0 => random_chains(edit rng, notation, depth - 1)
        else => pick(edit rng, ["x", " é ", ".", "+"])
      })
    }
  }

  if rng.below(6) == 0 and not pair.separators.is_empty() {
    text.add(" {pick(edit rng, pair.separators)}")
  }

  text + pick(edit rng, spaces) + pair.close
}

fn random_string(edit rng: Rng, notation: Notation, depth: Int) -> Text {
  quotes = notation.strings[rng.below(notation.strings.size)]
  var text = copy quotes.open
  for _ in 0..if quotes.reach is :one_character { 1 } else { rng.below(4) } {
    text.add(match rng.below(4) {
      0 if quotes.escape is some(escape) =>
        escape + pick(edit rng, [quotes.close, escape, "\n", "u\{2c}"])
      1 | 2 if quotes.interpolation is some(hole) and depth > 0 =>
        "{hole.open} {random_list(edit rng, notation, depth - 1)} {hole.close}"
      3 if quotes.inner_pair is some(pair) =>
        pair.open + pick(edit rng, [quotes.close, pair.open, quotes.escape else ""]) + pair.close
      else => pick(edit rng, [",", ")", " ", "é", "\n  "])
    })
  }

  text + quotes.close
}

fn random_comment(edit rng: Rng, notation: Notation) -> Text {
  if rng.below(2) == 0 {
    return "{pick(edit rng, notation.line_comments)} {random_markers(edit rng, notation, 2)}\n"
  }

  comment = notation.block_comments[rng.below(notation.block_comments.size)]
  inside = pick(edit rng, ["", " ,) ", " x \n\n  y\r\n", "{comment.open}\"{comment.close}"])
  comment.open + inside + comment.close
}

fn markers_of(notation: Notation) -> List<Text> {
  var all = notation.line_comments + notation.escapes + notation.ordinary
  for pair in notation.brackets { all.extend([pair.open, pair.close] + pair.separators) }
  for comment in notation.block_comments { all.extend([comment.open, comment.close]) }
  for quotes in notation.strings {
    all.extend([quotes.open, quotes.close])
    if quotes.interpolation is some(hole) { all.extend([hole.open, hole.close]) }
  }

  all
}

// Markers, words and white space in any order.
pub fn random_markers(edit rng: Rng, notation: Notation, count: Int) -> Text {
  all = spaces + words + markers_of(notation) + ["\r"]
  var text = ""
  for _ in 0..count { text.add(pick(edit rng, all)) }
  text
}

pub fn pick(edit rng: Rng, choices: [Text]) -> Text { choices[rng.below(choices.size)] }

// A list with a few stray markers before it and after it, and sometimes one inside it.
pub fn random_text(edit rng: Rng, notation: Notation) -> Text {
  var list = random_list(edit rng, notation, 2)
  at = rng.below(4 * list.size)
  if list.is_boundary(at) { list.insert(at, random_markers(edit rng, notation, 1)) }
  before = random_markers(edit rng, notation, rng.below(3))
  after = random_markers(edit rng, notation, rng.below(3))
  "{before}\n {list} {after}"
}
