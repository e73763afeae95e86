const round = Brackets { open: "(", close: ")" }

fn found(notation: Notation, text: Str, at: Size) -> Text? {
  syntax = Syntax(notation)
  marker = try syntax.marker_at(text, at)
  marker.text
}

test "the longest marker wins" {
  notation = Notation {
    brackets: [round],
    block_comments: [BlockComment { open: "(*", close: "*)" }],
  }

  expect found(notation, "(*a", 0) == "(*"
  expect found(notation, "( *a", 0) == "("
  expect found(notation, "( *a", 2) is none
  expect found(notation, "(", 1) is none
}

test "a marker isn't found in a part of a word" {
  notation = Notation { brackets: [Brackets { open: "do", close: "end" }] }
  expect found(notation, "a end.", 2) == "end"
  expect found(notation, "send", 1) is none
  expect found(notation, "éend", 2) is none
  expect found(notation, "«end»", 2) == "end"
  expect found(notation, each("end_", "end2", "end٣"), 0) is none
  expect found(notation, "2end", 1) is none
}

test "brackets may share a closer and a separator" {
  brackets = [Brackets { open: "[", close: "]" }, Brackets { open: "#[", close: "]" }]
  expect Syntax(Notation { brackets }).markers.size == 4
}

test "a marker can't have two meanings" {
  expect Syntax(Notation { brackets: [Brackets { open: "|", close: "|" }] }) fails :two_meanings(
    "|"
  )
  expect Syntax(Notation { brackets: [round], line_comments: [","] }) fails :two_meanings(",")
  expect Syntax(Notation {
    brackets: [round, Brackets { open: "(", close: "]" }],
  }) fails :two_meanings("(")
}

test "a marker can't have two meanings inside a string" {
  open = each("'", `\`)
  quotes = Quotes { open: "'", close: "'", interpolation: Interpolation { open, close: ";" } }
  expect Syntax(Notation { brackets: [], strings: [quotes] }) fails :two_meanings(marker)
    and marker == open
}

test "an inner pair's marker can't have another meaning in its string" {
  (open, close, clash) =
    each(("/", "]", "/"), (`\`, "]", `\`), ("%", "]", "%"), ("[", `\`, `\`), ("[", "%", "%"))

  quotes = Quotes {
    open: "/",
    close: "/",
    interpolation: Interpolation { open: "%", close: ";" },
    inner_pair: InnerPair { open, close },
  }

  expect Syntax(Notation { brackets: [], strings: [quotes] }) fails :two_meanings(marker)
    and marker == clash
}

test "a marker to follow may be a bracket or a separator" {
  quotes = Quotes { open: "/", close: "/", only_after: ["(", ")", ","] }
  expect Syntax(Notation { brackets: [round], strings: [quotes] }) succeeds
}

test "a marker can't be empty or hold white space" {
  expect Syntax(Notation { brackets: [round], line_comments: [""] }) fails :empty_marker
  expect Syntax(Notation {
    brackets: [],
    strings: [Quotes { open: "'", close: "" }],
  }) fails :empty_marker

  expect Syntax(Notation { brackets: [round], line_comments: ["-- "] }) fails :space_in_marker(
    "-- "
  )
}

// Each of these notations has the marker in a different field.
fn notations_with(marker: Str) -> List<Notation> {
  plain = Notation { brackets: [round] }
  quotes = Quotes { open: "'", close: "'" }
  hole = Interpolation { open: "<", close: ">" }
  pair = InnerPair { open: "[", close: "]" }
  [
    Notation { brackets: [Brackets { ..round, open: marker }] },
    Notation { brackets: [Brackets { ..round, close: marker }] },
    Notation { brackets: [Brackets { ..round, separators: [",", marker] }] },
    Notation { brackets: [Brackets { ..round, trailing_barred_by: ["for", marker] }] },
    Notation { brackets: [Brackets { ..round, item_separators_after: ["lambda", marker] }] },
    Notation { ..plain, strings: [Quotes { ..quotes, open: marker }] },
    Notation { ..plain, strings: [Quotes { ..quotes, close: marker }] },
    Notation { ..plain, strings: [Quotes { ..quotes, escape: Text(marker) }] },
    Notation {
      ..plain,
      strings: [Quotes { ..quotes, interpolation: Interpolation { ..hole, open: marker } }],
    },
    Notation {
      ..plain,
      strings: [Quotes { ..quotes, interpolation: Interpolation { ..hole, close: marker } }],
    },
    Notation { ..plain, strings: [Quotes { ..quotes, only_after: ["=", marker] }] },
    Notation {
      ..plain,
      strings: [Quotes { ..quotes, inner_pair: InnerPair { ..pair, open: marker } }],
    },
    Notation {
      ..plain,
      strings: [Quotes { ..quotes, inner_pair: InnerPair { ..pair, close: marker } }],
    },
    Notation { ..plain, block_comments: [BlockComment { open: marker, close: "*/" }] },
    Notation { ..plain, block_comments: [BlockComment { open: "/*", close: marker }] },
    Notation { ..plain, line_comments: [marker] },
    Notation { ..plain, escapes: [marker] },
    Notation { ..plain, ordinary: [marker] },
  ]
}

test "every marker of a notation is checked" {
  for notation in notations_with("%%") { expect Syntax(notation) succeeds }
  for notation in notations_with("") { expect Syntax(notation) fails :empty_marker }
  spaced = each("% %", "%\t", "\n%", "%\r")
  for notation in notations_with(spaced) {
    expect Syntax(notation) fails :space_in_marker(marker) and marker == spaced
  }
}
