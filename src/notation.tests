const round = Brackets { open: "(", close: ")" }

fn found(notation: Notation, text: Str, at: Size) -> Text? {
  syntax = Syntax(notation)
  marker = try syntax.marker_at(text, at)
  marker.text
}

test "the longest marker wins" {
  notation = Notation {
    brackets: [round],
    block_comments: [BlockComment { open: "(*", close: "*)" }],
  }

  expect found(notation, "(*a", 0) == "(*"
  expect found(notation, "( *a", 0) == "("
  expect found(notation, "( *a", 2) is none
  expect found(notation, "(", 1) is none
}

test "a marker isn't found in a part of a word" {
  notation = Notation { brackets: [Brackets { open: "do", close: "end" }] }
  expect found(notation, "a end.", 2) == "end"
  expect found(notation, "send", 1) is none
  expect found(notation, "éend", 2) is none
  expect found(notation, "«end»", 2) == "end"
  expect found(notation, "end_", 0) is none
}

test "brackets may share a closer and a separator" {
  brackets = [Brackets { open: "[", close: "]" }, Brackets { open: "#[", close: "]" }]
  expect Syntax(Notation { brackets }).markers.size == 4
}

test "a marker can't have two meanings" {
  expect Syntax(Notation { brackets: [Brackets { open: "|", close: "|" }] }) fails :two_meanings(
    "|"
  )
  expect Syntax(Notation { brackets: [round], line_comments: [","] }) fails :two_meanings(",")
  expect Syntax(Notation {
    brackets: [round, Brackets { open: "(", close: "]" }],
  }) fails :two_meanings("(")
}

test "a marker can't be empty or hold white space" {
  expect Syntax(Notation { brackets: [round], line_comments: [""] }) fails :empty_marker
  expect Syntax(Notation {
    brackets: [],
    strings: [Quotes { open: "'", close: "" }],
  }) fails :empty_marker

  expect Syntax(Notation { brackets: [round], line_comments: ["-- "] }) fails :space_in_marker(
    "-- "
  )
}
