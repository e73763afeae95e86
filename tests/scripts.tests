// Changes lists in a notation like JavaScript's, where a / may divide or begin a literal.
import splitjoin { BlockComment, Brackets, InnerPair, Interpolation, Notation, Quotes }
import ./examples { changed }

const script = Notation {
  brackets: [
    Brackets { open: "(", close: ")" },
    Brackets { open: "\{", close: "}" },
    Brackets { open: "[", close: "]", trailing: :when_split },
  ],
  strings: [
    Quotes { open: `"`, close: `"` },
    Quotes { open: "'", close: "'" },
    Quotes {
      open: "`",
      close: "`",
      reach: :many_lines,
      interpolation: Interpolation { open: "$\{", close: "}" },
    },
    Quotes {
      open: "/",
      close: "/",
      only_after: ["(", "[", "\{", ",", ";", "=", ":", "?", "!", "&", "|", "=>", "return"],
      inner_pair: InnerPair { open: "[", close: "]" },
    },
  ],
  line_comments: ["//"],
  block_comments: [BlockComment { open: "/*", close: "*/" }],
}

fn toggled(marked: Str) -> Text { changed(marked, none, script) }

test "a regular expression comes through whole, in both directions" {
  expect toggled("s.split(^/,/, 2)") == "s.split(\n  ^/,/,\n  2\n)"
  expect toggled("s.split(\n  ^/,/,\n  2\n)") == "s.split(^/,/, 2)"
}

test "a regular expression may have an inner pair, an escape and a comment before it" {
  expect toggled(`f(^/[/'(]/g, /* x */ /\/,/)`) == "f(\n  ^/[/'(]/g,\n  /* x */ /\\/,/\n)"
}

test "a division is code" {
  expect toggled("f(^a / b, noreturn / 2, (c) / d)")
    == "f(\n  ^a / b,\n  noreturn / 2,\n  (c) / d\n)"
}

test "a regular expression hides no list and holds none" {
  expect toggled("t = /`/\nf(^a, b)") == "t = /`/\nf(\n  ^a,\n  b\n)"
  expect toggled("f(^`$\{s.split(/'/)}`, b)") == "f(\n  ^`$\{s.split(/'/)}`,\n  b\n)"
  expect toggled(`t = /\d{1^,3}/`) fails :no_list
}
