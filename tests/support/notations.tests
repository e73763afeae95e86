// The notations that the examples are written in. Each is named for the language that it's like,
// and for what sets it apart.
import splitjoin { BlockComment, Brackets, InnerPair, Interpolation, Notation, Quotes, Trailing }

// The one in the README's example.
pub const readme_notation = Notation {
  brackets: [
    Brackets {
      open: "(",
      close: ")",
      trailing: :when_split,
      is_lone_trailing_meaningful: true,
      item_separators_after: ["lambda"],
    },
    Brackets { open: "[", close: "]", trailing: :when_split },
  ],
  strings: [Quotes { open: `"`, close: `"` }],
  line_comments: ["#"],
}

// It has only two kinds of brackets, and block comments.
pub const c_minimal = Notation {
  brackets: [Brackets { open: "(", close: ")" }, Brackets { open: "[", close: "]" }],
  block_comments: [BlockComment { open: "/*", close: "*/" }],
}

// Its angle brackets are padded, and its square ones have two separators.
pub const c_generics = Notation {
  brackets: [
    Brackets { open: "(", close: ")" },
    Brackets { open: "[", close: "]", separators: [",", "|"] },
    Brackets { open: "<", close: ">", is_padded: true },
  ],
  strings: [Quotes { open: "'", close: "'" }, Quotes { open: "`", close: "`", reach: :many_lines }],
  line_comments: ["//"],
  block_comments: [BlockComment { open: "/*", close: "*/" }],
}

// Its lists have a rule for the trailing comma, and (a,) differs from (a).
pub fn c_trailing(trailing: Trailing) -> Notation {
  Notation {
    ..c_generics,
    brackets: [
      Brackets { open: "(", close: ")", trailing, is_lone_trailing_meaningful: true },
      Brackets { open: "[", close: "]", trailing, separators: [",", ";"] },
    ],
  }
}

const dollar_braces = Interpolation { open: "$\{", close: "}" }

// Its strings hold code, and it has no line comments.
pub const c_templates = Notation {
  brackets: [Brackets { open: "(", close: ")" }, Brackets { open: "\{", close: "}" }],
  strings: [
    Quotes { open: `"`, close: `"`, interpolation: dollar_braces },
    Quotes { open: "`", close: "`", reach: :many_lines, interpolation: dollar_braces },
  ],
  block_comments: [BlockComment { open: "/*", close: "*/" }],
}

// A line break in an item may end a statement.
pub const js_blocks = Notation {
  brackets: [
    Brackets { open: "(", close: ")" },
    Brackets { open: "\{", close: "}", is_padded: true },
  ],
  strings: [Quotes { open: "`", close: "`", reach: :many_lines }],
  line_comments: ["//"],
}

// A semicolon separates the items in its braces too.
pub const js_semicolons = Notation {
  brackets: [
    Brackets { open: "(", close: ")" },
    Brackets { open: "\{", close: "}", separators: [",", ";"], is_padded: true },
  ],
  strings: [Quotes { open: "`", close: "`", reach: :many_lines }],
  line_comments: ["//"],
}

// A / may divide or begin a literal, and ... bars a trailing comma.
pub const js_regexes = Notation {
  brackets: [
    Brackets { open: "(", close: ")" },
    Brackets { open: "\{", close: "}" },
    Brackets { open: "[", close: "]", trailing: :when_split, trailing_barred_by: ["..."] },
  ],
  strings: [
    Quotes { open: `"`, close: `"` },
    Quotes { open: "'", close: "'" },
    Quotes {
      open: "`",
      close: "`",
      reach: :many_lines,
      interpolation: Interpolation { open: "$\{", close: "}", has_line_comments: true },
    },
    Quotes {
      open: "/",
      close: "/",
      only_after: ["(", "[", "\{", ",", ";", "=", ":", "?", "!", "&", "|", "=>", "return"],
      inner_pair: InnerPair { open: "[", close: "]" },
    },
  ],
  line_comments: ["//"],
  block_comments: [BlockComment { open: "/*", close: "*/" }],
}

// A pair in which a line break inside an item is only space.
pub fn wrapped_pair(open: Str, close: Str) -> Brackets {
  Brackets {
    open,
    close,
    trailing: :when_split,
    is_lone_trailing_meaningful: open == "(",
    trailing_barred_by: ["for"],
    is_break_only_space: true,
  }
}

// A fit may join its wrapped items.
pub const python_wrapped = Notation {
  brackets: [wrapped_pair("(", ")"), wrapped_pair("[", "]"), wrapped_pair("\{", "}")],
  strings: [Quotes { open: `"`, close: `"` }],
  line_comments: ["#"],
}

// Its strings hold formats, such as {n:#x}.
pub const python_formats = Notation {
  brackets: [
    Brackets { open: "(", close: ")", trailing: :when_split, trailing_barred_by: ["for"] },
    Brackets { open: "[", close: "]", trailing: :when_split, trailing_barred_by: ["for"] },
    Brackets { open: "\{", close: "}", trailing: :when_split, trailing_barred_by: ["for"] },
  ],
  strings: [
    Quotes { open: `"`, close: `"`, interpolation: Interpolation { open: "\{", close: "}" } },
  ],
  line_comments: ["#"],
}

// An item may have separators of its own, as a lambda's parameters do.
pub fn python_lambdas(trailing: Trailing = :when_split) -> Notation {
  pair = Brackets { open: "[", close: "]", trailing, item_separators_after: ["lambda"] }
  Notation {
    brackets: [Brackets { ..pair, open: "(", close: ")", is_lone_trailing_meaningful: true }, pair],
    strings: [Quotes { open: `"`, close: `"` }],
  }
}

// Its comments' closing markers end with a bracket.
pub const ml_comments = Notation {
  brackets: [Brackets { open: "(", close: ")" }, Brackets { open: "[", close: "]" }],
  block_comments: [
    BlockComment { open: "(*", close: "*)" },
    BlockComment { open: "--[[", close: "]]" },
  ],
}

// Its markers are words, or begin with another.
pub const overlapping_markers = Notation {
  brackets: [
    Brackets { open: "(", close: ")" },
    Brackets { open: "[", close: "]" },
    Brackets { open: "<do", close: "end", separators: ["and"], trailing: :when_split },
  ],
  strings: [Quotes { open: "[[", close: "]]" }, Quotes { open: "[=[", close: "]=]" }],
  block_comments: [BlockComment { open: "(*", close: "*)" }],
}

// Each pair has a different rule for the trailing separator.
pub const each_trailing = Notation {
  brackets: [
    Brackets { open: "(", close: ")", trailing: :when_split },
    Brackets { open: "[", close: "]", trailing: :never_written, separators: [",", ";"] },
    Brackets { open: "<", close: ">" },
  ],
}

const commented_code = Interpolation { ..dollar_braces, has_line_comments: true }

// It has both kinds of comment, an escape, strings that hold code, and a quote that depends on what
// it follows.
pub const c_full = Notation {
  brackets: [
    Brackets { open: "(", close: ")", is_break_only_space: true },
    Brackets { open: "\{", close: "}" },
    Brackets { open: "[", close: "]", trailing: :when_split, trailing_barred_by: ["..."] },
  ],
  strings: [
    Quotes { open: `"`, close: `"`, interpolation: commented_code },
    Quotes { open: "`", close: "`", reach: :many_lines, interpolation: commented_code },
    Quotes { open: "/", close: "/", only_after: [`"`, "="] },
  ],
  line_comments: ["//"],
  block_comments: [BlockComment { open: "/*", close: "*/" }],
  escapes: [`\`],
}

// White space separates its items.
pub const lisp_minimal = Notation { brackets: [Brackets { open: "(", close: ")", separators: [] }] }
