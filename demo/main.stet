// A program that uses the package. It declares three notations, switches a list in each, and fits
// one to a width.
import splitjoin {
  BlockComment, Brackets, InnerPair, Interpolation, Notation, Quotes, Syntax, fit, toggle,
}

// The commas in [k for k, v in pairs] and [lambda a, b: c] only look like a list's.
const python_bars: List<Text> = ["for", "lambda"]

// Python's (a,) and x[a,] hold tuples. So does x[lambda a, b: c,], which looks like two items. The
// trailing commas of parentheses are left alone. No line break in brackets ends a statement.
const python = Notation {
  brackets: [
    Brackets {
      open: "(",
      close: ")",
      is_lone_trailing_meaningful: true,
      item_separators_after: ["lambda"],
      is_break_only_space: true,
    },
    Brackets {
      open: "[",
      close: "]",
      trailing: :when_split,
      is_lone_trailing_meaningful: true,
      item_separators_after: ["lambda"],
      trailing_barred_by: python_bars,
      is_break_only_space: true,
    },
    Brackets {
      open: "\{",
      close: "}",
      trailing: :when_split,
      trailing_barred_by: python_bars,
      is_break_only_space: true,
    },
  ],
  strings: [
    Quotes { open: `"`, close: `"` },
    Quotes { open: "'", close: "'" },
    Quotes { open: `"""`, close: `"""`, reach: :many_lines },
    Quotes { open: "'''", close: "'''", reach: :many_lines },
  ],
  line_comments: ["#"],
  escapes: [`\`],
}

// Braces may be a block and parentheses a group, so only an array gains a trailing comma. One item
// in square brackets may be an index, as in x[i], where a comma would be an error. So would one
// after the rest in [a, ...rest] = x. A line break in braces may end a statement.
const javascript = Notation {
  brackets: [
    Brackets { open: "(", close: ")", is_break_only_space: true },
    Brackets {
      open: "[",
      close: "]",
      trailing: :when_split,
      is_lone_trailing_meaningful: true,
      trailing_barred_by: ["..."],
      is_break_only_space: true,
    },
    Brackets { open: "\{", close: "}", separators: [",", ";"], is_padded: true },
  ],
  strings: [
    Quotes { open: `"`, close: `"` },
    Quotes { open: "'", close: "'" },
    Quotes {
      open: "`",
      close: "`",
      reach: :many_lines,
      interpolation: Interpolation { open: "$\{", close: "}", has_line_comments: true },
    },
    // A regular expression. After anything else, a / divides.
    Quotes {
      open: "/",
      close: "/",
      only_after: ["(", "[", "\{", ",", ";", "=", ":", "?", "!", "&", "|", "=>", "return"],
      inner_pair: InnerPair { open: "[", close: "]" },
    },
  ],
  line_comments: ["//"],
  block_comments: [BlockComment { open: "/*", close: "*/" }],
}

const lisp = Notation {
  brackets: [Brackets { open: "(", close: ")", separators: [] }],
  strings: [Quotes { open: `"`, close: `"`, reach: :many_lines }],
  line_comments: [";"],
  escapes: [`#\`],
}

// Takes text with a ^ before the cursor, and prints it before and after the change. That's a fit if
// there's a width, and otherwise a toggle.
fn show(syntax: Syntax, marked: Str, width: Int? = none) {
  Console.print(marked)
  text = marked.replace_first("^", "")
  cursor = marked.bytes.find_or_end('^')
  change = (if width is none {
    toggle(syntax, text, cursor, indent: "  ")
  } else {
    fit(syntax, text, cursor, indent: "  ", width: width)
  }) catch refusal {
    Console.print("is refused: {refusal}\n")
    return
  }

  var changed = change.apply(text)
  changed.insert(change.cursor, "^")
  Console.print("becomes\n{changed}\n")
}

fn main() {
  show(Syntax(javascript), "draw([^sun, \{\n  x: 1\n}, `a, b`])")
  show(Syntax(python), "single = (\n  ^1,\n)")
  show(Syntax(python), "sizes = [\n  ^1,  # small\n  2,\n]")
  show(Syntax(lisp), "(list ^a '(b c))")
  show(
    Syntax(python),
    "plot^([\n  x +\n    1,\n  y,\n], style=\{'color': 'red', 'width': 2})",
    width: 30,
  )
}
