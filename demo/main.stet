// A program that uses the package. It declares three notations, and switches a list in each.
import splitjoin { BlockComment, Brackets, Interpolation, Notation, Quotes, Syntax, toggle }

// Python's (a,) and x[a,] hold tuples. Trailing commas are left alone, since the commas in
// [k for k, v in pairs] look like a list's, and one after `pairs` would be an error.
const python = Notation {
  brackets: [
    Brackets { open: "(", close: ")", is_lone_trailing_meaningful: true },
    Brackets { open: "[", close: "]", is_lone_trailing_meaningful: true },
    Brackets { open: "\{", close: "}" },
  ],
  strings: [
    Quotes { open: `"`, close: `"` },
    Quotes { open: "'", close: "'" },
    Quotes { open: `"""`, close: `"""`, reach: :many_lines },
    Quotes { open: "'''", close: "'''", reach: :many_lines },
  ],
  line_comments: ["#"],
  escapes: [`\`],
}

// Braces may be a block and parentheses a group, so only an array gains a trailing comma. One item
// in square brackets may be an index, as in x[i], where a comma would be an error. So is the one
// that's added to [a, ...rest] = x. Leave out `trailing` if your code has such patterns.
const javascript = Notation {
  brackets: [
    Brackets { open: "(", close: ")" },
    Brackets { open: "[", close: "]", trailing: :when_split, is_lone_trailing_meaningful: true },
    Brackets { open: "\{", close: "}", separators: [",", ";"], is_padded: true },
  ],
  strings: [
    Quotes { open: `"`, close: `"` },
    Quotes { open: "'", close: "'" },
    Quotes {
      open: "`",
      close: "`",
      reach: :many_lines,
      interpolation: Interpolation { open: "$\{", close: "}" },
    },
  ],
  line_comments: ["//"],
  block_comments: [BlockComment { open: "/*", close: "*/" }],
}

const lisp = Notation {
  brackets: [Brackets { open: "(", close: ")", separators: [] }],
  strings: [Quotes { open: `"`, close: `"`, reach: :many_lines }],
  line_comments: [";"],
  escapes: [`#\`],
}

// Takes text with a ^ before the cursor, and prints it before and after the change.
fn show(syntax: Syntax, marked: Str) {
  Console.print(marked)
  text = marked.replace_first("^", "")
  change = toggle(syntax, text, marked.bytes.find_or_end('^'), indent: "  ") catch refusal {
    Console.print("is refused: {refusal}\n")
    return
  }

  var changed = change.apply(text)
  changed.insert(change.cursor, "^")
  Console.print("becomes\n{changed}\n")
}

fn main() {
  show(Syntax(javascript), "draw([^sun, \{\n  x: 1\n}, `a, b`])")
  show(Syntax(python), "single = (\n  ^1,\n)")
  show(Syntax(python), "sizes = [\n  ^1,  # small\n  2,\n]")
  show(Syntax(lisp), "(list ^a '(b c))")
}
