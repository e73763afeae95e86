// Checks the answers for very large texts. If a step took quadratic time, or recursed into nested
// lists, this would never finish or would run out of stack.
import splitjoin {
  BlockComment, Brackets, InnerPair, Interpolation, Notation, Quotes, Syntax, toggle,
}

const count = 500_000

const declared = Notation {
  brackets: [Brackets { open: "(", close: ")", trailing: :when_split }],
  strings: [
    Quotes { open: `"`, close: `"` },
    Quotes { open: "\{", close: "'", escape: "}", reach: :one_character },
  ],
  line_comments: ["//"],
  block_comments: [BlockComment { open: "/*", close: "*/" }],
}

const contextual = Notation {
  ..declared,
  brackets: [
    Brackets { open: "(", close: ")", trailing: :when_split, trailing_barred_by: ["..."] },
  ],
  strings: [
    Quotes {
      open: "/",
      close: "/",
      only_after: ["(", ","],
      inner_pair: InnerPair { open: "[", close: "]" },
    },
    Quotes {
      open: "`",
      close: "`",
      reach: :many_lines,
      interpolation: Interpolation { open: "<", close: ">", has_line_comments: true },
    },
  ],
}

// Toggles the list that ends the text, and then toggles it back.
fn check_round_trip(name: Str, one_line: Str, lines: Str, notation: Notation = declared) {
  syntax = Syntax(notation)
  there = toggle(syntax, one_line, one_line.size - 1, indent: " ")
  if there.apply(one_line) != lines { panic("{name}: the split is wrong") }
  if toggle(syntax, lines, there.cursor).apply(lines) != one_line {
    panic("{name}: the join is wrong")
  }
}

fn main() {
  above = "add(prices, \"a, b\") // (\n".repeat(count)
  check_round_trip("a long file", "{above}(a, b)", "{above}(\n a,\n b,\n)")
  check_round_trip("items", "({"a, ".repeat(count)}b)", "(\n{" a,\n".repeat(count)} b,\n)")

  nested = "(".repeat(count) + ")".repeat(count)
  check_round_trip("levels", "({nested})", "(\n {nested},\n)")

  unclosed = "\{}".repeat(4 * count)
  check_round_trip("unclosed character literals", "({unclosed}x)", "(\n {unclosed}x,\n)")

  comments = "/**/ ".repeat(count)
  check_round_trip("comments", "(a, {comments}b)", "(\n a,\n {comments}b,\n)")
  check_round_trip(
    "a long comment",
    "(/*{"x\n".repeat(count)}*/ a)",
    "(\n /*{"x\n ".repeat(count)}*/ a,\n)",
  )

  check_round_trip(
    "literals",
    "({"/[/,]/, ".repeat(count)}...b)",
    "(\n{" /[/,]/,\n".repeat(count)} ...b\n)",
    contextual,
  )

  divisions = "a/".repeat(count) + "..b".repeat(count)
  check_round_trip("divisions", "({divisions})", "(\n {divisions},\n)", contextual)

  string = "`<{"// >'\n".repeat(count)}/>/>`"
  check_round_trip("interpolated comments", "({string})", "(\n {string},\n)", contextual)
}
