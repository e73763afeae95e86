// Checks the answers for very large texts. If a step took quadratic time, or recursed into nested
// lists, this would never finish or would run out of stack.
import splitjoin {
  BlockComment, Brackets, InnerPair, Interpolation, Notation, Quotes, Syntax, fit, toggle,
}

const count = 500_000

const declared = Notation {
  brackets: [Brackets { open: "(", close: ")", trailing: :when_split }],
  strings: [
    Quotes { open: `"`, close: `"`, interpolation: Interpolation { open: "<", close: ">" } },
    Quotes { open: "\{", close: "'", escape: "}", reach: :one_character },
  ],
  line_comments: ["//"],
  block_comments: [BlockComment { open: "/*", close: "*/" }],
}

const contextual = Notation {
  ..declared,
  brackets: [
    Brackets { open: "(", close: ")", trailing: :when_split, trailing_barred_by: ["..."] },
  ],
  strings: [
    Quotes {
      open: "/",
      close: "/",
      only_after: ["(", ","],
      inner_pair: InnerPair { open: "[", close: "]" },
    },
    Quotes {
      open: "`",
      close: "`",
      reach: :many_lines,
      interpolation: Interpolation { open: "<", close: ">", has_line_comments: true },
    },
  ],
}

// Toggles the list that ends the text, and then toggles it back.
fn check_round_trip(name: Str, one_line: Str, lines: Str, notation: Notation = declared) {
  syntax = Syntax(notation)
  there = toggle(syntax, one_line, one_line.size - 1, indent: " ")
  if there.apply(one_line) != lines { panic("{name}: the split is wrong") }
  if toggle(syntax, lines, there.cursor).apply(lines) != one_line {
    panic("{name}: the join is wrong")
  }
}

// Fits the list that begins a text, and then fits it again.
fn check_fit(name: Str, text: Str, width: Int?, expected: Str, holds_open: Bool = false) {
  syntax = Syntax(contextual)
  if fit(syntax, text, 0, " ", width, trailing_holds_open: holds_open).replacement != expected {
    panic("{name}: the fit is wrong")
  }

  if fit(syntax, expected, 0, " ", width, trailing_holds_open: holds_open).replacement != expected {
    panic("{name}: the second fit is wrong")
  }
}

// Lists that are each split inside the last, around one line.
fn staircase(depth: Int, step: Str, innermost: Str) -> Text {
  down = List.filled_by(depth, level => "{step.repeat(level)}(\n")
  up = List.filled_by(depth, level => "\n{step.repeat(level)})").reversed()
  "{down.join("")}{step.repeat(depth)}{innermost}{up.join(",")}"
}

fn check_fits() {
  lists = 100_000
  one_line = "({"(a, b), ".repeat(lists)}c)"
  lines = "(\n{" (a, b),\n".repeat(lists)} c,\n)"
  check_fit("separate lists", one_line, 79, lines)
  check_fit("separate lists with no width", lines, none, one_line)

  // These all tie, so each in turn is the first of the widest, until the last two fit.
  check_fit(
    "a chain",
    "(x{".f(a)".repeat(lists + 2)})",
    13,
    "(\n x{".f(\n  a,\n )".repeat(lists)}.f(a).f(a),\n)",
  )

  deep = "{"(".repeat(1000)}a{")".repeat(1000)}"
  check_fit("levels", deep, 79, staircase(1000, " ", "a,"))
  check_fit("levels with no width", staircase(1000, " ", "a,"), none, deep)
  check_fit(
    "levels around a comment",
    staircase(1000, "    ", "a, // x"),
    none,
    staircase(1000, " ", "a, // x"),
  )

  nested = "(".repeat(count) + ")".repeat(count)
  check_fit("very many levels", nested, none, nested)
}

fn check_held_fits() {
  lists = 100_000
  check_fit(
    "held lists",
    "({"(a,), (b), ".repeat(lists)}c)",
    none,
    "(\n{" (\n  a,\n ),\n (b),\n".repeat(lists)} c,\n)",
    holds_open: true,
  )

  // Each barred list is split first, and then fits beside the one before it, which gains a comma.
  check_fit(
    "lists that are chosen again",
    "({"total(a).f(...), ".repeat(lists)}c)",
    11,
    "(\n{" total(\n  a,\n ).f(...),\n".repeat(lists)} c,\n)",
    holds_open: true,
  )

  deep = "{"(".repeat(1000)}a,{")".repeat(1000)}"
  check_fit("levels around a held list", deep, none, staircase(1000, " ", "a,"), holds_open: true)
}

fn main() {
  above = "add(prices, \"a, b\") // (\n".repeat(count)
  check_round_trip("a long file", "{above}(a, b)", "{above}(\n a,\n b,\n)")
  check_round_trip("items", "({"a, ".repeat(count)}b)", "(\n{" a,\n".repeat(count)} b,\n)")

  nested = "(".repeat(count) + ")".repeat(count)
  check_round_trip("levels", "({nested})", "(\n {nested},\n)")

  unclosed = "\{}".repeat(4 * count)
  check_round_trip("unclosed character literals", "({unclosed}x)", "(\n {unclosed}x,\n)")

  unfinished = "\"</*\n".repeat(count)
  check_round_trip("unfinished strings", "{unfinished}(a, b)", "{unfinished}(\n a,\n b,\n)")

  finished = "\"</**/>\"".repeat(count)
  check_round_trip("interpolated block comments", "({finished})", "(\n {finished},\n)")

  comments = "/**/ ".repeat(count)
  check_round_trip("comments", "(a, {comments}b)", "(\n a,\n {comments}b,\n)")
  check_fit(
    "comments that end a line",
    "(a, {comments}/**/\nb)",
    none,
    "(\n a, {comments}/**/\n b,\n)",
  )
  check_round_trip(
    "a long comment",
    "(/*{"x\n".repeat(count)}*/ a)",
    "(\n /*{"x\n ".repeat(count)}*/ a,\n)",
  )

  margin = " ".repeat(count)
  check_round_trip(
    "mixed tabs and spaces",
    "{margin}(a{"\n\tx".repeat(count)})",
    "{margin}(\n{margin} a{"\n\t x".repeat(count)},\n{margin})",
  )

  check_round_trip(
    "literals",
    "({"/[/,]/, ".repeat(count)}...b)",
    "(\n{" /[/,]/,\n".repeat(count)} ...b\n)",
    contextual,
  )

  divisions = "a/".repeat(count) + "..b".repeat(count)
  check_round_trip("divisions", "({divisions})", "(\n {divisions},\n)", contextual)

  string = "`<{"// >'\n".repeat(count)}/>/>`"
  check_round_trip("interpolated comments", "({string})", "(\n {string},\n)", contextual)

  check_fits()
  check_held_fits()
}
