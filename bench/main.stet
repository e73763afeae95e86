// Times the package on large texts, and on shapes of text that could make it slow.
import splitjoin { BlockComment, Brackets, Notation, Quotes, Syntax, fit, toggle }

const declared = Notation {
  brackets: [
    Brackets { open: "(", close: ")", trailing: :when_split },
    Brackets { open: "[", close: "]" },
  ],
  strings: [Quotes { open: `"`, close: `"` }],
  line_comments: ["//"],
  block_comments: [BlockComment { open: "/*", close: "*/" }],
}

fn time_toggle(name: Str, text: Str, cursor: Int) {
  syntax = Syntax(declared)
  start = Clock.monotonic()
  change = toggle(syntax, text, cursor)
  elapsed = Clock.monotonic() - start
  Console.print(
    "{name}: {elapsed} to write {change.replacement.size} bytes of a text of {text.size}"
  )
}

fn time_fit(name: Str, text: Str, cursor: Int = 0, trailing_holds_open: Bool = false) {
  syntax = Syntax(declared)
  start = Clock.monotonic()
  change = fit(syntax, text, cursor, width: 79, trailing_holds_open: trailing_holds_open)
  elapsed = Clock.monotonic() - start
  Console.print(
    "a fit of {name}: {elapsed} to write {change.replacement.size} bytes of a text of {text.size}"
  )
}

fn main() {
  file = "  total = add(prices[i], \"a, b\") // in cents\n".repeat(250_000) + "f(a, b)"
  time_toggle("a short list at the end of a file", file, file.size - 1)
  time_toggle("a million items", "(" + "item, ".repeat(1_000_000) + ")", 0)
  time_toggle("a million levels", "(".repeat(1_000_000) + ")".repeat(1_000_000), 0)
  time_toggle("a million comments", "(a, " + "/**/ ".repeat(1_000_000) + "b)", 0)
  time_toggle("a comment of a million lines", "(/*" + "x\n".repeat(1_000_000) + "*/ a)", 0)

  time_fit("a short list at the end of a file", file, file.size - 1)
  time_fit("100,000 lists as items", "(" + "[a, b], ".repeat(100_000) + ")")
  time_fit("a chain of 100,000 calls", "(x" + ".call(a, b)".repeat(100_000) + ")")
  time_fit("100,000 held lists", "(" + "[a, b,], ".repeat(100_000) + ")", trailing_holds_open: true)
  time_fit(
    "a chain of 100,000 calls that come to be held",
    "(x" + ".call(a, b)".repeat(100_000) + ")",
    trailing_holds_open: true,
  )

  time_fit("1,000 levels", "(a, ".repeat(1000) + ")".repeat(1000))

  // Each level has lines that have to move, and all the lines inside it have a say in how far.
  blocks = "[x\n  y ".repeat(1000) + "\n  z]".repeat(1000)
  time_fit(
    "1,000 levels that are indented anew",
    fit(Syntax(declared), blocks, 0, "   ").replacement,
  )
}
