// Checks that an item's lines keep their places relative to each other, however it's indented.
import random
import splitjoin { BlockComment, Brackets, Notation, Syntax, join, split }
import ./random_text { pick }

const declared = Notation {
  brackets: [Brackets { open: "(", close: ")" }, Brackets { open: "[", close: "]" }],
  block_comments: [BlockComment { open: "/*", close: "*/" }],
}

// How far each line that begins with x or ] is to the right of the first such line.
fn nesting(text: Str) -> List<Int> {
  depths = text.lines().filter_map(line => {
    code = line.trim_start()
    if code.get(0) is some('x' | ']') { line.size - code.size } else { none }
  })

  depths.map(depth => depth - depths[0])
}

test "an item's later lines all move by the same distance" (seed: u32) {
  syntax = Syntax(declared)
  var rng = random.new(seed)
  for _ in 0..20 {
    margin = pick(edit rng, ["", "  ", "\t"])
    wrap = "\n{margin}{" ".repeat(rng.below(9))}"
    before = pick(edit rng, ["", "a, ", "a,{wrap}", "a,{wrap}b, ", "a +{wrap}b, ", "a{wrap}, "])
    lines = List.filled_by(3, _ => "\n{margin} {" ".repeat(rng.below(9))}x").join("")
    closing = "\n{margin}{" ".repeat(rng.below(5))}]"
    item = pick(edit rng, ["do{lines}", "[{lines}{closing}", "c /*{lines} */"])
    text = "{margin}({before}{item}, d)"
    expect nesting(split(syntax, text, margin.size).replacement) == nesting(text)
    expect nesting(join(syntax, text, margin.size).replacement) == nesting(text)
  }
}
