// Compares the package with a printer of trees. Switching a list in the printed text has to give
// the same text as switching it in the tree and printing that.
import random
import splitjoin { BlockComment, Brackets, Notation, Quotes, Syntax, toggle }

const printed_notation = Notation {
  brackets: [
    Brackets { open: "(", close: ")", trailing: :when_split, is_lone_trailing_meaningful: true },
    Brackets { open: "[", close: "]", trailing: :when_split },
    Brackets { open: "\{", close: "}", is_padded: true },
  ],
  strings: [Quotes { open: "'", close: "'", reach: :many_lines }],
  block_comments: [BlockComment { open: "/*", close: "*/" }],
}

// A tuple of one item has a comma, and a group doesn't.
type Style = tuple | group | array | record
type Node = atom(Text) | wrapped_sum | long_comment | list(Branch)
data Branch { id: Int, style: Style, is_split: Bool, items: List<Node> }

const atoms: List<Text> = ["a", "b + é", "',)'", "'x\n  y\n'"]

fn random_leaf(edit rng: random.Rng) -> Node {
  match rng.below(6) {
    0 => :wrapped_sum
    1 => :long_comment
    else => :atom(atoms[rng.below(atoms.size)])
  }
}

fn random_tree(edit rng: random.Rng, depth: Int, edit count: Int) -> Node {
  id = count
  count += 1
  style = Style.all[rng.below(4)]
  var items = List<Node>()
  for _ in 0..if style is :group { 1 } else { rng.below(4) } {
    is_list = depth > 0 and rng.below(2) == 0
    items.push(
      if is_list { random_tree(edit rng, depth - 1, edit count) } else { random_leaf(edit rng) }
    )
  }

  is_split = rng.below(2) == 0
  :list(Branch { id, style, is_split, items })
}

// Prints the tree, with the list `chosen` between ^ and $, and perhaps in its other shape. `line`
// is the indentation of the latest line of code, which is where a list takes its margin from.
fn printed(node: Node, edit line: Text, chosen: Int, is_switched: Bool) -> Text {
  branch = match node {
    :atom(text) => return text
    :long_comment => return "c /* x\n{line} */"
    :wrapped_sum => {
      line.add("   ")
      return "d\n{line}+ e"
    }
    :list(branch) => branch
  }

  is_split = branch.is_split != (is_switched and branch.id == chosen)
  margin = line
  inner = margin + "\t"
  var items = List<Text>()
  for item in branch.items {
    if is_split { line = inner }
    items.push(printed(item, edit line, chosen, is_switched))
  }

  if is_split { line = margin }
  (open, close, has_comma) = match branch.style {
    :tuple => ("(", ")", is_split or items.size == 1)
    :group => ("(", ")", false)
    :array => ("[", "]", is_split)
    :record => ("\{", "}", false)
  }

  comma = if has_comma { "," } else { "" }
  padding = if branch.style is :record { " " } else { "" }
  body = if items.is_empty() {
    if is_split { "\n{margin}" } else { "" }
  } else if is_split {
    "\n{inner}{items.join(",\n{inner}")}{comma}\n{margin}"
  } else {
    "{padding}{items.join(", ")}{comma}{padding}"
  }

  if branch.id == chosen { "^{open}{body}{close}$" } else { "{open}{body}{close}" }
}

fn printed_file(tree: Node, chosen: Int, is_switched: Bool) -> Text {
  var line = "  "
  "x\n  f{printed(tree, edit line, chosen, is_switched)};\n"
}

test "switching any list of a tree agrees with the printer" (seed: u32) {
  syntax = Syntax(printed_notation)
  var rng = random.new(seed), count = 0
  tree = random_tree(edit rng, 3, edit count)
  for chosen in 0..count {
    before = printed_file(tree, chosen, false)
    switched = printed_file(tree, chosen, true)
    text = before.replace("^", "").replace("$", "")

    // The printer may give a later list a new margin, but text outside the chosen one can't change.
    after = switched.cut('$').0 + before[before.bytes.find_or_end('$') + 1..]
    change = toggle(syntax, text, before.bytes.find_or_end('^'), indent: "\t")
    expect change.apply(text) == after.replace("^", "")
    expect change.cursor == after.bytes.find_or_end('^')
  }
}
