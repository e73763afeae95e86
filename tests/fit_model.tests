// Compares a fit with a slow one that follows the README step by step. That takes each list's two
// shapes from split and join, and writes and measures the whole text again after every choice.
import random { Rng }
import splitjoin { Edit, Notation, Syntax, Trailing, fit, join, split }
import ./support/indentation_model { Later, are_mixed, edge_of, indentation_of, with_change }
import ./support/plain_reader { PlainList, Reading, Sort, read_text }
import ./support/random_text {
  pick, random_chains, random_list, random_markers, random_notation, rich_notation,
  with_loose_breaks, with_mixed_trailing,
}

// One of a list's own tokens, or a whole nested list, whose sort is `opener`.
data Atom {
  start: Int,
  space: Text,
  text: Text,
  sort: Sort,
  is_in_item: Bool,
  origin: Origin = Origin {},
}

// What an atom was before a split, and how its item's first line and left edge were indented.
data Origin { space: Text = "", text: Text = "", first_line: Text = "", edge: Text = "" }

fn atoms_of(text: Str, reading: Reading, list: PlainList) -> List<Atom> {
  var atoms = List<Atom>(), end = list.start + list.pair.open.size
  for token in reading.tokens {
    if not end <= token.start < list.end { continue }
    space = text[end..token.start]
    end = if token.sort is :opener { reading.list_at(token.start).end } else { token.end }
    is_in_item = list.parts.any(part => part.start < token.start < part.end)
    atoms.push(Atom {
      start: token.start,
      space,
      text: text[token.start..end],
      sort: token.sort,
      is_in_item,
    })
  }

  atoms
}

// Whether a line of code begins here, and not one of a string or a comment.
fn begins_line(text: Str, reading: Reading, at: Int) -> Bool {
  at == 0
    or (text[at - 1] == '\n' and not reading.tokens.any(token => token.start < at < token.end))
}

// The lines that begin between two positions, but for blank ones and those that a token begins.
fn lines_between(text: Str, reading: Reading, start: Int, end: Int) -> List<Later> {
  var lines = List<Later>()
  for at in start..end {
    if text[at] != '\n' or text[at + 1..].cut('\n').0.is_blank() { continue }
    if reading.tokens.any(
      token => token.start <= at < token.end and token.sort is not :block_comment
    ) {
      continue
    }

    indentation = indentation_of(text[at + 1..])
    is_closer = reading.tokens.any(
      token => token.start == at + 1 + indentation.size and token.sort is :closer
    )
    lines.push(Later { indentation, is_closer })
  }

  lines
}

// Gives the atoms of a split list their origins among the `atoms` that it had.
fn with_origins(
  text: Str,
  reading: Reading,
  atoms: [Atom],
  take lines: List<Atom>,
  margin: Str,
  indent: Str,
) -> List<Atom> {
  // Only a trailing separator is in one and not the other, and it has its neighbor's origin.
  var sources = List<Atom>(), next = 0
  for atom in lines {
    if atoms[next].sort is :separator and atom.sort is not :separator { next += 1 }
    is_added = atom.sort is :separator and atoms[next].sort is not :separator
    sources.push(atoms[if is_added { next - 1 } else { next }])
    if not is_added { next += 1 }
  }

  starts_item = lines.map(atom => not atom.is_in_item and atom.space.has('\n'))
  var origin = Origin {}
  for at, source in sources {
    if starts_item[at] {
      last = sources[at + (starts_item[at + 1..].find(true) else 0)]
      var line_start = source.start
      while not begins_line(text, reading, line_start) { line_start -= 1 }
      origin.first_line = indentation_of(text[line_start..])
      later = lines_between(text, reading, source.start, last.start + last.text.size)
      is_in_place = text[line_start..source.start] == margin + indent
      origin.edge = edge_of(origin.first_line, if is_in_place { [] } else { later }, margin)
    }

    lines[at].origin = Origin { ..origin, space: source.space, text: source.text }
  }

  lines
}

// `margin` is the indentation of the line that it opened on. `joined` is none if it has to be
// split. `growth` is how many more spaces a join would give it if it were split first.
data Node {
  list: PlainList,
  margin: Text,
  split: List<Atom>,
  is_held_once_split: Bool,
  joined: List<Atom>? = none,
  growth: Int = 0,
}

fn is_held(list: PlainList) -> Bool {
  inside = list.parts.filter(part => part.sort is :code | :separator)
  items = inside.count(part => part.sort is :code)
  is_meaningful = items == 1 and list.pair.is_lone_trailing_meaningful
  items > 0 and not is_meaningful and inside[inside.size - 1].sort is :separator
}

data Unmodeled {}

fn node_at(notation: Notation, text: Str, reading: Reading, start: Int, indent: Str) -> Node {
  syntax = Syntax(notation)
  list = reading.list_at(start)
  atoms = atoms_of(text, reading, list)
  must_split = reading.tokens.any(token => {
    inside = text[token.start..token.end]
    start <= token.start < list.end and (token.sort is :line_comment or inside.has('\n'))
  })
    or reading.pairs.any((at, pair) => {
      if not start <= at < list.end { return false }
      inner = reading.list_at(at)
      inner.comment_in_the_way(text) is not none
        or (not pair.is_break_only_space
          and atoms_of(text, reading, inner).any(atom => is_break_in_item(atom)))
    })

  // A split doesn't say how a comment moves if its first line doesn't just move with the list. That
  // line may be lined up, follow an escaped line break, or move up beside a nested list that
  // changes. src/draft.tests has those.
  has_unshifted_line = atoms.any(atom => {
    (list.pair.is_break_only_space and is_break_in_item(atom))
      or (atom.sort is :code and atom.text.ends_with("\n"))
      or (atom.sort is :separator and atom.space.has('\n'))
  })

  if has_unshifted_line and atoms.any(atom => atom.sort is :block_comment and atom.text.has('\n')) {
    fail Unmodeled {}
  }

  change = split(syntax, text, start, indent)
  changed = change.apply(text)
  split_reading = read_text(notation, changed)
  split_list = split_reading.list_at(start)
  lines = atoms_of(changed, split_reading, split_list)
  margin = lines[lines.size - 1].space.cut_last('\n').1 else panic("the closer has its own line")
  node = Node {
    list,
    margin,
    split: with_origins(text, reading, atoms, lines, margin, indent),
    is_held_once_split: is_held(split_list),
  }

  if must_split { return node }

  one_line = atoms_after(notation, text, join(syntax, text, start))
  again = atoms_after(notation, changed, join(syntax, changed, start))
  growth =
    one_line.count(atom => atom.space.is_empty()) - again.count(atom => atom.space.is_empty())
  Node { ..node, joined: one_line, growth }
}

fn is_break_in_item(atom: Atom) -> Bool { atom.is_in_item and atom.space.has('\n') }

fn atoms_after(notation: Notation, text: Str, change: Edit) -> List<Atom> {
  changed = change.apply(text)
  reading = read_text(notation, changed)
  atoms_of(changed, reading, reading.list_at(change.start))
}

// Where a joined list that has an item was written.
data Span { id: Int, start: Int, end: Int, growth: Int }

// `counted` is the text with tabs in place of the bytes of its line comments.
data Sheet { text: Text = "", counted: Text = "", joined: List<Span> = [], next_id: Int = 0 }

fn Sheet.add(edit self, text: Str, is_comment: Bool = false) {
  @text.add(text)
  @counted.add(if is_comment { "\t".repeat(text.size) } else { text })
}

data Model { nodes: List<Node>, indent: Text, chosen: Set<Int> = Set() }

// Chooses just the lists that are held open, and those around them.
fn Model.start_with(edit self, held: [Bool]) {
  @chosen = Set()
  for id, node in @nodes {
    is_around = any inner, other in @nodes {
      held[inner] and node.list.start <= other.list.start < node.list.end
    }

    if is_around { _ = @chosen.add(id) }
  }
}

fn Model.is_split(self, id: Int) -> Bool { @nodes[id].joined is none or @chosen.has(id) }

fn Model.write(self, edit sheet: Sheet, margin: Text) {
  id = sheet.next_id
  node = @nodes[id]
  sheet.next_id += 1
  start = sheet.text.size
  sheet.add(node.list.pair.open)
  is_split = @is_split(id)
  var line = margin, is_beside_opener = true
  for atom in if is_split { node.split } else { node.joined else [] } {
    var space = copy atom.space
    if space.cut_last('\n') is (above, some(indentation)) {
      is_beside_opener = false
      line = if not atom.is_in_item {
        margin + indentation[node.margin.size..]
      } else if node.list.pair.is_break_only_space {
        margin + @indent
      } else {
        @moved(indentation, atom.origin.space.cut_last('\n').1 else "", atom.origin, node, margin)
      }

      space = if is_split { "{above}\n{line}" } else { " " }
    } else if sheet.text.ends_with("\n") {
      line = space
    }

    sheet.add(space)
    if atom.sort is :opener {
      @write(edit sheet, line)
    } else if atom.sort is :block_comment and is_beside_opener {
      sheet.add(with_later_lines(atom.text, (_, later) => with_margin(later, node, margin)))
    } else if atom.sort is :block_comment {
      old_lines = atom.origin.text.split('\n').list()
      sheet.add(
        with_later_lines(
          atom.text,
          (at, later) => @moved(later, old_lines[at], atom.origin, node, margin),
        )
      )
    } else {
      sheet.add(atom.text, is_comment: atom.sort is :line_comment)
    }
  }

  if not is_split and node.list.parts.any(part => part.sort is :code) {
    growth = @nodes[id..sheet.next_id].sum(each => each.growth)
    sheet.joined.push(Span { id, start, end: sheet.text.size, growth })
  }
}

// A line that a split wrote moves with its list, unless it's no deeper than the chosen one. One
// whose tabs and spaces differ from its item's goes from `old_line` in one step.
fn Model.moved(self, line: Str, old_line: Str, origin: Origin, node: Node, margin: Str) -> Text {
  if are_mixed(indentation_of(old_line), origin.first_line) {
    return with_change(old_line, origin.edge, margin + @indent)
  }

  if @nodes[0].margin.starts_with(indentation_of(line)) {
    line
  } else {
    with_margin(line, node, margin)
  }
}

fn with_margin(line: Str, node: Node, margin: Str) -> Text {
  if are_mixed(indentation_of(line), node.margin) { return with_change(line, node.margin, margin) }
  margin + (line.strip_prefix(node.margin) else return line)
}

fn with_later_lines(comment: Str, move: fn(Int, Str) -> Text) -> Text {
  lines = comment.split('\n').list()
  List
    .filled_by(lines.size, at => {
      if at == 0 or lines[at].is_blank() { Text(lines[at]) } else { move(at, lines[at]) }
    })
    .join("\n")
}

fn columns(text: Str, tab_width: Int) -> Int {
  text.char_count() + text.count("\t") * (tab_width - 1)
}

// Returns the list to split next.
fn Sheet.next_choice(self, width: Int, tab_width: Int) -> Int? {
  var start = 0
  for line in @counted.split('\n') {
    on_line = @joined.filter(span => start <= span.start < start + line.size)
    start += line.size + 1
    if columns(line.trim_end(), tab_width) <= width { continue }
    widest = on_line.min_by(
      span => (-columns(@text[span.start..span.end], tab_width) - span.growth, span.start)
    )
    if widest is some(span) { return span.id }
  }

  none
}

// A fit whose separators hold lists open `once` is the README's steps alone. One that's `settled`
// takes them again, until the lists that were held open are those that a second fit would hold.
type Holding = off | once | settled

fn slow_fit(
  notation: Notation,
  text: Str,
  cursor: Int,
  indent: Str,
  width: Int,
  tab_width: Int,
  holding: Holding,
) -> Text {
  reading = read_text(notation, text)
  list = reading.list_at(cursor)
  starts = reading.pairs.keys().filter(at => list.start <= at < list.end)
  var model = Model {
    nodes: starts.map(at => node_at(notation, text, reading, at, indent)),
    indent,
  }

  var held = model.nodes.map(node => holding is not :off and is_held(node.list))
  model.start_with(held)
  loop {
    var sheet = Sheet {}
    sheet.add(text[..list.start])
    model.write(edit sheet, model.nodes[0].margin)
    comment =
      reading.tokens.first_where(token => token.sort is :line_comment and token.start >= list.end)
    (start, end) = comment.map(token => (token.start, token.end)) else (text.size, text.size)
    sheet.add(text[list.end..start])
    sheet.add(text[start..end], is_comment: true)
    sheet.add(text[end..])
    if sheet.next_choice(width, tab_width) is some(id) {
      _ = model.chosen.add(id)
      continue
    }

    now_held =
      List.filled_by(held.size, id => model.is_split(id) and model.nodes[id].is_held_once_split)
    if holding is not :settled or now_held == held { return sheet.text }
    held = now_held
    model.start_with(held)
  }
}

// Returns whether there was anything to compare.
fn expect_same_fit(edit rng: Rng, notation: Notation, list: Str, holding: Holding = :off) -> Bool {
  before = pick(edit rng, ["", " ", "x\n\té = "])
  text = "{before}{list} {random_markers(edit rng, notation, rng.below(4))}"
  indent = pick(edit rng, ["  ", "\t "])
  width = rng.below(40)
  tab_width = rng.below(6)

  // The other tests of a fit check its refusals.
  expected = slow_fit(notation, text, before.size, indent, width, tab_width, holding) catch _ {
    return false
  }

  change = fit(
    Syntax(notation),
    text,
    before.size,
    indent,
    width,
    tab_width,
    trailing_holds_open: holding is not :off,
  ) catch :would_change_tokens {
    return false
  }

  // A split of a nested list would end its lines as that list's own line did.
  expect change.apply(text).replace("\r", "") == expected.replace("\r", "")
  true
}

test "a fit agrees with a slow one" (seed: u32, trailing: Trailing) {
  set_time_limit(120s)
  var rng = random.new(seed), count = 0
  while count < 6 {
    for plain in [rich_notation(trailing), random_notation(edit rng, trailing)] {
      notation = with_loose_breaks(edit rng, plain)
      for list in [random_list(edit rng, notation, 2), random_chains(edit rng, notation, 2)] {
        if expect_same_fit(edit rng, notation, list) { count += 1 }
      }
    }
  }
}

test "a fit agrees with a slow one where a trailing separator holds its list open" (seed: u32) {
  set_time_limit(120s)
  var rng = random.new(seed), count = 0
  while count < 4 {
    for plain in [rich_notation(:keep), random_notation(edit rng, :keep)] {
      mixed = with_mixed_trailing(edit rng, plain)
      notation = with_loose_breaks(edit rng, mixed)
      for list in [random_list(edit rng, notation, 2), random_chains(edit rng, notation, 2)] {
        if expect_same_fit(edit rng, notation, list, :settled) { count += 1 }
      }
    }
  }
}

test "choosing a fit's shapes again changes only the answers that a second fit would change" (
  seed: u32,
) {
  set_time_limit(120s)
  var rng = random.new(seed)
  var notation = with_mixed_trailing(edit rng, rich_notation(:keep))

  // NOTES.md has the one exception, which needs ]] to be a marker.
  notation.brackets.retain(pair => pair.close != "]]")
  text = random_chains(edit rng, notation, 2)
  width = rng.below(40)
  first = slow_fit(notation, text, 0, "  ", width, 4, :once) catch _ { return }
  second = slow_fit(notation, first, 0, "  ", width, 4, :once) catch _ { return }
  if second != first { return }
  change = fit(Syntax(notation), text, 0, "  ", width, trailing_holds_open: true)
  expect change.apply(text).replace("\r", "") == first.replace("\r", "")
}
