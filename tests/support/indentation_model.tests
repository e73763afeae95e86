// A plain model of how an item's lines move. It shares no code with the package, and has to stay
// that way.

pub fn indentation_of(line: Str) -> Text { line[..line.size - line.trim_start().size] }

pub fn are_mixed(one: Str, other: Str) -> Bool {
  not one.starts_with(other) and not other.starts_with(one)
}

// One of an item's later lines.
pub data Later { indentation: Text, is_closer: Bool = false }

// The indentation that an item's first line shares with those that have a say.
pub fn edge_of(first: Text, later: [Later], margin: Str) -> Text {
  with_say = later.filter(line => {
    is_deeper = line.indentation.size > margin.size or line.is_closer
    first.starts_with(line.indentation) and line.indentation.starts_with(margin) and is_deeper
  })

  with_say.min_by(line => line.indentation.size)?.indentation else first
}

// Changes the end of a line's indentation as `from` has to change to become `to`, if it can.
pub fn with_change(line: Str, from: Str, to: Str) -> Text {
  var lost = from, gained = to
  while not lost.is_empty() and lost.get(0) == gained.get(0) {
    lost = lost[1..]
    gained = gained[1..]
  }

  kept = indentation_of(line).strip_suffix(lost) else return line
  kept + gained + line.trim_start()
}

// Writes an x on each later line, once the item's left edge has moved to `to`.
pub fn moved_lines(first: Text, later: [Later], edge: Str, to: Str) -> Text {
  later
    .map(line => {
      old_line = "{line.indentation}x"
      if are_mixed(line.indentation, first) { return "\n{with_change(old_line, edge, to)}" }
      "\n{old_line.strip_prefix(edge).map(rest => to + rest) else old_line}"
    })
    .join("")
}
