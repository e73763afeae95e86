// Checks that each byte of code, a string or a comment survives a split or a join, in badly laid
// out text. It has its own reader for one small notation, which shares no code with any other.
import random
import splitjoin {
  BlockComment, Brackets, Edit, Notation, Quotes, Syntax, Trailing, join, split, toggle,
}

fn one_byte_syntax(trailing: Trailing) -> Syntax {
  Syntax(Notation {
    brackets: [
      Brackets { open: "(", close: ")", trailing, is_lone_trailing_meaningful: true },
      Brackets { open: "[", close: "]", trailing, is_padded: true },
      Brackets { open: "<", close: ">", trailing, separators: [] },
    ],
    strings: [Quotes { open: "'", close: "'", escape: none, reach: :many_lines }],
    line_comments: ["#"],
    block_comments: [BlockComment { open: "\{", close: "}" }],
  })
}

type Place = code | string | line_comment | block_comment

// A byte that has to survive. `depth` counts the brackets around it, including its own.
data Mark { at: Int, byte: u8, place: Place, depth: Int }

fn marks_of(text: Str) -> List<Mark> {
  var marks = List<Mark>(), state = Place.code, depth = 0
  for at, byte in text.bytes {
    (place, next): (Place, Place) = match (state, byte) {
      (:code, '\'') => (:string, :string)
      (:code, '#') => (:line_comment, :line_comment)
      (:code, '{') => (:block_comment, :block_comment)
      (:string, '\'') | (:block_comment, '}') => (state, :code)
      (:line_comment, '\r' | '\n') => (:code, :code)
      _ => (state, state)
    }

    state = next
    if place is :code and byte is '(' | '[' | '<' { depth += 1 }
    if place is :string | :line_comment or not byte.is_space() {
      marks.push(Mark { at, byte, place, depth })
    }

    if place is :code and byte is ')' | ']' | '>' { depth -= 1 }
  }

  marks
}

fn is_code(mark: Mark) -> Bool { mark.place is :code | :string }

fn is_comma(mark: Mark) -> Bool { mark.place is :code and mark.byte == ',' }

// Returns the marks without the comma that directly follows the list's last item, if it's allowed
// to come or go.
fn without_free_comma(marks: [Mark], start: Int, end: Int, trailing: Trailing) -> List<Mark> {
  code = marks.filter(mark => start <= mark.at < end and is_code(mark))
  own_comma = code.map(mark => is_comma(mark) and mark.depth == code[0].depth)
  last = code.size - 2
  item_count = own_comma[1..=last].split_where(is_own => is_own).count(item => not item.is_empty())
  is_free = own_comma[last]
    and last > 1
    and not own_comma[last - 1]
    and trailing is not :keep
    and code[0].byte != '<'
    and not (code[0].byte == '(' and item_count == 1)
  marks.filter(mark => not (is_free and mark.at == code[last].at))
}

fn expect_bytes_survive(text: Str, cursor: Int, change: Edit, trailing: Trailing) {
  after = change.apply(text)
  new_end = change.start + change.replacement.size
  expect change.start <= cursor < change.end and change.start <= change.cursor < new_end
  expect after[..change.start] == text[..change.start] and after[new_end..] == text[change.end..]

  // Since each byte keeps its place, no comment has swallowed anything.
  old_marks = without_free_comma(marks_of(text), change.start, change.end, trailing)
  new_marks = without_free_comma(marks_of(after), change.start, new_end, trailing)
  expect old_marks.map(mark => Mark { ..mark, at: 0 })
    == new_marks.map(mark => Mark { ..mark, at: 0 })
  if old_marks.find_where(mark => mark.at == cursor) is some(index) {
    expect new_marks[index].at == change.cursor
  }

  // The cursor is in the same list, which the same command now leaves alone.
  syntax = one_byte_syntax(trailing)
  again = match change.shape {
    :split => split(syntax, after, change.cursor)
    :joined => join(syntax, after, change.cursor)
  }

  expect again == Edit { ..change, end: new_end }

  // A toggle would now go the other way.
  shape = toggle(syntax, after, change.cursor).shape catch :comment_in_the_way(_) { :joined }
  expect shape != change.shape
}

// Whether a block comment begins here, after code on its line and before an item on a later one.
fn is_between_lines_of_items(text: Str, at: Int) -> Bool {
  code = marks_of(text).filter(mark => is_code(mark))
  next = code.find_where(mark => mark.at > at) else return false
  (before, after) = (code[next - 1], code[next])
  text[at] == '{'
    and before.byte is not '(' | '[' | '<'
    and after.byte is not ')' | ']' | '>'
    and not text.bytes[before.at..at].has('\n')
    and text[at..after.at].has('\n')
}

fn expect_bytes_survive_everywhere(text: Str, trailing: Trailing) {
  syntax = one_byte_syntax(trailing)
  for cursor in 0..text.size {
    if not text.is_boundary(cursor) { continue }
    expect_bytes_survive(text, cursor, split(syntax, text, cursor), trailing)
    joined = join(syntax, text, cursor) catch :comment_in_the_way(at) {
      expect text[at] == '#' or is_between_lines_of_items(text, at)
      continue
    }

    expect_bytes_survive(text, cursor, joined, trailing)
  }
}

const fragments: List<Text> = [
  "a",
  "é",
  ",",
  ",",
  " ",
  "\t",
  "\n",
  "\n    ",
  "\r\n ",
  "'(,\n  #'",
  "# ,)' \n",
  "\{,}",
  "\{ '\n  ]}",
]

fn random_untidy_list(edit rng: random.Rng, depth: Int) -> Text {
  (open, close) = [("(", ")"), ("[", "]"), ("<", ">")][rng.below(3)]
  var text = Text(open)
  for _ in 0..rng.below(8) {
    is_list = depth > 0 and rng.below(6) == 0
    text.add(
      if is_list {
        random_untidy_list(edit rng, depth - 1)
      } else {
        fragments[rng.below(fragments.size)]
      }
    )
  }

  text + close
}

test "every byte survives a change at any cursor of a random list" (seed: u32, trailing: Trailing) {
  var rng = random.new(seed)
  expect_bytes_survive_everywhere(random_untidy_list(edit rng, 2), trailing)
}

test "every byte survives a change to any short list" {
  set_time_limit(120s)
  parts = ["", "a", ",", " ", "\n", "#\n", "\{}"]
  for trailing in [Trailing.when_split, :never_written] {
    for code in 0..parts.size.pow(4) {
      inside = [0, 1, 2, 3].map(digit => parts[code / parts.size.pow(digit) % parts.size]).join("")
      expect_bytes_survive_everywhere("({inside})", trailing)
    }
  }
}

test "every byte of broken text survives a toggle, or the toggle is refused" (
  seed: u32,
  trailing: Trailing,
) {
  syntax = one_byte_syntax(trailing)
  var rng = random.new(seed), text = ""
  for _ in 0..rng.below(24) { text.push("(([<>])),,'#\{}a \n"[rng.below(17)]) }
  for cursor in 0..=text.size {
    change = toggle(syntax, text, cursor) catch refusal {
      expect refusal is not :bad_cursor | :would_change_tokens
      continue
    }

    expect_bytes_survive(text, cursor, change, trailing)
  }
}
