// Chooses the shape of each list in a fit.
//
// A split changes only the line that its list was on, and leaves the other lists there their
// margin. So the lines of each split list are fitted once, after those of the list around it.

import ./draft { Draft, Source, is_draft_of, joined_draft, needs_lines, split_draft }
import ./measure { Columns, Ruler, columns_of }
import ./nesting { Level }
import ./notation { Syntax }
import ./piece { will_begin_code_line }
import ./style { indentation_after }
import ./trailing { has_holding_separator, is_held_open }

// What lines are measured against. `before` and `after` share their lines with the chosen list.
pub data Page { width: Int?, tab_width: Size, before: [u8], after: [u8] }

// How wide a joined list is, and how wide it counts as when it's compared with another.
data Extent { columns: Columns, rank: Columns }

// A joined list that could be split, and where it is on its line.
data Candidate { id: Size, start: Columns, end: Columns, rank: Columns }

// How many columns a split list takes on the line that it opens on, and the one that it closes on.
data Ends { head: Columns, tail: Columns }

type Fitter {
  source: read Source,
  levels: [Level],
  held: [Bool],
  width: Int?,
  // Both are none for a level that can't be joined, until it's split and gets a draft.
  extents: List<Extent?>,
  drafts: List<Draft?>,
  // The line that's being measured, and the indentation of the line of code that it's part of.
  ruler: Ruler,
  candidates: List<Candidate> = [],
  margin: List<u8>,
}
  claim are_drafts_of(@drafts, @levels, @source.text)
  claim every id, draft in @drafts {
    if id < @held.size and @held[id] { draft?.shape != :joined }
  }

spec fn are_drafts_of(drafts: [Draft?], levels: [Level], text: [u8]) -> Bool {
  drafts.size == levels.size and every id, level in levels {
    if drafts[id] is some(draft) { is_draft_of(draft, level, text) }
  }
}

// Each list whose separator holds it open is split and keeps it, unless its pair never writes one.
pub spec fn are_held_open(drafts: [Draft], levels: [Level]) -> Bool {
  drafts.size == levels.size and every id, level in levels {
    if must_stay_open(level) {
      drafts[id].shape is :split and identical(drafts[id].pieces, level.pieces)
    }
  }
}

spec fn must_stay_open(level: Level) -> Bool {
  has_holding_separator(level.pieces, level.pair) and level.pair.trailing is not :never_written
}

// Returns each level's draft, in the shape that was chosen for it.
pub fn fitted_drafts(
  source: Source,
  levels: [Level],
  page: Page,
  trailing_holds_open: Bool,
) -> List<Draft> {
  claim result.size == levels.size
  claim every id, level in levels { is_draft_of(result[id], level, source.text) }
  claim if trailing_holds_open { are_held_open(result, levels) }

  if not trailing_holds_open {
    return drafts_holding(source, levels, page, List.filled(levels.size, false))
  }

  // A split can add or remove a separator, and a second fit would then hold other lists open. So
  // this chooses again as that fit would. Only the first pass can lose a holding separator, and the
  // third splits no list that the second didn't, so it gains none.
  var held = levels.map(level => is_held_open(level.pieces, level.pair))
  for _ in 0..3 {
    invariant held.size == levels.size and every id, level in levels {
      if must_stay_open(level) { held[id] }
    }

    drafts = drafts_holding(source, levels, page, held)
    now_held = List.filled_by(levels.size, id => is_held_open(drafts[id].pieces, levels[id].pair))
    if now_held == held { return drafts }
    held = now_held
  }

  panic("the third pass leaves the same lists held open")
}

// Chooses the shapes once. `held` says which levels start out split.
fn drafts_holding(source: Source, levels: [Level], page: Page, held: [Bool]) -> List<Draft> {
  claim result.size == levels.size
  claim every id, level in levels { is_draft_of(result[id], level, source.text) }
  claim every id in 0..min(held.size, levels.size) {
    if held[id] { result[id].shape is :split }
  }

  var fitter = Fitter(source, levels, page, held), drafts = List<Draft>()
  fitter.add_text(page.before)
  fitter.add_list(0)
  fitter.add_text(page.after)
  fitter.end_line()
  for id, level in levels {
    invariant drafts.size == id
      and every done in 0..id { is_draft_of(drafts[done], levels[done], source.text) }

    draft = fitter.drafts[id].take() else panic("a list that can't be joined is in a split one")
    if draft.shape is :split { fitter.fit_lines(draft, level.inner) }
    drafts.push(draft)
  }

  drafts
}

// Joins every level that can be. A level comes before those inside it, so this sees them first.
fn Fitter.new(source: Source, levels: [Level], page: Page, held: [Bool]) -> Fitter {
  var extents = List<Extent?>.filled(levels.size, none)
  var drafts = List<Draft?>.filled(levels.size, none)
  for id, level in reverse levels {
    if held[id] or needs_lines(level) or level.inner.any(inner => extents[inner] is none) {
      continue
    }

    draft = joined_draft(source, level)
    columns = width_of(draft, draft.pieces.size, page.tab_width)
    var extent = Extent { columns, rank: columns + spaces_saved(source.syntax, draft) }
    for inner in level.inner {
      // The draft has the inner list's brackets too.
      pair = levels[inner].pair
      brackets = columns_of(pair.open, page.tab_width) + columns_of(pair.close, page.tab_width)
      inner_extent = extents[inner] else panic("it's joined")
      extent.columns += inner_extent.columns - brackets
      extent.rank += inner_extent.rank - brackets
    }

    extents[id] = extent
    drafts[id] = draft
  }

  ruler = Ruler { tab_width: page.tab_width }
  Fitter {
    source,
    levels,
    held,
    width: page.width,
    extents,
    drafts,
    ruler,
    margin: source.style.margin,
  }
}

// A join spaces out x[y[1] ] where ]] is a marker, unless the two already touch. They won't after a
// split, so a list has to rank as if they didn't, or a second fit could choose another.
fn spaces_saved(syntax: Syntax, draft: Draft) -> Int {
  var count = 0
  for at in 1..draft.pieces.size {
    (left, right) = (draft.pieces[at - 1], draft.pieces[at])
    is_at_bracket = left.role is :opener or right.role is :closer
    if is_at_bracket and draft.spaces[at].is_empty() and left.would_fuse_with(right, syntax) {
      count += 1
    }
  }

  count
}

// Measures a draft's first few pieces, which have to be on one line.
fn width_of(draft: Draft, count: Size, tab_width: Size) -> Columns {
  var columns: Columns = 0
  for at in 0..count {
    columns += columns_of(draft.spaces[at], tab_width)
      + columns_of(draft.pieces[at].text, tab_width)
  }

  columns
}

// Fits the lines between a split list's brackets. `inner` is the levels that are directly in it.
fn Fitter.fit_lines(edit self, draft: Draft, inner: [Size]) {
  var inner_count = 0
  for at in 1..draft.pieces.size {
    piece = draft.pieces[at]
    space = draft.spaces[at]
    @add_text(space)
    if will_begin_code_line(draft.pieces, at, space) { @margin = indentation_after(space) }
    match piece.kind {
      :opener => {
        @add_list(inner[inner_count])
        inner_count += 1
      }
      :closer | :line_comment => {}
      _ => @add_text(piece.text)
    }
  }

  @end_line()
}

fn Fitter.add_text(edit self, bytes: [u8]) {
  var is_first = true
  for line in bytes.split('\n') {
    if not is_first { @end_line() }
    @ruler.add(line)
    is_first = false
  }
}

fn Fitter.add_list(edit self, id: Size) {
  if @extents[id] is some(Extent { columns, rank }) {
    start = @ruler.column
    @ruler.advance(columns)
    has_item = @levels[id].pieces.any(piece => piece.role is :item)
    if has_item {
      @candidates.push(Candidate { id, start, end: @ruler.column, rank })
    }
  } else {
    ends = @split(id)
    @ruler.advance(ends.head)
    @end_line()
    @ruler.advance(ends.tail)
  }
}

// Splits the line's lists, widest first, until what's left of it fits. At its turn, a list is on
// the line that runs between the nearest two that went before it, unless one of those stayed
// joined, and then its line already fits.
fn Fitter.end_line(edit self) {
  lists = replace(edit @candidates, [])
  line_end = replace(edit @ruler, Ruler { tab_width: @ruler.tab_width }).width
  width = @width else return
  if line_end <= width { return }

  var ends = List<Ends?>.filled(lists.size, none)
  for turn in turns_by_width(lists.map(list => list.rank)) {
    var columns = line_end
    if turn.next is some(next) {
      columns = lists[next].start + (ends[next] else continue).head
    }

    if turn.previous is some(previous) {
      columns += (ends[previous] else continue).tail - lists[previous].end
    }

    if columns > width { ends[turn.at] = @split(lists[turn.at].id) }
  }
}

// A list on a line, and the nearest on each side of it that have an earlier turn.
data Turn { at: Size, previous: Size?, next: Size? = none }

// Returns the lists' turns in order. The widest goes first, or the first of those that tie.
fn turns_by_width(widths: [Columns]) -> List<Turn> {
  // `waiting` is the lists that no wider one has followed yet.
  var turns = List<Turn>(), waiting = List<Size>()
  for at, width in widths {
    while waiting.last() is some(last) and widths[last] < width {
      turns[last].next = at
      _ = waiting.pop()
    }

    turns.push(Turn { at, previous: waiting.last() })
    waiting.push(at)
  }

  turns.sort_by(turn => -widths[turn.at])
  turns
}

fn Fitter.split(edit self, id: Size) -> Ends {
  draft = split_draft(@source, @levels[id], @margin)
  tab_width = @ruler.tab_width

  // Only comments share the opening bracket's line.
  var head_size = 1
  while not draft.spaces[head_size].has('\n') and draft.pieces[head_size].kind is :block_comment {
    head_size += 1
  }

  head = width_of(draft, head_size, tab_width)
  tail = columns_of(@margin, tab_width) + columns_of(@levels[id].pair.close, tab_width)
  @drafts[id] = draft
  Ends { head, tail }
}
