// Chooses the shape of each list in a fit.

import ./draft { Draft, Source, joined_draft, needs_lines, split_draft }
import ./nesting { Level }

// Returns each level's draft, in the shape that was chosen for it.
pub fn fitted_drafts(source: Source, levels: [Level]) -> List<Draft> {
  // A level comes before those inside it, so this sees them first.
  var must_split = List.filled(levels.size, false)
  for id, level in reverse levels {
    must_split[id] = needs_lines(level) or level.inner.any(inner => must_split[inner])
  }

  var splits = List<Draft?>.filled(levels.size, none)
  if must_split[0] {
    splits[0] = split_draft(source, levels[0], source.style.margin)
  }

  var drafts = List<Draft>()
  for id, level in levels {
    draft = splits[id].take() else {
      drafts.push(joined_draft(source, level))
      continue
    }

    var margin = source.style.margin, inner_count = 0
    for at in 1..draft.pieces.size {
      if draft.indentation_before(at) is some(indentation) { margin = indentation }
      if draft.pieces[at].kind is not :opener { continue }
      inner = level.inner[inner_count]
      inner_count += 1
      if must_split[inner] { splits[inner] = split_draft(source, levels[inner], margin) }
    }

    drafts.push(draft)
  }

  drafts
}
