// What an edit has to keep, and the lemmas that are used to prove that it does.
import ./cells { Cell, cuts_alike, finished, is_protected, straightened }
import ./draft { Draft }
import ./spans { Span }

// The wording and the hand-set marks, in order. A space that's held for the caret isn't one.
pub spec fn lasting(cells: [Cell]) -> [Cell] { cells.map(at_rest).filter(is_protected) }

pub fn at_rest(cell: Cell) -> Cell {
  Cell { char: cell.char, hand: if cell.hand == :pending_space { none } else { cell.hand } }
}

// Whether these cells have taken the place of a span of what was shown, and all else has lasted.
pub spec fn is_replaced(before: Draft, span: Span, cells: [Cell], after: Draft) -> Bool {
  shown = before.shown()
  0 <= span.start <= span.end <= shown.size
    and lasting(after.shown())
      == lasting(shown[..span.start]) + lasting(cells) + lasting(shown[span.end..])
}

proof fn only_protected_cells_last(cells: [Cell]) {
  claim lasting(cells) == lasting(cells.map(finished).filter(is_protected))

  if not cells.is_empty() { only_protected_cells_last(cells[..cells.size - 1]) }
}

pub proof fn the_cleanup_keeps_what_lasts(draft: Draft) {
  claim lasting(draft.shown()) == lasting(draft.source)

  // The two have the same protected cells, and what lasts depends on no others.
  only_protected_cells_last(draft.source)
  only_protected_cells_last(draft.shown())
}

pub proof fn straightening_keeps_what_lasts(cells: [Cell]) {
  require every cell in cells { cell.hand is none }
  claim lasting(cells.map(straightened)) == lasting(cells)

  if not cells.is_empty() { straightening_keeps_what_lasts(cells[..cells.size - 1]) }
}

pub proof fn level_cuts_agree(draft: Draft, source_at: Int, shown_at: Int) {
  require draft.is_level(source_at, shown_at)
  claim lasting(draft.source[..source_at]) == lasting(draft.unmoved()[..shown_at])
  claim lasting(draft.source[source_at..]) == lasting(draft.unmoved()[shown_at..])

  cuts_alike(draft.source, source_at, draft.unmoved(), shown_at)

  // That matches the protected cells on each side, so this is needed for all four parts.
  only_protected_cells_last(draft.source[..source_at])
  only_protected_cells_last(draft.source[source_at..])
  only_protected_cells_last(draft.unmoved()[..shown_at])
  only_protected_cells_last(draft.unmoved()[shown_at..])
}

pub proof fn level_spans_agree(draft: Draft, source: Span, shown: Span) {
  require draft.is_level(source.start, shown.start) and draft.is_level(source.end, shown.end)
  require shown.start <= shown.end
  claim if source.start <= source.end {
    lasting(draft.source[source.start..source.end])
      == lasting(draft.unmoved()[shown.start..shown.end])
  }

  level_cuts_agree(draft, source.start, shown.start)
  level_cuts_agree(draft, source.end, shown.end)
  lasting_splits(draft.unmoved(), shown.start, shown.end)
  if source.start <= source.end { lasting_splits(draft.source, source.start, source.end) }
}

proof fn lasting_splits(cells: [Cell], start: Int, end: Int) {
  require 0 <= start <= end <= cells.size
  claim lasting(cells[..end]) == lasting(cells[..start]) + lasting(cells[start..end])
}

pub proof fn lasting_joins(head: [Cell], middle: [Cell], tail: [Cell]) {
  claim lasting(head + middle + tail) == lasting(head) + lasting(middle) + lasting(tail)
}
