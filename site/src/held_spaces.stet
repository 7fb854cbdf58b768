// Someone who adds a word before a closing quote types a space first, and the quote would swallow
// that. So a space beside the caret is held for as long as the caret stays there. Its cell
// is then pending, and the cleanup leaves it as it would one that's set by hand.
import ./cells { Cell, is_pending, is_protected }
import ./context { is_space }
import ./draft { Draft }
import ./keeping { at_rest, lasting, lasting_joins }
import ./marks { Mark }
import ./spans { Span }

pub fn with_pending(take draft: Draft, caret: Int) -> Draft {
  claim lasting(result.source) == lasting((old draft).source)

  for mark in draft.marks() {
    if space_to_hold(draft.source, mark, caret) is some(at) {
      held = [Cell { ..draft.source[at], char: ' ', hand: :pending_space }]
      proof lasting_joins(draft.source[..at], held, draft.source[at + 1..])
      proof lasting_joins(draft.source[..at], [draft.source[at]], draft.source[at + 1..])
      prove draft.source == draft.source[..at] + [draft.source[at]] + draft.source[at + 1..]
      return draft.spliced(Span { start: at, end: at + 1 }, held)
    }
  }

  draft
}

// The space that the mark has taken in, on the side of the caret that's away from the mark.
fn space_to_hold(source: [Cell], mark: Mark, caret: Int) -> Int? {
  claim if result is some(at) { 0 <= at < source.size and not is_protected(source[at]) }

  if not (mark.start <= caret <= mark.end) or mark.role is :tie(_) | :by_hand(_) { return none }
  if mark.start < caret and are_spaces(source[mark.start..caret]) { return caret - 1 }
  if mark.start < caret < mark.end and are_spaces(source[caret..mark.end]) { caret } else { none }
}

fn are_spaces(cells: [Cell]) -> Bool {
  cells.all(cell => is_space(cell.char) and cell.hand is none)
}

pub fn without_pending(take cells: List<Cell>) -> List<Cell> {
  claim result.map(at_rest) == (old cells).map(at_rest)

  for edit cell in cells {
    if is_pending(cell) { cell.hand = none }
  }

  cells
}
