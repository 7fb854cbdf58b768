// Keeps track of where she has typed a speech among other text, so that going on with it can be
// told from correcting the copy round it. The notes are on the cells beside it, where Backspace
// doesn't reach them. The two ends of the text need none.
import ./cells { Cell }
import ./context { is_in_word, is_space, run_start }
import ./keeping { at_rest }
import ./leans { family_of }
import ./nesting { Quotation }
import ./spans { Span }

// `added` has just taken the place of what was `removed` from `before`, which had these quotations.
// Any edit of a quote may begin a speech, unless it goes on with one.
pub fn with_edges(
  take cells: List<Cell>,
  added: Span,
  before: [Cell],
  removed: Span,
  quotations: [Quotation],
) -> List<Cell> {
  claim result.map(at_rest) == (old cells).map(at_rest)

  // Copy may come with a speech that stops short at the end of a line.
  takes_up = removed.start == removed.end
    and before.get(removed.end)?.char == '\n'
    and quotations.any(
      one => not one.is_closed and one.end == run_start(before, removed.end, is_space)
    )
  begins = not (takes_up or is_at_end(before, removed.end))
    and (has_quote(before, removed) or has_quote(cells, added))
  var precedes = begins, follows = begins or takes_up
  for at in removed.start..removed.end {
    if before[at].precedes_speech { precedes = true }
    if before[at].follows_speech { follows = true }
  }

  if precedes and added.start > 0 { cells[added.start - 1].precedes_speech = true }
  if follows and added.end < cells.size { cells[added.end].follows_speech = true }
  cells
}

// She broke off just before `added`.
pub fn interrupted(take cells: List<Cell>, added: Span) -> List<Cell> {
  claim result.map(at_rest) == (old cells).map(at_rest)

  keys = keys_until(cells, added.end) else return cells
  for at in keys.start..added.start {
    if family_of(cells[at].char) is not none { cells[at].is_interrupted = true }
  }

  cells
}

// All that she has typed or pasted here, from start to end. It's none unless that ends here.
pub fn keys_until(cells: [Cell], end: Int) -> Span? {
  if not is_at_end(cells, end) { return none }
  var start = end
  while start > 0 and not cells[start - 1].precedes_speech {
    start -= 1
    if cells[start].follows_speech { break }
  }

  Span { start, end }
}

fn is_at_end(cells: [Cell], at: Int) -> Bool { at == cells.size or cells[at].follows_speech }

// The apostrophe of "it's" counts as a letter.
fn has_quote(cells: [Cell], span: Span) -> Bool {
  for at in span.start..span.end {
    if family_of(cells[at].char) is not none and not is_in_word(cells, at) { return true }
  }

  false
}
