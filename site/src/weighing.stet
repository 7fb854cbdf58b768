// The editor can only go by the quotes that she sees. But her habit may be the keys that the copy
// came in, and those can say more: the British ‘the boys’ club’ was plain as "the boys' club". So
// the quotations round an edit are read both as they were shown and as they were typed, and the
// way that upsets less is kept.
import ./cells { Cell }
import ./context { is_figure, neighbor }
import ./draft { Draft }
import ./keeping { at_rest }
import ./leans { family_of, may_begin_clipped_word }
import ./marks { Mark }
import ./passages { paragraphs_and_next, paragraphs_round }
import ./reading { reading_of }
import ./sights { changed_in, is_upset, marks_in, may_be_quote }
import ./signs { Sign }
import ./spans { Span, grown }
import ./styles { Style }
import ./ways { Way }

// `draft` has just had this span of its source put in.
pub fn weighed(take draft: Draft, added: Span) -> Draft {
  claim result.source.map(at_rest) == (old draft).source.map(at_rest)

  if not draft.source.any(cell => cell.sight is not none or cell.replaced is not none) {
    return draft
  }

  near = span_to_weigh(draft, added) else return draft
  around = paragraphs_round(draft.source, near)
  Span { start, end } = paragraphs_and_next(draft.source, near)
  cells = draft.source[start..end]
  best = best_way(
    cells,
    near.counted_from(start),
    around.counted_from(start),
    added.start - start,
    draft.style,
  )
  if best == cells { draft } else { retaken(draft, start, best) }
}

// From `start` on, the copy takes the notes of these cells.
pub fn retaken(draft: Draft, start: Int, noted: [Cell]) -> Draft {
  claim result.source.map(at_rest) == draft.source.map(at_rest)

  var source = draft.source
  for at, cell in noted {
    source[start + at] = Cell {
      ..cell,
      char: source[start + at].char,
      hand: source[start + at].hand,
    }
  }

  draft.with_source(source)
}

// The edit, the marks round it that have changed, and each quotation that they're part of. It's
// none if its paragraphs' quotes are all just as she saw them, as they are after most edits.
fn span_to_weigh(draft: Draft, added: Span) -> Span? {
  var quotations = draft.cleanup.reading.quotations
  paragraphs = paragraphs_round(draft.source, grown(added, quotations))
  is_sound = not is_upset(draft, paragraphs) and changed_in(draft, paragraphs).is_empty()
  if is_sound and not marks_in(draft, paragraphs).any(mark => is_new(draft, mark)) { return none }

  // By what was shown, a loose end may have a partner in any other paragraph.
  if not is_sound or quotations.any(one => not one.is_closed) {
    whole = Span { start: 0, end: draft.source.size }
    quotations.extend(reading_of(as_shown(draft.source, whole)).quotations)
    quotations.sort_by(one => one.start)
  }

  var near = grown(added, quotations)
  for at in changed_in(draft, paragraphs_round(draft.source, near)) {
    near = Span { start: min(near.start, at), end: max(near.end, at + 1) }
  }

  grown(near, quotations)
}

// Whether she has typed this quote, or it has become a guess.
fn is_new(draft: Draft, mark: Mark) -> Bool {
  sight = draft.source[mark.start].sight else return may_be_quote(mark.role)
  mark.is_guess and not sight.is_guess
}

// Only the quotes that are `near` are taken another way, unless they need those `around` them to
// be. In a tie she means what she saw. But if the copy gives the same quotations, it's left as it
// was typed, since that may say more.
fn best_way(cells: [Cell], near: Span, around: Span, edited_at: Int, style: Style) -> List<Cell> {
  (shown, all_shown) = (Way(as_shown(cells, near)), Way(as_shown(cells, around)))
  (current, typed) = (Way(cells), Way(as_typed(cells, near)))
  ways = [shown, all_shown, current, typed]
  cheapest = if ways.all(way => way.is_read_like(current)) {
    current
  } else {
    ways.min_by(way => (way.cost(edited_at, style), way.changed_count()))
      else panic("there are four")
  }

  alike = [typed, current, shown, all_shown].filter(way => way.is_read_like(cheapest))
  best = alike.min_by(way => way.new_guess_count()) else panic("a way is like itself")

  // An apostrophe that she has cut a quotation back to is hers now, as if she had typed it.
  var chosen = best.cells
  for mark in best.promoted() {
    if mark.end == edited_at { chosen[mark.start].sight = none }
  }

  // By what she saw, her key may have taken over from a closing quote, at little cost or none.
  keys = shown.typed_closers()
  is_close_call = not keys.is_empty()
    and shown.changed_count() > 0
    and shown.cost(edited_at, style) <= best.cost(edited_at, style) + 1
  if is_close_call {
    for at in keys { chosen[at].is_doubted = true }
  }

  chosen
}

fn as_shown(cells: [Cell], span: Span) -> List<Cell> {
  var taken: List<Cell> = cells
  for at in span.start..span.end { taken[at].taken_as = shown_sign(cells, at) }
  taken
}

// A quote that's set by hand is paired by its own shape, and not by what it replaced. A prime or an
// apostrophe is read afresh once it has lost the figure or the clipped word that made it one.
fn shown_sign(cells: [Cell], at: Int) -> Sign? {
  cell = cells[at]
  if cell.replaced is not none and family_of(cell.char) is not none { return cell.hand }
  sight = cell.sight else return cell.taken_as
  match sight.role {
    :feet | :inches if not is_figure(neighbor(cells, at, -1)) => none
    :apostrophe(:leading) if not may_begin_clipped_word(cells, at) => none
    else => sight.sign
  }
}

fn as_typed(take cells: List<Cell>, span: Span) -> List<Cell> {
  for edit cell in cells[span.start..span.end] { cell.taken_as = none }
  cells
}
