// Turns what happens in a text field into edits of a draft.
import ./cells { Cell, cells_of, text_of }
import ./context { char_at, is_space }
import ./draft { Draft, Span }
import ./leans { family_of }
import ./marks { Mark }
import ./signs { Sign }

// `text` takes the place of a span of what's shown.
pub data Change { span: Span, text: Text }

// A draft, and where the caret is in what it shows.
pub data Edited { draft: Draft, caret: Int }

// A field only reports its new text. Where several changes could explain that, the caret and what
// was selected beforehand say which it was. Positions count characters.
pub fn change_between(before: Str, selected: Span, after: Str, caret: Int) -> Change {
  rest = after[after.first_chars(caret).size..]
  tail = before.common_suffix(rest).size
  (removed, added) = (before[..before.size - tail], after[..after.size - tail])
  end = removed.char_count()
  shared = removed.common_prefix(added).char_count()
  was_selected = selected.start < selected.end and selected.end == end
  start = if was_selected { min(shared, selected.start) } else { shared }
  Change { span: Span { start, end }, text: added[added.first_chars(start).size..] }
}

// One proper mark alone was typed on purpose, so it counts as set by hand.
pub fn type_in(draft: Draft, change: Change) -> Edited {
  var added = cells_of(change.text)
  if added.size == 1 {
    added[0].is_answer = answers(draft, change.span.start, added[0].char)
  }

  freely = put(draft, change.span, added)
  sign = typed_sign(change.text) else return freely
  closes = freely.draft.marks().any(mark => {
    mark.role is :closing(_) and freely.draft.shown_at(mark.end) == freely.caret
  })

  added[0].hand = if sign == :apostrophe and closes { :close_single } else { sign }
  put(draft, change.span, added)
}

// A quotation that was typed with " may be shown with ‘, and then a ' should close it too.
fn answers(draft: Draft, caret: Int, char: Char) -> Bool {
  family = family_of(char) else return false
  around = draft.cleanup.reading.quotations.last_where(quotation => {
    draft.shown_at(quotation.start) < caret <= draft.shown_at(quotation.end)
  }) else return false

  shown = char_at(draft.shown(), draft.shown_at(around.start))
  family == family_of(shown) and family != family_of(draft.source[around.start].char)
}

fn typed_sign(text: Str) -> Sign? {
  match text {
    "«" => :open_angle
    "»" => :close_angle
    "’" => :apostrophe
    _ if text.size > 1 and text.char_count() == 1 => Sign.all.first_where(sign => sign.text == text)
    else => none
  }
}

// The clipboard only holds text. This keeps what lay behind that, so that a passage can be moved
// without losing its hand-set marks, or having its apostrophes read again.
pub data Clip { text: Text, source: List<Cell> }

pub fn clip_of(draft: Draft, shown: Span) -> Clip {
  span = draft.source_span(shown)
  Clip {
    text: text_of(draft.shown()[shown.start..shown.end]),
    source: draft.source[span.start..span.end],
  }
}

// Some browsers turn unbreakable spaces into ordinary ones on the way.
pub fn Clip.is_pasted_as(self, text: Str) -> Bool {
  @text.replace("\u{a0}", " ") == text.replace("\u{a0}", " ")
}

// Puts cells in place of a span of what's shown.
pub fn put(draft: Draft, shown: Span, cells: [Cell]) -> Edited {
  span = draft.source_span(shown)
  caret = span.start + cells.size
  source = without_pending(draft.source[..span.start] + cells + draft.source[span.end..])
  edited = with_pending(Draft(source, draft.style), caret)
  Edited { caret: edited.shown_at(caret), draft: edited }
}

// Someone who adds a word before a closing quote types a space first, and the quote would swallow
// that. So a space beside the caret is held for as long as the caret stays there.
fn with_pending(take draft: Draft, caret: Int) -> Draft {
  for mark in draft.marks() {
    if space_to_hold(draft.source, mark, caret) is some(at) {
      return draft.spliced(Span { start: at, end: at + 1 }, cells_of(" ", hand: :pending_space))
    }
  }

  draft
}

// The space that the mark has taken in, on the side of the caret that's away from the mark.
fn space_to_hold(source: [Cell], mark: Mark, caret: Int) -> Int? {
  if not (mark.start <= caret <= mark.end) or mark.role is :tie(_) | :by_hand(_) { return none }
  if mark.start < caret and are_spaces(source[mark.start..caret]) { return caret - 1 }
  if mark.start < caret < mark.end and are_spaces(source[caret..mark.end]) { caret } else { none }
}

fn are_spaces(cells: [Cell]) -> Bool { cells.all(cell => is_space(cell.char)) }

pub fn is_pending(cell: Cell) -> Bool { cell.hand == :pending_space }

pub fn without_pending(take cells: List<Cell>) -> List<Cell> {
  for edit cell in cells {
    if is_pending(cell) { cell.hand = none }
  }

  cells
}
