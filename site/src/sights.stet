// Notes what each quote is shown as, so that an edit can be read against what the editor saw.
import ./cells { Cell, Sight }
import ./draft { Draft }
import ./keeping { at_rest }
import ./marks { Mark, Role, mark_over }
import ./nesting { Quotation }
import ./passages { passages_in }
import ./signs { is_settable }
import ./spans { Span, between }

// The copy with its quotes noted. A correction may take several edits, and what's shown between
// them is no guide, so a passage keeps its notes until it's sound again.
pub fn with_sights(draft: Draft) -> List<Cell> {
  claim result.map(at_rest) == draft.source.map(at_rest)

  var source = draft.source
  for passage in passages_in(draft.source, draft.cleanup.reading.quotations) {
    styles = draft.source[passage.start..passage.end].filter_map(cell => cell.sight?.style)
    is_first = styles.is_empty() or styles.any(style => style != draft.style)
    if not is_first and is_upset(draft, passage) { continue }
    for at in passage.start..passage.end { source[at].sight = sight_at(draft, at, is_first) }
  }

  source
}

fn quotations_in(draft: Draft, span: Span) -> [Quotation] {
  between(draft.cleanup.reading.quotations, span.start, span.end, one => one.start)
}

pub fn marks_in(draft: Draft, span: Span) -> [Mark] {
  between(draft.cleanup.reading.marks, span.start, span.end, mark => mark.start)
}

// An apostrophe or a prime that she has typed since may yet turn out to be a closing quote. The
// marks of an unset passage are shown as they were typed.
fn sight_at(draft: Draft, at: Int, is_first: Bool) -> Sight? {
  cell = draft.source[at]
  if not is_settable(cell.char) { return none }
  mark = try mark_over(draft.cleanup.reading.marks, at)
  is_known = mark.role.is_quote() or is_first or cell.sight is not none
  if not is_known or not may_be_quote(mark.role) or not draft.cleanup.sets(mark) { return none }
  sign = if at == mark.start { draft.style.sign_for(mark.role) } else { :no_space }
  is_paired = mark.role is :opening(_) | :resuming(_) | :closing(_)
    and quotations_in(draft, Span { start: mark.start, end: mark.end }).all(one => one.is_closed)
  Sight { style: draft.style, sign, role: mark.role, is_guess: mark.is_guess, is_paired }
}

// Whether it has a fault, or a mark that has become another kind of mark.
pub fn is_upset(draft: Draft, passage: Span) -> Bool {
  marks = draft.cleanup.reading.marks
  marks_in(draft, passage).any(mark => mark.role is :stray(_))
    or quotations_in(draft, passage).any(one => not one.is_closed)
    or changed_in(draft, passage)
      .any(at => not is_alike(mark_over(marks, at)?.role, draft.source[at].sight?.role))
}

// The places in it that no longer mean just what they did when they were noted.
pub fn changed_in(draft: Draft, passage: Span) -> List<Int> {
  var changed = List<Int>()
  for at in passage.start..passage.end {
    sight = draft.source[at].sight else continue
    if mark_over(draft.cleanup.reading.marks, at)?.role != sight.role { changed.push(at) }
  }

  changed
}

// A quotation may have come to be inside another, or outside it.
table is_alike(now: Role?, before: Role?) -> Bool {
  some(:opening(_))  | some(:opening(_))  => true
  some(:resuming(_)) | some(:resuming(_)) => true
  some(:closing(_))  | some(:closing(_))  => true
  _                  | _                  => false
}

// The apostrophe of "it's" can't be.
pub fn may_be_quote(role: Role) -> Bool {
  role.is_quote() or role is :apostrophe(:leading | :trailing) | :feet | :inches
}
