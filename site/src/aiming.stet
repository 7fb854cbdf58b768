// A field reports a change to what's shown. This finds what the change is really aimed at.
import ./cells { Cell, cells_of }
import ./changes { Change }
import ./context { is_space, run_end }
import ./draft { Draft }
import ./edits { Edited, edited_at }
import ./leans { family_in, is_free_single }
import ./moves { caret_after }
import ./spans { Span }
import ./typing { joins_hyphens }

// Has `make` make the change that was reported, at the place that she means.
//
// A caret between a stop and a quote that change places is shown after both, but the next key has
// to go between them, or it wouldn't leave what a paste would. So `make` is then given the draft
// with nothing moved, and what's selected and changed in that.
//
// It's the same between two single marks, which are shown as one once the a of 'a' is deleted. Then
// `make` is given the draft with a letter there, for the change to replace.
pub fn aimed(
  draft: Draft,
  selection: Span,
  source_caret: Int?,
  reported: Change,
  make: fn(Draft, Span, Change) -> Edited,
) -> Edited {
  change = Change { ..reported, span: with_whole_marks(draft, selection, reported) }
  selected = if selection == reported.span { change.span } else { selection }
  if source_caret is some(at) and is_between_singles(draft, at, change.span) {
    parted = draft.spliced(Span { start: at, end: at }, cells_of("x"))
    letter = parted.shown_between(at, at + 1)
    after = Span { start: letter.end, end: letter.end }
    return make(parted, after, Change { ..change, span: letter })
  }

  span = unmoved_span(draft, source_caret, change.span) else return make(draft, selected, change)
  caret = Span { start: span.end, end: span.end }
  made = make(draft.moving_stops(false), caret, Change { ..change, span })
  edited_at(
    made.draft.moving_stops(true),
    made.source_caret else panic("an edit says where it ended"),
  )
}

// The span that a change really takes. A sign that's set by hand goes with its spaces, as the
// page's own do, and the Delete key takes a ? along with the gap before it.
fn with_whole_marks(draft: Draft, selected: Span, change: Change) -> Span {
  var span = change.span
  if span.start == span.end or joins_hyphens(draft, selected, change) { return span }
  is_key = change.text.is_empty() and selected.start == selected.end
  for mark in draft.marks() {
    if not mark.role.is_gap() and mark.role is not :by_hand(_) { continue }
    whole = draft.shown_span(mark)
    (start, end) = (max(whole.start, span.start), min(whole.end, span.end))
    if start >= end { continue }
    if mark.role.is_gap() {
      if is_key and span == whole and selected.end == span.start { span.end += 1 }
    } else if mark.role != :by_hand(:three_dots)
        and (is_key or run_end(draft.shown(), start, is_space) < end) {
      span = Span { start: min(whole.start, span.start), end: max(whole.end, span.end) }
    }
  }

  span
}

// Whether this place in the source is between two single marks, and is shown as this caret.
fn is_between_singles(draft: Draft, at: Int, shown: Span) -> Bool {
  caret = draft.shown_at(at)
  shown == Span { start: caret, end: caret }
    and is_read_as_single(draft.source, at - 1)
    and is_read_as_single(draft.source, at)
}

fn is_read_as_single(source: [Cell], at: Int) -> Bool {
  is_free_single(source, at)
    or (source.get(at)?.taken_as is some(sign) and family_in(sign.text) == :single)
}

// It's none unless this span ends at such a caret, and holds just what's before that in the copy.
fn unmoved_span(draft: Draft, source_caret: Int?, shown: Span) -> Span? {
  end = draft.unmoved_at(try source_caret)
  caret = caret_after(draft.moves(), end)
  start = end - (shown.end - shown.start)
  if caret == end or caret != shown.end or start < 0 { return none }
  if draft.unmoved()[start..end] == draft.shown()[shown.start..shown.end] {
    Span { start, end }
  } else {
    none
  }
}
