// Turns what happens in a text field into edits of a draft.
import ./cells { Cell, cells_of, is_protected, straightened, text_of }
import ./context { char_at, is_space }
import ./draft { Draft, Span }
import ./edges { interrupted, with_edges }
import ./keeping {
  at_rest, is_replaced, lasting, lasting_joins, straightening_keeps_what_lasts,
  the_cleanup_keeps_what_lasts,
}
import ./leans { Family, family_in, family_of, is_free_single }
import ./marks { Mark }
import ./moves { caret_after, place_before }
import ./sights { with_sights }
import ./signs { Sign }
import ./speeches { as_meant }
import ./tracing { Cut, Traced, cut_as_shown, traced }
import ./weighing { weighed }

// `text` takes the place of a span of what's shown. It `goes_on` from the last key, unless the
// caret has been moved or something else has been done since.
pub data Change { span: Span, text: Text, goes_on: Bool = false }

// A draft, and where the caret is in what it shows. Until the caret is moved, it's also known where
// the edit ended in the source.
pub data Edited { draft: Draft, caret: Int, source_caret: Int? = none }

fn edited_at(take draft: Draft, source_caret: Int) -> Edited {
  Edited { caret: draft.shown_at(source_caret), draft, source_caret }
}

// A caret between a stop and a quote that change places is shown after both, but the typing has to
// go on between them, or it wouldn't leave what a paste would. So `make` is then given the draft
// with nothing moved, and what's selected and changed in that.
//
// It's the same between two single marks, which are shown as one once the a of 'a' is deleted. Then
// `make` is given the draft with a letter there, for the change to replace.
pub fn going_on(
  draft: Draft,
  selection: Span,
  source_caret: Int?,
  reported: Change,
  make: fn(Draft, Span, Change) -> Edited,
) -> Edited {
  change = Change { ..reported, span: with_whole_marks(draft, selection, reported) }
  selected = if selection == reported.span { change.span } else { selection }
  if source_caret is some(at) and is_between_singles(draft, at, change.span) {
    parted = draft.spliced(Span { start: at, end: at }, cells_of("x"))
    letter = parted.shown_between(at, at + 1)
    after = Span { start: letter.end, end: letter.end }
    return make(parted, after, Change { ..change, span: letter })
  }

  span = unmoved_span(draft, source_caret, change.span) else return make(draft, selected, change)
  caret = Span { start: span.end, end: span.end }
  made = make(draft.moving_stops(false), caret, Change { ..change, span })
  edited_at(
    made.draft.moving_stops(true),
    made.source_caret else panic("an edit says where it ended"),
  )
}

// The span that a change really takes. A sign that's set by hand goes with its spaces, as the
// page's own do, and the Delete key takes a ? along with the gap before it.
fn with_whole_marks(draft: Draft, selected: Span, change: Change) -> Span {
  var span = change.span
  if span.start == span.end or joins_hyphens(draft, selected, change) { return span }
  is_key = change.text.is_empty() and selected.start == selected.end
  for mark in draft.marks() {
    if not mark.role.is_gap() and mark.role is not :by_hand(_) { continue }
    whole = draft.shown_span(mark)
    (start, end) = (max(whole.start, span.start), min(whole.end, span.end))
    if start >= end { continue }
    if mark.role.is_gap() {
      if is_key and span == whole and selected.end == span.start { span.end += 1 }
    } else if mark.role != :by_hand(:three_dots)
        and (is_key or context.run_end(draft.shown(), start, is_space) < end) {
      span = Span { start: min(whole.start, span.start), end: max(whole.end, span.end) }
    }
  }

  span
}

// Whether this place in the source is between two single marks, and is shown as this caret.
fn is_between_singles(draft: Draft, at: Int, shown: Span) -> Bool {
  caret = draft.shown_at(at)
  shown == Span { start: caret, end: caret }
    and is_read_as_single(draft.source, at - 1)
    and is_read_as_single(draft.source, at)
}

fn is_read_as_single(source: [Cell], at: Int) -> Bool {
  is_free_single(source, at)
    or (source.get(at)?.taken_as is some(sign) and family_in(sign.text) == :single)
}

// It's none unless this span ends at such a caret, and holds just what's before that in the copy.
fn unmoved_span(draft: Draft, source_caret: Int?, shown: Span) -> Span? {
  end = draft.unmoved_at(try source_caret)
  caret = caret_after(draft.moves(), end)
  start = end - (shown.end - shown.start)
  if caret == end or caret != shown.end or start < 0 { return none }
  if draft.unmoved()[start..end] == draft.shown()[shown.start..shown.end] {
    Span { start, end }
  } else {
    none
  }
}

// A field only reports its new text. Where several changes could explain that, the caret and what
// was selected beforehand say which it was. Positions count characters.
pub fn change_between(before: Str, selected: Span, after: Str, caret: Int) -> Change {
  rest = after[after.first_chars(caret).size..]
  tail = before.common_suffix(rest).size
  (removed, added) = (before[..before.size - tail], after[..after.size - tail])
  end = removed.char_count()
  shared = removed.common_prefix(added).char_count()
  was_selected = selected.start < selected.end and selected.end == end
  start = if was_selected { min(shared, selected.start) } else { shared }
  Change { span: Span { start, end }, text: added[added.first_chars(start).size..] }
}

// A keyboard may curl quotes and join hyphens by itself, so those are taken back to the plain keys.
// `selected` is what was selected beforehand.
pub fn type_in(draft: Draft, selected: Span, change: Change) -> Edited {
  claim if joins_hyphens(draft, selected, change) {
    is_replaced(draft, selected, cells_of("-"), result.draft)
  } else if is_on_purpose(draft, selected, change) {
    is_set_by_hand(draft, change, result.draft)
  } else {
    is_replaced(draft, change.span, cells_of(change.text), result.draft)
  }

  if joins_hyphens(draft, selected, change) {
    return put_freely(draft, selected, cells_of("-"), change.goes_on)
  }

  if is_on_purpose(draft, selected, change) { return paste_in(draft, change) }
  proof straightening_keeps_what_lasts(cells_of(change.text))
  put_freely(draft, change.span, cells_of(change.text).map(straightened), change.goes_on)
}

// With nothing selected, a curly quote does just what the straight one does.
pub proof fn a_curl_makes_no_difference(
  draft: Draft,
  caret: Int,
  curly: Text,
  straight: Text,
  goes_on: Bool,
) {
  require (curly is "“" | "”" and straight == "\"") or (curly is "‘" | "’" and straight == "'")

  span = Span { start: caret, end: caret }
  claim if type_in(draft, span, Change { span, text: curly, goes_on }) returns smart {
    if type_in(draft, span, Change { span, text: straight, goes_on }) returns plain {
      smart == plain
    }
  }

  prove cells_of(curly).map(straightened) == cells_of(straight).map(straightened)
}

// Whether the keyboard has put a dash in place of the hyphen before the caret.
pub fn joins_hyphens(draft: Draft, selected: Span, change: Change) -> Bool {
  change.text is "–" | "—"
    and selected.start == selected.end
    and change.span == Span { start: selected.end - 1, end: selected.end }
    and char_at(draft.shown(), change.span.start) == '-'
}

// Any proper mark that's typed alone is, but a quote only if it corrects another.
fn is_on_purpose(draft: Draft, selected: Span, change: Change) -> Bool {
  if typed_sign(change.text) is none { return false }
  if change.text is not "“" | "”" | "‘" | "’" | "«" | "»" { return true }
  selected == change.span and is_one_quote(draft.shown()[selected.start..selected.end])
}

// An apostrophe or a prime will do, and a guillemet may have its space.
fn is_one_quote(cells: [Cell]) -> Bool {
  match cells {
    [only] => family_of(only.char) is not none or only.char is '′' | '\u{2033}'
    else => text_of(cells) is "«\u{a0}" | "\u{a0}»"
  }
}

// One proper mark alone was pasted on purpose, so it counts as set by hand.
pub fn paste_in(draft: Draft, change: Change) -> Edited {
  claim if typed_sign(change.text) is none {
    is_replaced(draft, change.span, cells_of(change.text), result.draft)
  } else {
    is_set_by_hand(draft, change, result.draft)
  }

  freely = put_freely(draft, change.span, cells_of(change.text), change.goes_on)
  sign = typed_sign(change.text) else return freely
  closes = freely.draft.marks().any(mark => {
    mark.role is :closing(_) and freely.draft.shown_at(mark.end) == freely.caret
  })

  hand: Sign = if sign == :apostrophe and closes { :close_single } else { sign }
  put(draft, change.span, cells_of(change.text, hand: hand), goes_on: change.goes_on)
}

spec fn is_set_by_hand(before: Draft, change: Change, after: Draft) -> Bool {
  any sign: Sign {
    sign != :pending_space
      and is_replaced(before, change.span, cells_of(change.text, hand: sign), after)
  }
}

// Puts in cells for the cleanup to set.
fn put_freely(draft: Draft, shown: Span, take added: List<Cell>, goes_on: Bool) -> Edited {
  claim is_replaced(draft, shown, old added, result.draft)

  if added.size == 1 {
    added[0].is_answer = answers(draft, shown.start, added[0].char)
  }

  put(draft, shown, added, goes_on: goes_on)
}

// A quotation that was typed with " may be shown with ‘, and then a ' should close it too.
fn answers(draft: Draft, caret: Int, char: Char) -> Bool {
  typed = family_of(char) else return false
  source_at = draft.source_span(Span { start: caret, end: caret }).start
  ends_pair = typed == :single and is_free_single(draft.source, source_at - 1)
  family: Family = if ends_pair { :double } else { typed }
  at = place_before(draft.moves(), caret)
  around = draft.cleanup.reading.quotations.last_where(quotation => {
    draft.unmoved_at(quotation.start) < at <= draft.unmoved_at(quotation.end)
  }) else return false

  opening = draft.cleanup.reading.opening_of(around)
  family == family_in(draft.cleanup.setting.text_for(opening))
    and family != family_in(text_of(draft.source[opening.start..opening.end]))
}

pub fn typed_sign(text: Str) -> Sign? {
  claim if result is some(sign) { sign != :pending_space and text.char_list().size == 1 }

  match text {
    "«" => :open_angle
    "»" => :close_angle
    "’" => :apostrophe
    _ if text.size > 1 and text.char_count() == 1 => Sign.all.first_where(sign => sign.text == text)
    else => none
  }
}

// The clipboard only holds text. This keeps what lay behind that, so that a passage can be moved
// without losing its hand-set marks, or having its apostrophes read again.
pub data Clip { text: Text, source: List<Cell> }

pub fn clip_of(draft: Draft, shown: Span) -> Clip {
  claim lasting(result.source) == lasting(draft.shown()[shown.start..shown.end])

  Traced { source, span } = traced(draft, shown)
  Clip {
    text: text_of(draft.shown()[shown.start..shown.end]),
    source: source[span.start..span.end],
  }
}

// Some browsers turn unbreakable spaces into ordinary ones on the way.
pub fn Clip.is_pasted_as(self, text: Str) -> Bool {
  @text.replace("\u{a0}", " ") == text.replace("\u{a0}", " ")
}

// Moves a span of what's shown to another place in it, in one step.
pub fn moved(draft: Draft, shown: Span, to: Int) -> Edited {
  span = draft.source_span(shown)
  var cuts: List<Cut> = [
    Cut { shown: shown.start, source: span.start },
    Cut { shown: shown.end, source: span.end },
    Cut { shown: to, source: draft.source_span(Span { start: to, end: to }).start },
  ]
  source = cut_as_shown(draft, with_sights(draft), edit cuts)
  (start, end, at) = (cuts[0].source, cuts[1].source, cuts[2].source)
  (passage, rest) = (source[start..end], source[..start] + source[end..])
  place = if at <= start { at } else { max(at - passage.size, start) }
  edited = draft.with_source(without_pending(rest[..place] + passage + rest[place..]))
  caret = place + passage.size
  edited_at(weighed(edited, Span { start: place, end: caret }), caret)
}

// Puts cells in place of a span of what's shown.
pub fn put(draft: Draft, shown: Span, cells: [Cell], goes_on: Bool = false) -> Edited {
  claim is_replaced(draft, shown, cells, result.draft)

  Traced { source, span } = traced(draft, shown, goes_on: goes_on)
  proof lasting_joins(source[..span.start], cells, source[span.end..])
  caret = span.start + cells.size
  spliced = without_pending(source[..span.start] + cells + source[span.end..])
  added = Span { start: span.start, end: caret }
  resumes = not goes_on or cells.size > 1
  edged = with_edges(spliced, added, source, span, draft.cleanup.reading.quotations)
  noted = if resumes { interrupted(edged, added) } else { edged }
  meant = as_meant(draft.with_source(noted), added, resumes)
  edited = with_pending(meant, caret)
  proof the_cleanup_keeps_what_lasts(edited)
  edited_at(edited, caret)
}

// Takes up the typing at a place in the source, and holds the space that was let go there.
pub fn resumed(draft: Draft, source_at: Int) -> Edited {
  edited_at(with_pending(draft, source_at), source_at)
}

// Someone who adds a word before a closing quote types a space first, and the quote would swallow
// that. So a space beside the caret is held for as long as the caret stays there.
fn with_pending(take draft: Draft, caret: Int) -> Draft {
  claim lasting(result.source) == lasting((old draft).source)

  for mark in draft.marks() {
    if space_to_hold(draft.source, mark, caret) is some(at) {
      held = [Cell { ..draft.source[at], char: ' ', hand: :pending_space }]
      proof lasting_joins(draft.source[..at], held, draft.source[at + 1..])
      proof lasting_joins(draft.source[..at], [draft.source[at]], draft.source[at + 1..])
      prove draft.source == draft.source[..at] + [draft.source[at]] + draft.source[at + 1..]
      return draft.spliced(Span { start: at, end: at + 1 }, held)
    }
  }

  draft
}

// The space that the mark has taken in, on the side of the caret that's away from the mark.
fn space_to_hold(source: [Cell], mark: Mark, caret: Int) -> Int? {
  claim if result is some(at) { 0 <= at < source.size and not is_protected(source[at]) }

  if not (mark.start <= caret <= mark.end) or mark.role is :tie(_) | :by_hand(_) { return none }
  if mark.start < caret and are_spaces(source[mark.start..caret]) { return caret - 1 }
  if mark.start < caret < mark.end and are_spaces(source[caret..mark.end]) { caret } else { none }
}

fn are_spaces(cells: [Cell]) -> Bool {
  cells.all(cell => is_space(cell.char) and cell.hand is none)
}

pub fn is_pending(cell: Cell) -> Bool { cell.hand == :pending_space }

pub fn without_pending(take cells: List<Cell>) -> List<Cell> {
  claim result.map(at_rest) == (old cells).map(at_rest)

  for edit cell in cells {
    if is_pending(cell) { cell.hand = none }
  }

  cells
}
