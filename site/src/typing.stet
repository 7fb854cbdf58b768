// Says what a key or a paste puts into the copy, and whether that's set by hand.
import ./answers { is_answer }
import ./cells { Cell, cells_of, straightened, text_of }
import ./changes { Change }
import ./context { char_at }
import ./draft { Draft }
import ./edits { Edited, put }
import ./keeping { is_replaced, straightening_keeps_what_lasts }
import ./leans { family_of }
import ./signs { Sign }
import ./spans { Span }

// A keyboard may curl quotes and join hyphens by itself, so those are taken back to the plain keys.
// `selected` is what was selected beforehand.
pub fn type_in(draft: Draft, selected: Span, change: Change) -> Edited {
  claim if joins_hyphens(draft, selected, change) {
    is_replaced(draft, selected, cells_of("-"), result.draft)
  } else if is_on_purpose(draft, selected, change) {
    is_set_by_hand(draft, change, result.draft)
  } else {
    is_replaced(draft, change.span, cells_of(change.text), result.draft)
  }

  if joins_hyphens(draft, selected, change) {
    return put_freely(draft, selected, cells_of("-"), change.is_in_one_go)
  }

  if is_on_purpose(draft, selected, change) { return paste_in(draft, change) }
  proof straightening_keeps_what_lasts(cells_of(change.text))
  put_freely(draft, change.span, cells_of(change.text).map(straightened), change.is_in_one_go)
}

// With nothing selected, a curly quote does just what the straight one does.
pub proof fn a_curl_makes_no_difference(
  draft: Draft,
  caret: Int,
  curly: Text,
  straight: Text,
  is_in_one_go: Bool,
) {
  require (curly is "“" | "”" and straight == "\"") or (curly is "‘" | "’" and straight == "'")

  span = Span { start: caret, end: caret }
  claim if type_in(draft, span, Change { span, text: curly, is_in_one_go }) returns smart {
    if type_in(draft, span, Change { span, text: straight, is_in_one_go }) returns plain {
      smart == plain
    }
  }

  prove cells_of(curly).map(straightened) == cells_of(straight).map(straightened)
}

// Whether the keyboard has put a dash in place of the hyphen before the caret.
pub fn joins_hyphens(draft: Draft, selected: Span, change: Change) -> Bool {
  change.text is "–" | "—"
    and selected.start == selected.end
    and change.span == Span { start: selected.end - 1, end: selected.end }
    and char_at(draft.shown(), change.span.start) == '-'
}

// Any proper mark that's typed alone is, but a quote only if it corrects another.
fn is_on_purpose(draft: Draft, selected: Span, change: Change) -> Bool {
  if typed_sign(change.text) is none { return false }
  if change.text is not "“" | "”" | "‘" | "’" | "«" | "»" { return true }
  selected == change.span and is_one_quote(draft.shown()[selected.start..selected.end])
}

// An apostrophe or a prime will do, and a guillemet may have its space.
fn is_one_quote(cells: [Cell]) -> Bool {
  match cells {
    [only] => family_of(only.char) is not none or only.char is '′' | '\u{2033}'
    else => text_of(cells) is "«\u{a0}" | "\u{a0}»"
  }
}

// One proper mark alone was pasted on purpose, so it counts as set by hand.
pub fn paste_in(draft: Draft, change: Change) -> Edited {
  claim if typed_sign(change.text) is none {
    is_replaced(draft, change.span, cells_of(change.text), result.draft)
  } else {
    is_set_by_hand(draft, change, result.draft)
  }

  freely = put_freely(draft, change.span, cells_of(change.text), change.is_in_one_go)
  sign = typed_sign(change.text) else return freely
  closes = freely.draft.marks().any(mark => {
    mark.role is :closing(_) and freely.draft.shown_at(mark.end) == freely.caret
  })

  hand: Sign = if sign == :apostrophe and closes { :close_single } else { sign }
  put(draft, change.span, cells_of(change.text, hand: hand), is_in_one_go: change.is_in_one_go)
}

spec fn is_set_by_hand(before: Draft, change: Change, after: Draft) -> Bool {
  any sign: Sign {
    sign != :pending_space
      and is_replaced(before, change.span, cells_of(change.text, hand: sign), after)
  }
}

// Puts in cells for the cleanup to set.
fn put_freely(draft: Draft, shown: Span, take added: List<Cell>, is_in_one_go: Bool) -> Edited {
  claim is_replaced(draft, shown, old added, result.draft)

  if added.size == 1 {
    added[0].is_answer = is_answer(draft, shown.start, added[0].char)
  }

  put(draft, shown, added, is_in_one_go: is_in_one_go)
}

pub fn typed_sign(text: Str) -> Sign? {
  claim if result is some(sign) { sign != :pending_space and text.char_list().size == 1 }

  match text {
    "«" => :open_angle
    "»" => :close_angle
    "’" => :apostrophe
    _ if text.size > 1 and text.char_count() == 1 => Sign.all.first_where(sign => sign.text == text)
    else => none
  }
}
