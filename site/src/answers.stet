// A quote is an answer if it matches an opening mark as that's shown, and not as it was typed.
import ./cells { text_of }
import ./draft { Draft }
import ./leans { Family, family_in, family_of, is_free_single }
import ./moves { place_before }
import ./spans { Span }

// A quotation that was typed with " may be shown with ‘, and then a ' should close it too.
pub fn is_answer(draft: Draft, caret: Int, char: Char) -> Bool {
  typed = family_of(char) else return false
  source_at = draft.source_span(Span { start: caret, end: caret }).start
  ends_pair = typed == :single and is_free_single(draft.source, source_at - 1)
  family: Family = if ends_pair { :double } else { typed }
  at = place_before(draft.moves(), caret)
  around = draft.cleanup.reading.quotations.last_where(quotation => {
    draft.unmoved_at(quotation.start) < at <= draft.unmoved_at(quotation.end)
  }) else return false

  opening = draft.cleanup.reading.opening_of(around)
  family == family_in(draft.cleanup.setting.text_for(opening))
    and family != family_in(text_of(draft.source[opening.start..opening.end]))
}
