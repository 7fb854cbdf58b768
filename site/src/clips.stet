// Cuts, copies and drags, which take along what lies behind the text that's shown.
import ./cells { Cell, text_of }
import ./draft { Draft, Span }
import ./edits { Edited, edited_at }
import ./held_spaces { without_pending }
import ./keeping { lasting }
import ./sights { with_sights }
import ./tracing { Cut, Traced, cut_as_shown, traced }
import ./weighing { weighed }

// The clipboard only holds text. This keeps what lay behind that, so that a passage can be moved
// without losing its hand-set marks, or having its apostrophes read again.
pub data Clip { text: Text, source: List<Cell> }

pub fn clip_of(draft: Draft, shown: Span) -> Clip {
  claim lasting(result.source) == lasting(draft.shown()[shown.start..shown.end])

  Traced { source, span } = traced(draft, shown)
  Clip {
    text: text_of(draft.shown()[shown.start..shown.end]),
    source: source[span.start..span.end],
  }
}

// Some browsers turn unbreakable spaces into ordinary ones on the way.
pub fn Clip.is_pasted_as(self, text: Str) -> Bool {
  @text.replace("\u{a0}", " ") == text.replace("\u{a0}", " ")
}

// Moves a span of what's shown to another place in it, in one step.
pub fn moved(draft: Draft, shown: Span, to: Int) -> Edited {
  span = draft.source_span(shown)
  var cuts: List<Cut> = [
    Cut { shown: shown.start, source: span.start },
    Cut { shown: shown.end, source: span.end },
    Cut { shown: to, source: draft.source_span(Span { start: to, end: to }).start },
  ]
  source = cut_as_shown(draft, with_sights(draft), edit cuts)
  (start, end, at) = (cuts[0].source, cuts[1].source, cuts[2].source)
  (passage, rest) = (source[start..end], source[..start] + source[end..])
  place = if at <= start { at } else { max(at - passage.size, start) }
  edited = draft.with_source(without_pending(rest[..place] + passage + rest[place..]))
  caret = place + passage.size
  edited_at(weighed(edited, Span { start: place, end: caret }), caret)
}
