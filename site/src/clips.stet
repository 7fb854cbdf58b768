// Cuts, copies and drags, which take along what lies behind the text that's shown.
import ./cells { Cell, text_of }
import ./draft { Draft }
import ./edits { Edited, edited_at }
import ./held_spaces { without_pending }
import ./keeping { lasting }
import ./spans { Span }
import ./tracing { Traced, traced, traced_with_drop }
import ./weighing { weighed }

// The clipboard only holds text. This keeps what lay behind that, so that a passage can be moved
// without losing its hand-set marks, or having its apostrophes read again.
pub data Clip { text: Text, source: List<Cell> }

pub fn clip_of(draft: Draft, shown: Span) -> Clip {
  claim lasting(result.source) == lasting(draft.shown()[shown.start..shown.end])

  Traced { source, span } = traced(draft, shown)
  Clip {
    text: text_of(draft.shown()[shown.start..shown.end]),
    source: source[span.start..span.end],
  }
}

// Some browsers turn unbreakable spaces into ordinary ones on the way.
pub fn Clip.is_pasted_as(self, text: Str) -> Bool {
  @text.replace("\u{a0}", " ") == text.replace("\u{a0}", " ")
}

// Moves a span of what's shown to another place in it, in one step.
pub fn dragged(draft: Draft, shown: Span, to: Int) -> Edited {
  (Traced { source, span }, drop) = traced_with_drop(draft, shown, to)
  (taken, rest) = (source[span.start..span.end], source[..span.start] + source[span.end..])
  place = if drop <= span.start { drop } else { max(drop - taken.size, span.start) }
  edited = draft.with_source(without_pending(rest[..place] + taken + rest[place..]))
  caret = place + taken.size
  edited_at(weighed(edited, Span { start: place, end: caret }), caret)
}
