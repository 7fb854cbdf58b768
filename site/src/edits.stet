// Makes an edit in a draft. Every key, paste and deletion ends up in `put`.
import ./cells { Cell }
import ./draft { Draft }
import ./edges { interrupted, with_edges }
import ./held_spaces { with_pending, without_pending }
import ./keeping { is_replaced, lasting_joins, the_cleanup_keeps_what_lasts }
import ./spans { Span }
import ./speeches { as_meant }
import ./tracing { Traced, traced }

// A draft, and where the caret is in what it shows. Until the caret is moved, it's also known where
// the edit ended in the source.
pub data Edited { draft: Draft, caret: Int, source_caret: Int? = none }

pub fn edited_at(take draft: Draft, source_caret: Int) -> Edited {
  Edited { caret: draft.shown_at(source_caret), draft, source_caret }
}

// Puts cells in place of a span of what's shown.
pub fn put(draft: Draft, shown: Span, cells: [Cell], is_in_one_go: Bool = false) -> Edited {
  claim is_replaced(draft, shown, cells, result.draft)

  Traced { source, span } = traced(draft, shown, is_in_one_go: is_in_one_go)
  proof lasting_joins(source[..span.start], cells, source[span.end..])
  caret = span.start + cells.size
  spliced = without_pending(source[..span.start] + cells + source[span.end..])
  added = Span { start: span.start, end: caret }

  // Even with no break before it, a paste or a whole word interrupts the keys of a speech.
  is_interruption = not is_in_one_go or cells.size > 1
  edged = with_edges(spliced, added, source, span, draft.cleanup.reading.quotations)
  noted = if is_interruption { interrupted(edged, added) } else { edged }
  meant = as_meant(draft.with_source(noted), added, is_interruption)
  edited = with_pending(meant, caret)
  proof the_cleanup_keeps_what_lasts(edited)
  edited_at(edited, caret)
}

// Puts cells at a place in the source where a held space was let go, as if it were still held.
pub fn put_at_held_space(draft: Draft, source_at: Int, cells: [Cell]) -> Edited {
  held = with_pending(draft, source_at)
  caret = held.shown_at(source_at)
  put(held, Span { start: caret, end: caret }, cells)
}
