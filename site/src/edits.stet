// Makes an edit in a draft. Every key, paste and deletion ends up in `put`.
import ./cells { Cell }
import ./draft { Draft, Span }
import ./edges { interrupted, with_edges }
import ./held_spaces { with_pending, without_pending }
import ./keeping { is_replaced, lasting_joins, the_cleanup_keeps_what_lasts }
import ./speeches { as_meant }
import ./tracing { Traced, traced }

// A draft, and where the caret is in what it shows. Until the caret is moved, it's also known where
// the edit ended in the source.
pub data Edited { draft: Draft, caret: Int, source_caret: Int? = none }

pub fn edited_at(take draft: Draft, source_caret: Int) -> Edited {
  Edited { caret: draft.shown_at(source_caret), draft, source_caret }
}

// Puts cells in place of a span of what's shown.
pub fn put(draft: Draft, shown: Span, cells: [Cell], goes_on: Bool = false) -> Edited {
  claim is_replaced(draft, shown, cells, result.draft)

  Traced { source, span } = traced(draft, shown, goes_on: goes_on)
  proof lasting_joins(source[..span.start], cells, source[span.end..])
  caret = span.start + cells.size
  spliced = without_pending(source[..span.start] + cells + source[span.end..])
  added = Span { start: span.start, end: caret }
  resumes = not goes_on or cells.size > 1
  edged = with_edges(spliced, added, source, span, draft.cleanup.reading.quotations)
  noted = if resumes { interrupted(edged, added) } else { edged }
  meant = as_meant(draft.with_source(noted), added, resumes)
  edited = with_pending(meant, caret)
  proof the_cleanup_keeps_what_lasts(edited)
  edited_at(edited, caret)
}

// Takes up the typing at a place in the source, and holds the space that was let go there.
pub fn resumed(draft: Draft, source_at: Int) -> Edited {
  edited_at(with_pending(draft, source_at), source_at)
}
