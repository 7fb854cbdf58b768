// Traces places in what's shown back to the copy, where a stop may be on the other side of a quote.
import ./cells { Cell, is_protected }
import ./draft { Draft }
import ./keeping { at_rest, lasting, level_cuts_agree, level_spans_agree }
import ./sights { with_sights }
import ./spans { Span }

// A place in what's shown, and the place that it stands for in the copy.
data Cut { shown: Int, source: Int }

fn cuts_at_ends(shown: Span, source: Span) -> List<Cut> {
  [Cut { shown: shown.start, source: source.start }, Cut { shown: shown.end, source: source.end }]
}

// The copy, with each stop that was moved across one of these cuts brought just across it too.
fn cut_as_shown(draft: Draft, take source: List<Cell>, edit cuts: List<Cut>) -> List<Cell> {
  for move in draft.moves() {
    if not cuts.any(cut => move.is_split_at(cut.shown)) { continue }
    var at = draft.cleanup.setting.origins[move.from]
    stop = source.remove(at)
    for edit cut in cuts {
      if cut.source > at { cut.source -= 1 }
    }

    for cut in cuts {
      at = if cut.shown <= move.to { max(at, cut.source) } else { min(at, cut.source) }
    }

    source.insert(at, stop)
    for edit cut in cuts {
      if cut.shown > move.to { cut.source += 1 }
    }
  }

  source
}

// The copy to edit, and the span of it that stands for a span of what's shown.
pub data Traced { source: List<Cell>, span: Span }

pub fn traced(draft: Draft, shown: Span, is_in_one_go: Bool = false) -> Traced {
  claim 0 <= shown.start <= shown.end <= draft.shown().size
  claim 0 <= result.span.start <= result.source.size and 0 <= result.span.end <= result.source.size
  claim lasting(result.source[..result.span.start]) == lasting(draft.shown()[..shown.start])
  claim lasting(result.source[result.span.end..]) == lasting(draft.shown()[shown.end..])
  claim if result.span.start <= result.span.end {
    lasting(result.source[result.span.start..result.span.end])
      == lasting(draft.shown()[shown.start..shown.end])
  }

  span = draft.source_span(shown)
  noted = if is_in_one_go { draft.source } else { with_sights(draft) }
  if draft.moves().is_empty() {
    proof level_cuts_agree(draft, span.start, shown.start)
    proof level_cuts_agree(draft, span.end, shown.end)
    proof level_spans_agree(draft, span, shown)
    return Traced { source: noted, span }
  }

  var cuts = cuts_at_ends(shown, span)
  source = cut_as_shown(draft, noted, edit cuts)
  (start, end) = (cuts[0].source, cuts[1].source)
  is_true = lasts_alike(source[..start], draft.shown()[..shown.start])
    and lasts_alike(source[start..end], draft.shown()[shown.start..shown.end])
    and lasts_alike(source[end..], draft.shown()[shown.end..])
  if not is_true { panic("an edit was traced to the wrong place") }
  Traced { source, span: Span { start, end } }
}

// The same for a span that's dragged, along with the place in that copy where it's dropped.
pub fn traced_with_drop(draft: Draft, shown: Span, to: Int) -> (Traced, Int) {
  var cuts = cuts_at_ends(shown, draft.source_span(shown))
  cuts.push(Cut { shown: to, source: draft.source_span(Span { start: to, end: to }).start })
  source = cut_as_shown(draft, with_sights(draft), edit cuts)
  (Traced { source, span: Span { start: cuts[0].source, end: cuts[1].source } }, cuts[2].source)
}

fn lasts_alike(these: [Cell], those: [Cell]) -> Bool {
  these.map(at_rest).filter(is_protected) == those.map(at_rest).filter(is_protected)
}
