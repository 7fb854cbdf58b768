// Helpers that take copy from the paste to what's shown and listed. An unbreakable space is
// written as ~.
import ./cells { cells_of }
import ./draft { Draft }
import ./queries { queries_of }
import ./styles { Style }

pub fn pasted(text: Str, style: Style, moves_stops: Bool = false) -> Draft {
  Draft(cells_of(text.replace("~", "\u{a0}")), style, moves_stops: moves_stops)
}

// The text that's shown, with the concern of each query after its mark, as in "3–[guess]5".
pub fn proofed(text: Str, style: Style = :american, moves_stops: Bool = false) -> Text {
  draft = pasted(text, style, moves_stops: moves_stops)
  expect pasted(draft.text(), style, moves_stops: moves_stops).text() == draft.text()
  proofs_of(draft)
}

pub fn proofs_of(draft: Draft) -> Text {
  var shown = draft.shown().map(cell => "{cell.char}")
  for query in queries_of(draft) {
    shown[draft.shown_span(query.mark).end - 1].add("[{query.concern.name}]")
  }

  shown.join("").replace("\u{a0}", "~")
}
