import ./cells { cells_of, text_of }
import ./draft { Draft }
import ./edits { put }
import ./snapshot { snapshot_of }

fn replaced(draft: Draft, start: Int, end: Int, text: Str) -> Draft {
  put(draft, Span { start, end }, cells_of(text)).draft
}

fn keys_at(draft: Draft, end: Int) -> Text? {
  keys_until(draft.source, end).map(keys => text_of(draft.source[keys.start..keys.end]))
}

test "a speech in the middle of the text runs from its first quote to her last key" {
  begun = replaced(Draft(cells_of("So.\nGo."), :british), 3, 3, ` "We sw`)
  draft = replaced(replaced(begun, 9, 9, "a"), 11, 11, " its")
  expect keys_at(replaced(draft, 14, 14, "'"), 16) == ` "We saw it's`
  expect keys_at(snapshot_of(draft).restored(), 15) == ` "We saw its`
  expect keys_at(draft, 14) is none
}

test "its ends outlast the cells beside it" {
  draft = replaced(Draft(cells_of("So.\nGo."), :british), 3, 3, `"We`)
  expect keys_at(replaced(replaced(draft, 6, 7, ""), 2, 3, ""), 5) == `"We`
}

test "at the end of the text, it goes back no further than a quote that she has corrected" {
  draft = Draft(cells_of("'We won,' I say."), :american)
  expect keys_at(draft, 16) == "'We won,' I say."
  expect keys_at(replaced(draft, 8, 9, ""), 15) == " I say."
  expect keys_at(replaced(draft, 8, 9, "\""), 16) == " I say."
}
