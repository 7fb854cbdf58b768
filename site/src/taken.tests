import ./cells { cells_of }
import ./draft { Draft }
import ./signs { Sign }
import ./snapshot { snapshot_of }

fn taking(text: Str, signs: [(Int, Sign)]) -> Draft {
  var source = cells_of(text)
  for (at, sign) in signs { source[at].taken_as = sign }
  Draft(source, :american)
}

test "a quote is read as what it's taken as, and is saved so" {
  draft = taking("'at the Joneses', Cats' too", [(0, :open_double), (22, :close_double)])
  expect draft.text() == "“at the Joneses’, Cats” too"
  expect snapshot_of(draft).restored() == draft
}

test "a pair is taken as one mark, and two marks that touch stay two" {
  expect taking("''Go,' I say", [(0, :open_single), (1, :no_space)]).text() == "“Go,” I say"
  expect taking("Say ''.", [(4, :open_double), (5, :close_double)]).text() == "Say “”."
}

test "a quote that's now in a tag stays as it was typed" {
  text = "<a b='c d'\n>"
  expect taking(text, [(5, :open_double), (9, :close_double)]).text() == text
}

test "one that's set by hand and given back keeps the partner that it was taken with" {
  draft = taking(`'Cats" too`, [(0, :open_double)])
  pinned = draft.set_by_hand(draft.marks()[0], :open_single)
  expect pinned.text() == "‘Cats” too" and pinned.cleanup.reading.quotations[0].is_closed
  expect pinned.released(pinned.marks()[0]).text() == "“Cats” too"
}
