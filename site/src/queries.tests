import ./cells { cells_of }
import ./styles

fn concerns(draft: Draft) -> List<(Concern, Int)> {
  queries_of(draft).map(query => (query.concern, query.mark.start))
}

fn concerns_in(text: Str) -> List<(Concern, Int)> { concerns(Draft(cells_of(text), :american)) }

test "each concern points at its mark" {
  expect concerns_in(each("", `"a 'b' c"`, "the boys' 5'")).is_empty()
  expect concerns_in("a.\" b \"c 'd") == [(:stray, 2), (:left_open, 6), (:left_open, 9)]
  expect concerns_in("\"A.\n\"B.\"") == [(:runs_on, 4)]
  expect concerns_in("'the boys' toys' x") == [(:guess, 9)]
  expect concerns_in("Dr/é*‘>—?‘90s") == [(:unset, 9)]
}

test "a hand-set mark is queried once its partner has changed style" {
  draft = Draft(cells_of(`"a"`), :french)
  pinned = draft.set_by_hand(draft.marks()[1], :close_angle)
  expect concerns(pinned).is_empty()
  expect concerns(pinned.in_style(:british)) == [(:mismatch, 0)]
}

test "an excerpt stops at a whole word, or at the end of its line" {
  draft = Draft(cells_of("one two three four five six \"seven\nEight"), :american)
  expect words_around(draft, draft.marks()[0]) == ("…three four five six ", "seven")
}

test "two guillemets that are typed side by side are each left open" {
  draft = Draft(cells_of("««", hand: :open_angle), each(styles.Style.all))
  expect concerns(draft) == [(:left_open, 0), (:left_open, 1)]
  expect queries_of(draft).map(query => query.mark) == draft.marks()
}
