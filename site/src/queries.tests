import ./cells { cells_of }
import ./proofing { proofed }
import ./styles

fn concerns(draft: Draft) -> List<(Concern, Int)> {
  queries_of(draft).map(query => (query.concern, query.mark.start))
}

fn concerns_in(text: Str) -> List<(Concern, Int)> { concerns(Draft(cells_of(text), :american)) }

test "each concern points at its mark" {
  expect concerns_in(each("", `"a 'b' c"`, "the boys' 5'")).is_empty()
  expect concerns_in("a.\" b \"c 'd") == [(:stray, 2), (:left_open, 6), (:left_open, 9)]
  expect concerns_in("\"A.\n\"B.\"") == [(:runs_on, 4)]
  expect concerns_in("'the boys' toys' x") == [(:guess, 9)]
  expect concerns_in("Dr/é*‘>—?‘90s") == [(:unset, 9)]
}

test "a hand-set mark is queried once its partner has changed style" {
  draft = Draft(cells_of(`"a"`), :french)
  pinned = draft.set_by_hand(draft.marks()[1], :close_angle)
  expect concerns(pinned).is_empty()
  expect concerns(pinned.in_style(:british)) == [(:mismatch, 0)]
}

test "an excerpt stops at a whole word, or at the end of its line" {
  draft = Draft(cells_of("one two three four five six \"seven\nEight"), :american)
  expect words_around(draft, draft.marks()[0]) == ("…three four five six ", "seven")
}

test "two guillemets that are typed side by side are each left open" {
  draft = Draft(cells_of("««", hand: :open_angle), each(styles.Style.all))
  expect concerns(draft) == [(:left_open, 0), (:left_open, 1)]
  expect queries_of(draft).map(query => query.mark) == draft.marks()
}

test "a period that leaves a capital's quotation is listed, and so is a stop that's held back" {
  text = `She wrote "We won." He sang "Emma," "Rockin' Robin," and "a joy. We all sang."`
  expect proofed(text, style: :british, moves_stops: true)
    == "She wrote ‘We won’.[guess] He sang ‘Emma’, ‘Rockin’ Robin,[held_stop]’ and ‘a joy. We all sang.’"
}

// With its inner quotation left open, the first reads just as the second does once it's set.
test "a move that only a second cleanup would make is made, and listed" {
  expect proofed(`'Go "to the Joneses'.'`, moves_stops: true)
    == "“Go ‘[left_open]to the Joneses.[guess]’”"
  expect proofed(`"Go 'to the Joneses'."`, moves_stops: true) == "“Go ‘to the Joneses.’”"
}
