import ./cells { text_of }

const proposed = [
  Mark { start: 0, end: 1, role: :opening(0) },
  Mark { start: 2, end: 4, role: :pause },
  Mark { start: 5, end: 6, role: :closing(0) },
]

test "each style writes the same marks its own way" {
  cells = cells_of(`"a--b"`)
  expect text_of(set_marks(cells, proposed, :american).cells) == "“a—b”"
  expect text_of(set_marks(cells, proposed, :british).cells) == "‘a\u{a0}– b’"
  expect text_of(set_marks(cells, proposed, :french).cells) == "«\u{a0}a\u{a0}— b\u{a0}»"
}

test "each cell knows where it came from" {
  expect set_marks(cells_of(`"a--b"!`), proposed, :french).origins == [0, 0, 1, 2, 2, 2, 4, 5, 5, 6]
}

test "a mark that covers wording, or a sign set by hand, is ignored" {
  cells = cells_of("\"", hand: :straight_double) + cells_of(`a-1b"`)
  expect text_of(set_marks(cells, proposed, :american).cells) == "\"a-1b”"
}
