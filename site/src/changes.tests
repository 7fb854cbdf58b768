test "the caret and the selection say which change was made" {
  nothing = Span { start: 0, end: 0 }
  expect change_between("é’’", nothing, "é’", 1)
    == Change { span: Span { start: 1, end: 2 }, text: "" }
  expect change_between("é’’", nothing, "é’", 2)
    == Change { span: Span { start: 2, end: 3 }, text: "" }
  all = Span { start: 0, end: 2 }
  expect change_between("ab", all, "abc", 3) == Change { span: all, text: "abc" }
}

// Of two marks that look alike, only one may be set by hand, so it matters which one an edit took.
test "every edit in a row of like marks is traced to its own place" {
  for before in ["———", "a——", "—a—", "——😀"] {
    for end in 0..=3 {
      for start in 0..=end {
        (head, tail) = (before.first_chars(start), before[before.first_chars(end).size..])
        span = Span { start, end }
        for text in ["", "—", "——", "a—"] {
          caret = start + text.char_count()
          expect change_between(before, span, "{head}{text}{tail}", caret) == Change { span, text }
        }

        // Delete and Backspace begin with a caret at one end.
        for caret in [start, end] {
          expect change_between(before, Span { start: caret, end: caret }, head + tail, start)
            == Change { span, text: "" }
        }
      }
    }
  }
}

test "a change always explains the field's new text" (
  before: Text,
  after: Text,
  start: u8,
  end: u8,
  caret: u8,
) {
  change = change_between(before, Span { start, end }, after, caret)
  rest = before[before.first_chars(change.span.end).size..]
  expect "{before.first_chars(change.span.start)}{change.text}{rest}" == after
}
