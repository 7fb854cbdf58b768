import ./sample

fn draft_of(text: Str, style: Style = :american) -> Draft { Draft(cells_of(text), style) }

test "an apostrophe stays one through a style where it looks like a closing mark" {
  british = draft_of(`"The boys' toys" sold`).in_style(:british)
  expect british.text() == "‘The boys’ toys’ sold"
  expect british.in_style(:french).text() == "«\u{a0}The boys’ toys\u{a0}» sold"
  expect british.in_style(:american).text() == "“The boys’ toys” sold"
}

test "a mark that's set by hand is the same in every style, until it's released" {
  draft = draft_of("a - b")
  once = draft.set_by_hand(draft.marks()[0], :minus)
  twice = once.set_by_hand(once.marks()[0], :en_dash)
  expect twice.in_style(each(Style.all)).text() == "a–b"
  expect twice.released(twice.marks()[0]) == draft
}

test "a French gap can be taken out by hand, and put back" {
  draft = draft_of("Yahoo! a", style: :french)
  closed = draft.set_by_hand(draft.marks()[0], :no_space)
  expect closed.text() == "Yahoo! a"
  expect closed.released(closed.marks()[0]) == draft
  expect closed.set_by_hand(closed.marks()[0], :space).text() == "Yahoo ! a"
}

test "part of a sign stands for all of its source" {
  draft = draft_of("a -- b", style: :british)
  expect draft.source_span(Span { start: 3, end: 4 }) == Span { start: 1, end: 5 }
  expect draft.source_span(Span { start: 2, end: 2 }) == Span { start: 1, end: 1 }
  expect draft.source_span(Span { start: 3, end: 3 }) == Span { start: 5, end: 5 }
}

test "a hidden space goes with the punctuation after it" {
  expect draft_of("a ?").source_span(Span { start: 1, end: 2 }) == Span { start: 1, end: 3 }
}

test "an added space doesn't take the punctuation after it along" {
  draft = draft_of("a?", style: :french)
  expect draft.shown_span(draft.marks()[0]) == Span { start: 1, end: 2 }
  expect draft.source_span(Span { start: 0, end: 2 }) == Span { start: 0, end: 1 }
}

test "setting any mark by hand to what it already is changes nothing" {
  draft = draft_of(sample.sample, style: each(Style.all))
  for mark in draft.marks().filter(mark => draft.is_visible(mark)) {
    expect draft.set_by_hand(mark, draft.style.sign_for(mark.role)).text() == draft.text()
  }
}

test "a dash that has lost the space before it can still be chosen" {
  draft = draft_of("'But I –'")
  expect draft.text() == "“But I—”"
  dash = draft.mark_at(Span { start: 6, end: 7 }) else panic("no mark is there")
  expect dash.role == :broken_off and draft.as_shown(dash) == "—"
  expect draft.set_by_hand(dash, :en_dash).text() == "“But I –”"
}

test "turning the switch off puts each stop back, whatever styles came between" {
  draft = draft_of(`"We won," she said, "and it was fair." He called it "a fine day".`)
  switched = draft.moving_stops(true).in_style(:french).in_style(:british).in_style(:american)
  expect switched.text() == "“We won,” she said, “and it was fair.” He called it “a fine day.”"
  expect switched.moving_stops(false) == draft
}

test "a stop and its quotes are each found where they're shown" {
  (style, expected) = each((Style.american, "“ ‘ , ’ ” ’"), (Style.french, "«~ “ ” ~» , ’"))
  draft = draft_of(`so "a 'b'," it's`, style: style).moving_stops(true)
  expect draft.marks().map(mark => draft.as_shown(mark)).join(" ").replace("\u{a0}", "~")
    == expected
  for mark in draft.marks() {
    end = draft.shown_span(mark).end
    expect draft.mark_at(Span { start: end, end }) == mark
    expect draft.mark_beside(none, draft.shown_span(mark).start, 1) == mark
  }
}
