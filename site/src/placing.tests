// An unbreakable space is written as ~.
import ./cells { cells_of }
import ./changes { Change }
import ./edits { put }
import ./explaining { choices_for }
import ./proofing { pasted }
import ./spans { Span }
import ./typing { type_in }

fn shown(draft: Draft) -> Text { draft.text().replace("\u{a0}", "~") }

fn last_stop(draft: Draft) -> Mark {
  draft.marks().last_where(is_stop_mark) else panic("the text has no stop")
}

fn placed(draft: Draft, side: Sign) -> Draft {
  placed_by_hand(draft, last_stop(draft), side)?.draft else panic("it was refused")
}

test "a placed stop stays in every style, on or off, until it's given back to where it was typed" {
  text = each(`so "a 'b,'" c`, `so "a 'b'," c`, `so "a 'b'", c`, `so « a "b" », c`)
  draft = pasted(text, each(Style.all), moves_stops: true)
  (inside, outside) = (placed(draft, :stop_inside), placed(draft, :stop_outside))
  for is_on in [true, false] {
    expect Style.all.map(style => shown(inside.moving_stops(is_on).in_style(style)))
      == ["so “a ‘b,’” c", "so ‘a “b,”’ c", "so «~a “b,”~» c"]
    expect Style.all.map(style => shown(outside.moving_stops(is_on).in_style(style)))
      == ["so “a ‘b’”, c", "so ‘a “b”’, c", "so «~a “b”~», c"]
  }

  for chosen in [inside, outside, placed(inside, :stop_outside)] {
    expect given_back(chosen, last_stop(chosen)).draft == draft
  }
}

test "any stop that the page leaves can be placed, and its quotes still follow the style" {
  (text, side, british) = each(
    (`so "Rockin' Robin," c`, Sign.stop_outside, "so ‘Rockin’ Robin’, c"),
    (`so "the 80s," a 9" pan`, Sign.stop_outside, "so ‘the 80s’, a 9\u{2033} pan"),
    (`so "Help!", c`, Sign.stop_inside, "so ‘Help!,’ c"),
    (`so "But I-", c`, Sign.stop_inside, "so ‘But I–,’ c"),
    (`so "wait...". C`, Sign.stop_inside, "so ‘wait….’ C"),
    (`so "the Joneses'", c`, Sign.stop_inside, "so ‘the Joneses’,’ c"),
  )
  draft = placed(pasted(text, :british, moves_stops: true), side)
  expect shown(draft) == british
  expect shown(draft.in_style(:french)).contains("~»")
  expect Draft(draft.shown(), :british, moves_stops: true).shown() == draft.shown()
}

test "a stop can be placed across a quote that's set by hand, and stays if one is set later" {
  draft = pasted(`so "a", b`, :american, moves_stops: true)
  pinned = draft.set_by_hand(draft.cleanup.reading.marks[1], :close_double)
  expect shown(pinned) == "so “a”, b"
  inside = placed(draft, :stop_inside)
  expect inside.set_by_hand(inside.marks()[2], :close_double).text() == "so “a,” b"
  expect placed(pinned, :stop_inside).text() == "so “a,” b"
}

test "a place that would change another mark is refused, until that's set by hand" {
  draft = pasted(`so "a,"-3`, :british, moves_stops: true)
  expect placed_by_hand(draft, last_stop(draft), :stop_outside) is none
  mended = draft.set_by_hand(draft.marks()[3], :hyphen)
  expect shown(placed(mended, :stop_outside)) == "so ‘a’,-3"
}

test "a placed stop that's parted from its quotes upsets nothing, and can still be given back" {
  outside = placed(pasted(`so "a,"`, :american, moves_stops: true), :stop_outside)
  parted = put(outside, Span { start: 6, end: 6 }, cells_of(` 9"`)).draft
  expect parted.text() == "so “a” 9\u{2033},"
  expect choices_for(parted, last_stop(parted)).is_empty()
  var typed = cells_of(`so "a" 9",`)
  typed[5].precedes_speech = true
  expect given_back(parted, last_stop(parted)).draft.source.map(cells.as_saved) == typed
}

test "a stop can be placed outside a quote that was typed to match the one that's shown" {
  open = pasted(`so "Apollo 13,`, :british, moves_stops: true)
  end = Span { start: open.shown().size, end: open.shown().size }
  closed = type_in(open, end, Change { span: end, text: "'" }).draft
  expect placed(closed, :stop_outside).in_style(:american).text() == "so “Apollo 13”,"
}

test "a stop can be placed on either side of a pair, and given back" {
  draft = pasted(each("so ''a 'b','' c", "so ‘’a ‘b,’’’ c"), :american, moves_stops: true)
  (inside, outside) = (placed(draft, :stop_inside), placed(draft, :stop_outside))
  expect (shown(inside), shown(outside)) == ("so “a ‘b,’” c", "so “a ‘b’”, c")
  for chosen in [inside, outside] { expect given_back(chosen, last_stop(chosen)).draft == draft }
}
