import random
import ./cells { is_pending, is_protected }
import ./clips { clip_of, dragged }
import ./context { is_space }
import ./drawing { one_of }
import ./explaining
import ./galley
import ./held_spaces { without_pending }
import ./keeping { at_rest }
import ./keying { entered_over, keyed }
import ./placing
import ./queries
import ./styles { Style }

// Presses keys at a caret, as `keyed` does. The result has | at the caret.
fn typed(
  text: Str,
  caret: Int,
  keys: Str,
  style: Style = :american,
  moves_stops: Bool = false,
) -> Text {
  draft = Draft(cells_of(text), style, moves_stops: moves_stops)
  edited = keyed(Edited { draft, caret }, keys)
  shown = edited.draft.text()
  head = shown.first_chars(edited.caret)
  "{head}|{shown[head.size..]}".replace("\u{a0}", "~").replace("\u{202f}", "^")
}

test "a mark is read again as the words after it arrive" {
  expect typed("", 0, "'t") == "“t|"
  expect typed("", 0, "'tis") == "’tis|"
  expect typed("", 0, "2027-01") == "2027–01|"
  expect typed("", 0, "2027-01-08") == "2027-01-08|"
  expect typed("", 0, "9:", style: :french) == "9~:|"
  expect typed("", 0, "9:30", style: :french) == "9:30|"
}

type Presses = List<u8> where it.size <= 60

const keyboard = `"' -.?:as5`

test "typing a text key by key leaves the same copy as pasting it" (
  presses: Presses,
  style: Style,
) {
  keys = presses.map(press => "{Char(keyboard[Int(press) % keyboard.size])}").join("")
  edited = keyed(Edited { draft: Draft([], style), caret: 0 }, keys)
  expect cells.text_of(edited.draft.source) == keys
  if not edited.draft.source.any(cell => cell.is_answer) {
    expect edited.draft == Draft(cells_of(keys), style)
  }
}

// Each key of a keyboard with smart punctuation, and the plain key that it stands for.
const smart_keys: List<(Text, Text)> = [
  ("“", "\""), ("”", "\""), ("‘", "'"), ("’", "'"), ("=", "-"), ("=", "-"), (" ", " "), (".", "."),
  ("a", "a"), ("s", "s"), ("5", "5"), ("\n", "\n"), ("`", "`"), ("@", "@"),
]

test "a smart keyboard leaves the same copy as a plain one, wherever it types" (
  presses: Presses,
  style: Style,
  place: u8,
) {
  keys = presses.map(press => smart_keys[Int(press) % smart_keys.size])
  draft = Draft(cells_of(`"a 'b'" c-d`) + cells_of("-", hand: :hyphen), style)
  start = Edited { draft, caret: Int(place) % (draft.shown().size + 1) }
  expect keyed(start, keys.map(key => key.0).join(""))
    == keyed(start, keys.map(key => key.1).join(""))
}

test "typed guillemets are set as pasted ones are" (presses: Presses, style: Style) {
  choices = "«» a?.".char_list()
  keys = presses.map(press => "{choices[Int(press) % choices.size]}").join("")
  edited = keyed(Edited { draft: Draft([], style), caret: 0 }, keys)
  expect Draft(without_pending(edited.draft.source), style) == Draft(cells_of(keys), style)
}

test "Backspace takes a whole sign" {
  expect typed("", 0, `a "<`, style: :french) == "a |"
  expect typed("", 0, "a?<", style: :french) == "a|"
  expect typed("", 0, "a - <", style: :british) == "a|"
}

// Each is some copy, cut on each side of a mark and its spaces.
const cut_marks: List<(Text, Text, Text)> = [
  ("a", "?", " b"), ("a", " ?", " b"), ("a", "\u{202f}!", ""), ("a", "  ;", " b"),
  ("a", "\u{a0}:", " b"), ("10", " %", " b"), ("10 %", " ?", ""), ("« a", " ?", " »"),
  ("so ", "« ", "a »"), ("so ", "\"", "a\""), ("« a", " »", " b"), ("\"a", "\"", " b"),
  ("a", " - ", "b"), ("a", "--", "b"), ("1990", " - ", "1995"), ("a", " --", "\nb"),
]

test "a mark goes with its spaces and nothing else, in any style, however it's taken out" {
  ((head, middle, tail), style) = (each(cut_marks), each(Style.all))
  var draft = Draft(cells_of(head + middle + tail), style)
  mark = draft.marks().first_where(mark => mark.start == head.char_count()) else panic("no mark")
  if each(false, true) and mark.role is not :thin_gap | :colon_gap {
    draft = draft.set_by_hand(mark, style.sign_for(mark.role))
  }

  (start, end) = (draft.shown_at(mark.start), draft.shown_at(draft.source.size - tail.char_count()))
  expect copy_of(keyed(Edited { draft, caret: end }, "<")) == head + tail
  expect copy_of(keyed(Edited { draft, caret: start }, ">")) == head + tail

  at = context.run_end(draft.shown(), start, is_space)
  for text in ["", "x"] {
    span = Span { start: at, end: at + 1 }
    expect copy_of(entered_over(draft, span, text)) == head + text + tail
  }
}

fn copy_of(edited: Edited) -> Text { cells.text_of(edited.draft.source) }

test "a ? that's dragged away takes its gap, and a gap that's set by hand stays" {
  draft = Draft(cells_of("a ? b"), :french)
  expect dragged(draft, Span { start: 2, end: 3 }, 5).draft.text() == "a b\u{202f}?"
  pinned = draft.set_by_hand(draft.marks()[0], :no_break_space)
  expect copy_of(keyed(Edited { draft: pinned, caret: 3 }, "<")) == "a\u{a0} b"
}

test "words can be added and changed next to a mark that swallows spaces" {
  expect typed(`"a" b`, 2, " ") == "“a |” b"
  expect typed(`"a" b`, 2, " c") == "“a c|” b"
  expect typed(`"a c" b`, 4, "<d") == "“a d|” b"
  expect typed(`"a c" b`, 2, "<d") == "“d| c” b"
  expect typed("a--b", 1, " c") == "a c|—b"
  expect typed("a - b", 1, " c") == "a c|—b"
  expect typed("a?", 1, " c") == "a c|?"
  expect typed("« a ? »", 3, " c", style: :french) == "«~a c|^?~»"
}

test "a proper mark that's typed directly is left as it is, unless it's a quote" {
  expect typed("", 0, "a—b… 5′ “c”", style: :british) == "a—b… 5′ ‘c’|"
  expect typed("", 0, "Monday – Friday") == "Monday – Friday|"
  expect typed("", 0, `'a’ "b"`, style: :british) == "‘a’ ‘b’|"
}

test "a dash that the keyboard makes of two hyphens is a pause" {
  expect typed("", 0, "so==no", style: :british) == "so~– no|"
  expect typed("", 0, "so—no", style: :british) == "so—no|"
}

fn is_by_hand(edited: Edited) -> Bool { not hand_set(edited.draft.source).is_empty() }

test "a quote is set by hand if it's pasted alone, or typed over just one quote or prime" {
  (draft, text) = (Draft(cells_of(`"a's 'b' 5'1""-`), :french), each("“", "”", "‘", "’", "«", "»"))
  expect draft.text() == "«\u{a0}a’s “b” 5′1\u{2033}\u{a0}»-"
  corrections = [(0, 1), (0, 2), (3, 4), (6, 7), (8, 9), (11, 12), (13, 14), (14, 16), (15, 16)]
  for end in 0..=draft.shown().size {
    for start in 0..=end {
      (span, caret) = (Span { start, end }, Span { start: end, end })
      change = Change { span, text }
      expect is_by_hand(type_in(draft, span, change)) == corrections.has((start, end))
      expect not is_by_hand(type_in(draft, caret, change))
      expect is_by_hand(paste_in(draft, change))
    }
  }
}

test "a dash is set by hand, unless it replaces just a hyphen that wasn't selected" {
  (draft, text) = (Draft(cells_of("a-b"), :british), each("–", "—"))
  for end in 0..=3 {
    for start in 0..=end {
      (span, caret) = (Span { start, end }, Span { start: end, end })
      change = Change { span, text }
      expect is_by_hand(type_in(draft, span, change)) and is_by_hand(paste_in(draft, change))
      expect is_by_hand(type_in(draft, caret, change)) == ((start, end) != (1, 2))
    }
  }
}

test "the quotes of a whole word that a keyboard puts in are straightened too" {
  span = Span { start: 0, end: 0 }
  edited = type_in(Draft([], :american), span, Change { span, text: "“O’Neil’s”" })
  expect edited.draft.source == cells_of(`"O'Neil's"`)
}

test "a quotation can be closed with the mark that's shown, whatever it was opened with" {
  closed = keyed(Edited { draft: Draft(cells_of(`"a`), :british), caret: 2 }, each("'", "\""))
  expect closed.draft.in_style(:american).text() == "“a”"
  expect typed("'a", 3, "\"", style: :french) == "«~a~»|"
  expect typed("'a b'", 3, "'c' ") == "“a ‘c’ |b”"
  habit = keyed(Edited { draft: Draft([], :british), caret: 0 }, `"I'm lil' Al's 'pal'"`)
  expect habit.draft.in_style(:american).text() == "“I’m lil’ Al’s ‘pal’”"
}

test "so can one that was opened with a pair, and a pair can be the mark that's shown" {
  for keys in ["'", "''", "\""] {
    closed = keyed(Edited { draft: Draft(cells_of("''a"), :british), caret: 2 }, keys)
    expect closed.draft.in_style(:american).text() == "“a”"
  }

  expect typed("", 0, "''a 'b,'' c''", style: :british) == "‘a “b,” c’|"
}

test "a pair is typed key by key, and Backspace takes all of it" {
  expect typed("", 0, "Say ''hello''") == "Say “hello”|"
  expect typed("", 0, "Say ''hello''<") == "Say “hello|"
  expect typed("", 0, "Say ''<") == "Say |"
  expect typed("", 0, "Say ‘’hello’’<", style: :french) == "Say «~hello|"
  expect typed("", 0, "'''Emma' is 5'10'',''") == "“‘Emma’ is 5′10\u{2033},”|"
}

test "typing goes on between two single marks that have become a pair" {
  expect typed("Say 'a'.", 6, "<") == "Say “|”."
  expect typed("Say 'a'.", 6, "<b") == "Say “b|”."
  expect typed("Say 'go'", 7, " 'now'") == "Say “go ‘now’|”"
  expect typed("Say 'at 5'", 9, "'2") == "Say “at 5′2|”"
  expect typed("Say ''go''", 7, " 'now'") == "Say “go ‘now’|”"
  expect typed("Say Emma''", 4, "''") == "Say “|Emma”"

  // A rereading shows these four as fewer.
  start = Edited { draft: Draft(cells_of("so 'a' b"), :american), caret: 5 }
  expect cells.text_of(keyed(start, "','''5'''a").draft.source) == "so 'a','''5'''a' b"
}

test "keys that are typed beside a single mark or a pair go in just where a paste would" (
  presses: Presses,
  style: Style,
  moves_stops: Bool,
) {
  set_time_limit(120s)
  choices: List<Text> = ["'", "'", "'", "a", "5", ","]
  keys = presses.map(press => choices[Int(press) % choices.size]).join("")
  (head, tail) = each(("so 'a", "' b"), ("so ''a", "'' b"), ("so ", "'a'"), ("so ", "''a''"))
  draft = Draft(cells_of(head + tail), style, moves_stops: moves_stops)
  edited = keyed(Edited { draft, caret: draft.shown_at(head.size) }, keys)
  expect cells.text_of(edited.draft.source) == head + keys + tail
}

const scraps: List<Text> = [
  "", "", "", " ", " ", "\"", "'", "-", " - ", "...", "?", " !", ":", "%", "a", "s", "5", "é", "\n",
  "—", "«", "’", " kg",
]

fn wording(text: Str) -> List<Char> { text.char_list().filter(char => not signs.is_settable(char)) }

fn hand_set(shown: [Cell]) -> List<Cell> {
  shown.filter(cell => cell.hand is not none and not is_pending(cell)).map(cells.finished)
}

test "through any session, the words are the field's, and only an edit removes a hand-set mark" (
  seed: u32,
) {
  var rng = random.new(seed), latest = Draft([], :american)
  for _ in 0..80 {
    (before, shown) = (latest.text(), latest.cleanup.setting.cells)
    start = rng.below(shown.size + 1)
    span = Span { start, end: min(start + rng.below(2) * rng.below(3), shown.size) }
    text = one_of(edit rng, scraps)
    change = Change { span, text }
    edited = if rng.below(2) == 0 {
      paste_in(latest, change)
    } else {
      type_in(latest, span, change)
    }

    latest = edited.draft.in_style(one_of(edit rng, Style.all))
    kept = hand_set(latest.shown())
    (head, tail) = (hand_set(shown[..span.start]), hand_set(shown[span.end..]))
    expect kept[..head.size] == head and kept[kept.size - tail.size..] == tail

    if rng.below(4) == 0 and latest.mark_beside(none, start, 1) is some(mark) {
      choices = explaining.choices_for(latest, mark)
      latest = if mark.role is :by_hand(_) and rng.below(2) == 0 {
        latest.released(mark)
      } else {
        latest.set_by_hand(mark, one_of(edit rng, choices))
      }
    }

    after = "{before.first_chars(span.start)}{text}{before[before.first_chars(span.end).size..]}"
    expect wording(latest.text()) == wording(after)
    _ = galley.lines_of(latest, queries.queries_of(latest), none)
  }
}

test "a move takes its words and hand-set marks to their new place, and keeps the rest" (
  seed: u32,
  style: Style,
) {
  var rng = random.new(seed), latest = Edited { draft: Draft([], style), caret: 0 }
  for _ in 0..12 {
    end = Span { start: latest.caret, end: latest.caret }
    latest = paste_in(latest.draft, Change { span: end, text: one_of(edit rng, scraps) })
  }

  shown = latest.draft.shown()
  cuts = List.filled_by(3, _ => rng.below(shown.size + 1)).sorted()
  (a, b, c) = (cuts[0], cuts[1], cuts[2])
  swapped = kept(shown[..a] + shown[b..c] + shown[a..b] + shown[c..])
  expect kept(dragged(latest.draft, Span { start: a, end: b }, c).draft.shown()) == swapped
  expect kept(dragged(latest.draft, Span { start: b, end: c }, a).draft.shown()) == swapped
}

fn kept(shown: [Cell]) -> List<Cell> { shown.map(at_rest).filter(is_protected) }

test "a key goes in at the end, even after a dash that a rereading has moved" {
  keys = `"- " --"`
  expect cells.text_of(keyed(Edited { draft: Draft([], :american), caret: 0 }, keys).draft.source)
    == keys
}

test "the caret stays after a stop and a quote that change places, and Backspace takes what's shown" {
  expect typed("", 0, `Bring "a pie",`, moves_stops: true) == "Bring “a pie,”|"
  expect typed("", 0, `Bring "a pie", not "a cake"... please.`, moves_stops: true)
    == "Bring “a pie,” not “a cake”… please.|"
  expect typed("", 0, `Bring "a pie",<`, moves_stops: true) == "Bring “a pie,|"
  expect typed("", 0, `Bring "a pie."`, style: :british, moves_stops: true) == "Bring ‘a pie’.|"
  expect typed("", 0, `Bring "a pie."<`, style: :british, moves_stops: true) == "Bring ‘a pie’|"
  expect typed("", 0, `"Go,"<<`, style: :french, moves_stops: true) == "«~Go|"
}

test "a key goes where the caret is shown, in a row whose stop was moved" {
  expect typed(`so "a", b`, 5, "s", moves_stops: true) == "so “as|,” b"
  expect typed(`so "a", b`, 6, " c", moves_stops: true) == "so “a, c|” b"
  expect typed(`so "a", b`, 6, "<", moves_stops: true) == "so “a|” b"
  expect typed(`so "a," b`, 6, " c", style: :british, moves_stops: true) == "so ‘a’ c|, b"
  expect typed(`so "a," b`, 6, "<", style: :british, moves_stops: true) == "so ‘a|, b"
}

test "an edit or a clip only settles a moved stop as far as it cuts into its row" {
  draft = Draft(cells_of(`"a 'b'", c`), :american, moves_stops: true)
  expect draft.text() == "“a ‘b,’” c"
  for (start, end, source) in [(4, 8, `b'",`), (4, 7, `b',`), (5, 6, ","), (6, 9, `'" `)] {
    expect cells.text_of(clip_of(draft, Span { start, end }).source) == source
  }

  expect cells.text_of(put(draft, Span { start: 7, end: 8 }, []).draft.source) == `"a 'b', c`
}

// Each stop and quote is told from the others, so that an edit can't take the wrong one.
fn skeleton(text: Str) -> Text {
  var rest = ""
  for char in text.chars {
    if not is_space(char) {
      rest.push_char(if family_of(char) is none { char } else { '"' })
    }
  }

  rest
}

test "any span can be replaced or dragged anywhere, among moved stops" {
  (text, style) = (each(`a "b 'c'", d "e."`, `a "b 'c,'" "d".`), each(Style.all))
  draft = Draft(cells_of(text), style, moves_stops: true)
  shown = draft.shown()
  expect not draft.moves().is_empty()
  places = List
    .filled_by(shown.size + 1, at => at)
    .filter(at => { char_at(shown, at - 1) != '«' and char_at(shown, at) != '»' })

  for start in places {
    for end in places.filter(at => at >= start) {
      span = Span { start, end }
      source = cells.text_of(put(draft, span, cells_of("#")).draft.source)
      (head, tail) = source.cut('#')
      expect skeleton(head).char_list().sorted()
        == skeleton(cells.text_of(shown[..start])).char_list().sorted()
      expect skeleton(tail else "").char_list().sorted()
        == skeleton(cells.text_of(shown[end..])).char_list().sorted()
      for to in places.filter(at => at >= end) {
        swapped = shown[..start] + shown[end..to] + shown[start..end] + shown[to..]
        expect kept(dragged(draft, span, to).draft.shown()) == kept(swapped)
      }
    }
  }
}

test "typing goes on between a stop and a quote, though the caret is shown after both" {
  expect typed(`so "a" b`, 5, ",", style: :british, moves_stops: true) == "so ‘a’,| b"
  expect typed(`so "a" b`, 5, ", c", style: :british, moves_stops: true) == "so ‘a, c|’ b"
  expect typed(`so "a" b`, 5, ",<;", style: :british, moves_stops: true) == "so ‘a;|’ b"
  expect typed(`so "3" b`, 6, ".5", style: :french, moves_stops: true) == "so «~3.5|~» b"
  expect typed("I sang.", 6, ` "A"`, moves_stops: true) == "I sang “A.”|"
  expect typed("I sang.", 6, ` "A"<h"`, moves_stops: true) == "I sang “Ah.”|"
  expect typed("I sang.", 6, ` "A" and "B"`, moves_stops: true) == "I sang “A” and “B.”|"
}

test "with stops moving, keys leave the same copy as without, and as a paste would" (
  presses: Presses,
  style: Style,
) {
  set_time_limit(120s)
  choices: List<Text> = ["\"", "\"", "'", ",", ".", ".", " ", " a", " \"", "B"]
  keys = presses.map(press => choices[Int(press) % choices.size]).join("")
  (head, tail) = each(("", ""), (`so "a`, `" b`), ("so", "."))
  draft = Draft(cells_of(head + tail), style)
  caret = draft.shown_at(head.size)
  moving = keyed(Edited { draft: draft.moving_stops(true), caret }, keys)
  expect moving.draft == keyed(Edited { draft, caret }, keys).draft.moving_stops(true)
  if tail.is_empty() and not moving.draft.source.any(cell => cell.is_answer) {
    expect moving.draft == Draft(cells_of(keys), style, moves_stops: true)
  }
}

const stop_scraps: List<Text> = [
  "", "", " ", " a", " a \"b", " 'Cs", "\"", "\"", "'", ",", ",", ".", ".", "\",", ".'", "5", "-",
  "?", "\n", "”", " « d »",
]

test "through any session with stops moving, only an edit removes a stop or a hand-set mark" (
  seed: u32,
) {
  set_time_limit(120s)
  var rng = random.new(seed), latest = Draft(cells_of(`a "b 'c'", d "e."`), :american)
  for _ in 0..30 {
    latest = latest.moving_stops(true)
    (before, shown) = (latest.text(), copy latest.shown())
    start = rng.below(shown.size + 1)
    span = Span { start, end: min(start + rng.below(2) * rng.below(3), shown.size) }
    text = one_of(edit rng, stop_scraps)
    latest = paste_in(latest, Change { span, text }).draft.in_style(one_of(edit rng, Style.all))
    kept = hand_set(latest.shown())
    (head, tail) = (hand_set(shown[..span.start]), hand_set(shown[span.end..]))
    expect kept[..head.size] == head and kept[kept.size - tail.size..] == tail

    stops = latest.marks().filter(placing.is_stop_mark)
    if rng.below(3) == 0 and stops.get(rng.below(stops.size + 1)) is some(stop) {
      side: Sign = if rng.below(2) == 0 { :stop_inside } else { :stop_outside }
      if stop.role is :by_hand(_) and rng.below(2) == 0 {
        latest = placing.given_back(latest, stop).draft
      } else if placing.placed_by_hand(latest, stop, side) is some(placed) {
        latest = placed.draft
      }
    }

    after = "{before.first_chars(span.start)}{text}{before[before.first_chars(span.end).size..]}"
    expect wording(latest.text()).sorted() == wording(after).sorted()
    expect latest.with_source(latest.shown()).shown() == latest.shown()
    for mark in latest.marks().filter(placing.is_stop_mark) {
      expect latest.as_shown(mark) is "," | "."
    }

    _ = galley.lines_of(latest, queries.queries_of(latest), none)
  }
}
