// Two single marks that touch, from the paste to what's shown and listed. An unbreakable space is
// written as ~.
import random
import ./cells { cells_of }
import ./draft { Draft }
import ./drawing { one_of }
import ./edits { put }
import ./galley { count_of }
import ./proofing { pasted, proofed }
import ./queries { queries_of }
import ./signs
import ./spelling { MarkSet, american_marks, british_marks, pair_keys, spelled }
import ./styles { Style }

test "a pair opens and closes as a double quote does, and is counted once" {
  text = "''We won,'' she said. ''It's a fine day.''"
  expect proofed(text) == "“We won,” she said. “It’s a fine day.”"
  expect proofed(text, style: :british) == "‘We won,’ she said. ‘It’s a fine day.’"
  expect proofed(text, style: :french) == "«~We won,~» she said. «~It’s a fine day.~»"
  draft = pasted(text, :american)
  expect (count_of(draft, :quote), count_of(draft, :apostrophe)) == (4, 1)
}

test "its partner may be a real double quote" {
  expect proofed(each(`"We won,'' she said.`, `''We won," she said.`)) == "“We won,” she said."
}

test "a pair means inches in every style" {
  expect proofed("He is 5'10'' tall. Take the 6''-8'' pots.", style: each(Style.all))
    == "He is 5′10\u{2033} tall. Take the 6\u{2033}–8\u{2033} pots."
  expect proofed("'Take the 6'' pots,' she said.") == "“Take the 6\u{2033} pots,” she said."
}

test "of three marks the pair is the outer two, and four are read one by one" {
  expect proofed("''He called it 'a fluke.'''") == "“He called it ‘a fluke.’”"
  expect proofed("''He called it 'a fluke.'''", style: :british) == "‘He called it “a fluke.”’"
  expect proofed("'''Emma' is next,'' she said.") == "“‘Emma’ is next,” she said."
  expect proofed("'''Tis so,''") == "“’Tis so,”"
  expect proofed("''''Go.''''") == "“‘“‘Go.’”’”"
}

test "a pair is listed where a double quote would be" {
  expect proofed("''We won.\n\n''It was fair,'' she said.")
    == "“We won.\n\n“[runs_on]It was fair,” she said."
  expect proofed("''The boys' team won.") == "“[left_open]The boys’ team won."
  expect proofed("We won,'' she said.") == "We won,”[stray] she said."
}

test "a stop crosses a pair" {
  draft = pasted("She sang ''Yesterday'', then ''Michelle''.", :american, moves_stops: true)
  expect proofed("She sang ''Yesterday'', then ''Michelle''.", moves_stops: true)
    == "She sang “Yesterday,” then “Michelle.”"
  expect count_of(draft, :moved) == 2
  expect draft.moving_stops(false).text() == "She sang “Yesterday”, then “Michelle”."
}

test "backticks make no pair, and addresses, tags and code stay as they came" {
  expect proofed("Put `x = ''` in <a title=''>the ''new'' box</a>.")
    == "Put `x = ''` in <a title=''>the “new” box</a>."
  expect proofed("See ''https://a.example/?q=''&b''.") == "See “https://a.example/?q=''&b”."
  expect proofed("``We won,'' she said.") == "``We won,”[stray] she said."
}

test "two marks stay two if each has its own place among single quotes" {
  expect proofed("'It was 'a fluke.''") == "“It was ‘a fluke.’”"
  expect proofed("''Emma' is next,' she said.") == "“‘Emma’ is next,” she said."
  expect proofed("''Tis so,' she said of ''Emma''.") == "“’Tis so,” she said of “Emma”."
  expect proofed(`"We saw 'the Joneses''."`) == "“We saw ‘the Joneses’’.”"
  expect proofed("'We saw Keb''") == "“We saw Keb’”"
  expect proofed("'We won,'' she said.") == "“We won,” she said."
}

const singles: List<Text> = ["'", "‘", "’"]

test "each mark of a pair may be straight or curled either way" {
  spellings = singles.flat_map(first => singles.map(second => first + second))
  for open in spellings + ["\"", "“"] {
    for close in spellings + ["\"", "”"] {
      expect proofed("{open}We won,{close} she said.") == "“We won,” she said."
      expect proofed("{open}We won,{close} she said.", style: :british) == "‘We won,’ she said."
    }
  }

  expect proofed("Take the 6''-8'' pots and a 9’’ pan.", style: each(Style.all))
    == "Take the 6\u{2033}–8\u{2033} pots and a 9\u{2033} pan."
  for (text, shown) in [("a 9’’ pan", "a 9# pan"), ("6’’x8", "6#x8"), ("12’’W", "12#W")] {
    expect proofed(text) == shown.replace("#", "\u{2033}")
  }

  expect proofed("See ‘’60 Minutes’’ with the kids.") == "See “60 Minutes” with the kids."
  expect proofed("‘’See the Joneses’ and ‘Emma’ and Cats’’")
    == "“See the Joneses’ and ‘Emma’ and Cats”"
}

test "the single marks that the page puts side by side are set as before, and stay two" {
  (text, british, american) = each(
    (`"'Tis so," she said.`, "‘’Tis so,’ she said.", "“’Tis so,” she said."),
    ("“’Ave a go,” she said.", "‘’Ave a go,’ she said.", "“’Ave a go,” she said."),
    (`See "the Joneses'".`, "See ‘the Joneses’’.", "See “the Joneses’”."),
    ("“’Tis the Joneses’”", "‘’Tis the Joneses’’", "“’Tis the Joneses’”"),
    (`'So "'tis," I say.'`, "‘So “’tis,” I say.’", "“So ‘’tis,’ I say.”"),
    (`'See "the Joneses'".'`, "‘See “the Joneses’”.’", "“See ‘the Joneses’’.”"),
    (`Type "" or "".`, "Type ‘’ or ‘’.", "Type “” or “”."),
  )
  for copy_text in [text, british, american] {
    expect proofed(copy_text, style: :british) == british and proofed(copy_text) == american
  }

  expect proofed("{british} ''Go.''") == "{american} “Go.”"
}

test "so are those that it doesn't read back as they were meant" {
  expect proofed(`"Jaws"'s cast`, style: :british) == "‘Jaws’’s cast"
  expect proofed(`"Catch-22"'s cast`, style: :british) == "‘Catch-22’’s cast"
  expect proofed(`"lil' and rockin'"`, style: :british) == "‘lil’ and rockin’’"
  expect proofed(`"'Tis so`, style: :british) == "‘[left_open]’Tis so"
  expect proofed(`"Go,"' she said.`, style: :british) == "‘Go,’’[stray] she said."
}

test "two curled marks with no partner are only a pair if the text has another" {
  expect proofed("‘’We won.") == "“[left_open]’We won."
  expect proofed("‘’We won, she said. ‘’Go.’’") == "“[left_open]We won, she said. “Go.”"
}

test "copy is left as it came, if its finished text would be read as pairs" {
  expect proofed("“’Ave a go, lil’”", style: :british) == "“’[unset]Ave a go, lil’”"
}

test "a pair that's set by hand keeps its partner, and is a pair again once it's given back" {
  draft = pasted(each("Say ''hello'' now", "Say ‘’hello’’ now"), :american)
  (index, sign, shown) = each(
    (0, signs.Sign.open_single, "Say ‘hello” now"),
    (1, signs.Sign.close_single, "Say “hello’ now"),
    (1, signs.Sign.straight_double, "Say “hello\" now"),
  )
  pinned = draft.set_by_hand(draft.marks()[index], sign)
  expect pinned.text() == shown
  expect pinned.cleanup.reading.quotations.map(quotation => quotation.is_closed) == [true]
  expect pinned.released(pinned.marks()[index]) == draft
}

test "a mark that's set by hand is never half of a pair" {
  source = cells_of("''the boys") + cells_of("'", hand: :straight_single) + cells_of("''")
  expect Draft(source, :american).text() == "“the boys'”"
  clipped = cells_of("'") + cells_of("’", hand: :apostrophe) + cells_of("Ave a go'")
  expect Draft(clipped, :american).text() == "“’Ave a go”"
}

test "a hand-set double quote doesn't make a pair of an apostrophe and the page's closing mark" {
  draft = pasted(`"the Joneses'"`, :american)
  pinned = draft.set_by_hand(draft.marks()[0], :open_double).in_style(:british)
  expect pinned.text() == "“the Joneses’’" and pinned.cleanup.unset.is_empty()
}

test "in an unset passage a pair stays as it came, and still matches a double quote" {
  draft = pasted(`We played "Keb' Mo' 2'' long ago.`, :british)
  expect draft.text() == `We played "Keb' Mo' 2'' long ago.`
  expect queries_of(draft).map(query => query.concern)
    == queries_of(pasted(`We played "Keb' Mo' 2" long ago.`, :british)).map(query => query.concern)
}

// These are written for `spelled`.
const phrases: List<Text> = [
  "we met", "don't", "the '80s were", "get 'em now", "rock 'n' roll", "the girls' team", "Cats",
  "a 9# pan", "5'10# tall", "6#-8# pots", "Apollo 13", "Go!", "so -- no", "(Emma) won",
  "we read (Emma)", "we read (Emma,)", "see the Joneses'",
]

const endings: List<Text> = [">", ",>", ">,", ".>", ">.", ".\n\n<Yes.>"]

fn drawn_speech(edit rng: random.Rng) -> Text {
  var text = "So"
  for _ in 0..=rng.below(3) {
    words = List.filled_by(1 + rng.below(3), _ => one_of(edit rng, phrases)).join(" and ")
    text.add(" said <{words}{one_of(edit rng, endings)}")
  }

  text
}

// A smart keyboard curls the second mark of an opening pair one way or the other.
const curled_pairs = MarkSet { ..american_marks, outer: ("‘’", "’’"), inches: "’’" }
const keyboards = [pair_keys, curled_pairs, MarkSet { ..curled_pairs, outer: ("‘‘", "’’") }]

test "speeches with pairs are set and listed just as they are with double quotes" {
  set_time_limit(120s)
  var rng = random.new(1)
  for _ in 0..1000 {
    (meant, marks) = (drawn_speech(edit rng), one_of(edit rng, keyboards))
    (style, moves_stops) = (one_of(edit rng, Style.all), rng.below(2) == 0)
    plain = spelled(meant, [MarkSet { ..marks, outer: ("\"", "\""), inches: "\"" }])
    expect proofed(spelled(meant, [marks]), style: style, moves_stops: moves_stops)
      == proofed(plain, style: style, moves_stops: moves_stops)
  }
}

const scraps: List<Text> = [
  "''", "''", "‘’", "’’", "‘‘", "'", "’", "\"", "“", "”", "«", " ", " ", " ", "\n", "-", "--", ".",
  ",", "?", "a", "boys", "tis", "5", "www.a", "/", "`", "<i>",
]

test "in any jumble, whatever is read as one mark comes out as a double quote would" {
  set_time_limit(120s)
  var rng = random.new(1), compared_count = 0
  for _ in 0..2000 {
    jumble = List.filled_by(1 + rng.below(12), _ => one_of(edit rng, scraps)).join("")
    draft = pasted(jumble, one_of(edit rng, Style.all), moves_stops: rng.below(2) == 0)
    var plain = draft.source
    for mark in draft.cleanup.reading.marks.reversed() {
      quotes = List
        .filled_by(mark.end - mark.start, at => mark.start + at)
        .filter(at => family_of(plain[at].char) is not none)
      if quotes.size == 2 {
        plain = plain[..quotes[0]] + cells_of("\"") + plain[quotes[1] + 1..]
      }
    }

    other = draft.with_source(plain)
    expect pasted(draft.text(), draft.style, moves_stops: draft.moves_stops()).text()
      == draft.text()
    if plain == draft.source or not other.cleanup.unset.is_empty() { continue }
    expect draft.text() == other.text()
    expect queries_of(draft).map(query => query.concern)
      == queries_of(other).map(query => query.concern)
    compared_count += 1
  }

  // Reading no pairs would keep that rule.
  expect compared_count >= 500
}

test "a speech that begins or ends with an apostrophe keeps it in each style, from any style" {
  var meant = List<Text>()
  for first in ["We", "'Tis", "'Twas", "'80s hits are", "'Cause it's"] {
    for last in ["so", "the Joneses'", "rockin'"] { meant.push("<{first} {last}>") }
  }

  (outer, inner) = each((0, 1), (1, 0))
  for one in meant {
    for other in meant {
      american = "So <we say {one.replace("<", "(").replace(">", ")")} now> and {other}."
      forms = [american_marks, british_marks].map(marks => spelled(american, [marks]))
      expect pasted(forms[outer], Style.all[inner]).text() == forms[inner]
    }
  }
}

test "an apostrophe that's struck twice is two apostrophes and one guess" {
  expect proofed("''We won,'' she said. It''s fine, don''t worry. Take a 6''x8'' card.")
    == "“We won,” she said. It’’[guess]s fine, don’’[guess]t worry. Take a 6\u{2033}x8\u{2033} card."
  expect proofed("''It''s fine,'' she said.") == "“It’’[guess]s fine,” she said."
  expect proofed("''It''s fine,'' she said.", style: :british) == "‘It’’[guess]s fine,’ she said."
}

test "between two letters, however they're curled, two marks leave the rest as one apostrophe would" {
  (marks, style) = (each(singles) + each(singles), each(Style.all))
  word = each("It#s", "O#Neil", "l#été", "cafe\u{301}#s")
  text = each("@", "@ and @", "''@,'' I say", "'@,' I say", "‘’So @’’", "\"@ won", "a 9'' @")
    .replace("@", word)
  expect proofed(text.replace("#", marks), style: style)
    == proofed(text.replace("#", "'x"), style: style).replace("’x", "’’[guess]")
}

test "taking one of the two out, or setting it by hand, ends the guess" {
  (draft, index) = (pasted("It''s", :american), each(0, 1))
  kept = put(draft, draft.shown_span(draft.marks()[index]), []).draft
  expect kept.text() == "It’s" and queries_of(kept).is_empty()
  expect queries_of(draft.set_by_hand(draft.marks()[index], :apostrophe)).is_empty()
}

test "copy is left as it came, if an opening quote would read as the second of the two" {
  expect proofed(`Voir l'"ami" ici`) == "Voir l’“ami” ici"
  expect proofed(`Voir l'"ami" ici`, style: :british) == `Voir l'"[unset]ami" ici`
}
