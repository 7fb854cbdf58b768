// Everyday copy, from the paste to what's shown and listed. An unbreakable space is written as ~.
import random
import ./drawing { one_of }
import ./proofing { pasted, proofed }
import ./queries { queries_of }
import ./spelling { american_marks, british_marks, double_keys, single_keys, unpaired_sets }
import ./styles { Style }

test "a closing quote after a figure doesn't become a foot mark" {
  expect proofed(`Sign up for "Parents' Night 2027" at the desk.`, style: :british)
    == "Sign up for ‘Parents’ Night 2027’ at the desk."
  expect proofed(`We read "Catch-22" at the Joneses'.`, style: :british)
    == "We read ‘Catch-22’ at the Joneses’."
  expect proofed(`The "Girls' Cup" boat is 12' long.`, style: :british)
    == "The ‘Girls’ Cup’ boat is 12′ long."
  expect proofed(`"Catch-22" and "80s Night"`, style: :british) == "‘Catch-22’ and ‘80s Night’"
}

test "a quotation ends at a figure and not at a possessive, and that's listed as a guess" {
  (open, close) = each(("'", "'"), ("‘", "’"))
  night = "Sign up for {open}Parents{close} Night 2027{close} at the desk."
  expect proofed(night, style: :british) == "Sign up for ‘Parents’[guess] Night 2027’ at the desk."
  expect proofed(night) == "Sign up for “Parents’[guess] Night 2027” at the desk."
  expect proofed("We read {open}Catch-22{close} at the Joneses{close}.")
    == "We read “Catch-22”[guess] at the Joneses’."
}

test "so a curled foot mark can be taken for a closing quote, until it's set by hand" {
  text = "The ‘Osprey’ measures 12’."
  expect proofed(text) == "The “Osprey’[guess] measures 12”."
  draft = pasted(text, :american)
  expect draft.set_by_hand(draft.marks()[2], :prime).text() == "The “Osprey” measures 12′."
}

test "a word processor's ‘ before a clipped word is still an apostrophe" {
  expect proofed("‘The girls’ turn, so get ‘em,’ she said.")
    == "“The girls’ turn, so get ’em,” she said."
  expect proofed("the ‘80s and ‘90s") == "the ’80s and ’90s"
}

test "feet that the copy settles are still feet" {
  text = each(
    "It measures 12’.",
    "The 'Osprey' measures 12'.",
    "The ‘Osprey’ won.\nIt measures 12’.",
    "‘Look!’ It measures 12’.",
    "‘It is 12’ at most,’ he said.",
    "The ‘Girls’ Cup’ boat is 12’ long.",
    "‘a 12’ boat’",
    "'It has a 12' mast and oars'.",
  )
  shown = proofed(text, style: each(Style.all))
  expect shown.contains("12′") and not shown.has('[')
}

test "a quotation keeps its marks round a height, a possessive, an ellipsis or an inner quotation" {
  expect proofed("'I am 6'2', he said.") == "“I am 6′2”, he said."
  expect proofed(`'See "Catch-22" 2027'`) == "“See ‘Catch-22’ 2027”"
  expect proofed("'At the Joneses''") == "“At the Joneses’”"
  expect proofed("Il dit,«... oui»") == "Il dit,“… oui”"
  expect proofed(`"At the Joneses', we read 'Emma' aloud."`, style: :british)
    == "‘At the Joneses’, we read “Emma” aloud.’"
}

// The text in each style that leaves it unset, or writes a mark as something that it isn't.
fn miswritten(text: Str) -> List<Text> {
  Style.all.filter_map(style => {
    draft = pasted(text, style)
    is_right = draft.marks().all(mark => draft.as_shown(mark) == style.sign_for(mark.role).text)
    if is_right and draft.cleanup.unset.is_empty() { none } else { "{style.name}: {draft.text()}" }
  })
}

fn drawn_notice(seed: u32, phrases: [Text], max_depth: Int) -> Text {
  var rng = random.new(seed), text = "See", depth = 0
  quotes = one_of(edit rng, unpaired_sets)
  for _ in 0..=rng.below(10) {
    phrase = one_of(edit rng, phrases)
    match rng.below(7) {
      0 | 1 if depth < max_depth => {
        text.add(" {quotes.opening(depth)}{phrase}")
        depth += 1
      }
      2 | 3 if depth > 0 => {
        depth -= 1
        text.add(quotes.closing(depth))
      }
      4 => text.add(", {phrase}")
      else => text.add(" {phrase}")
    }
  }

  for open in reverse 0..depth { text.add(quotes.closing(open)) }
  "{text}."
}

const everyday_phrases: List<Text> = [
  "fair", "cats", "cabin", "don't", "girls'", "goin'", "the '90s", "rock 'n' roll", "80s night",
  "2027", "Catch-22", "a 10", "long", "a 12' boat", "9\" pan", "6'2", "6'2\"", "up - down", "4-5",
]

// A few notices aren't read that way, since the last mark of "6'2" is taken for inches, say.
fn is_balanced(text: Str) -> Bool {
  reading = pasted(text, :american).cleanup.reading
  reading.quotations.all(quotation => quotation.is_closed)
    and reading.marks.all(mark => mark.role is not :stray(_))
}

test "each mark in a notice is written as what the page says it is" {
  set_time_limit(120s)
  notices = List.filled_by(2000, seed => drawn_notice(u32(seed), everyday_phrases, 2))
  balanced = notices.filter(notice => is_balanced(notice))
  expect balanced.size > 1800
  for notice in balanced { expect miswritten(notice) == [] }
}

test "so is each mark near a clipped word that the page doesn't know" {
  phrases: List<Text> = ["Keb'", "girls'", "fair", "2027", "Catch-22", "a 12' boat"]
  for seed in 0..500 { expect miswritten(drawn_notice(u32(seed), phrases, 1)) == [] }
}

const figures: List<Text> = ["word", "5", "-3", "1990", "10%", "20 %", "5 kg", "9\"", "Dr. Ng"]

const links: List<Text> = [
  " ", "-", " - ", "--", " -- ", " – ", "– ", "—", "...", "? ", " : ", "\n",
]

const last_marks: List<Text> = [
  "", ".", "?", "-", " -", "--", " –", "—", "...", " - ", "- ", " ... ",
]

test "a speech may end in a spaced dash" {
  speech = `"I was going to - " she said.`
  expect proofed(speech) == "“I was going to—” she said."
  expect proofed(speech, style: :french) == "«~I was going to—~» she said."
}

// The cleanup leaves a passage in which it would miswrite one, so this looks for such passages.
test "everyday dashes, primes and spaces never leave a passage unset" {
  set_time_limit(120s)
  var rng = random.new(1)
  for _ in 0..2000 {
    quotes = one_of(edit rng, unpaired_sets)
    speech = [figures, links, figures, last_marks].map(choices => one_of(edit rng, choices))
    text =
      "{quotes.opening(0)}So {speech.join("")}{quotes.closing(0)}{one_of(edit rng, links)}she said."
    for style in Style.all {
      expect (text, pasted(text, style).cleanup.unset) == (text, [])
    }
  }
}

test "a dash before a negative number is a pause" {
  expect proofed("Cold - -3") == "Cold—−3"
  expect proofed("Cold - -3", style: :british) == "Cold~– −3"
}

test "a hyphen that comes out as a dash is read as one" {
  expect proofed("'But I-' she said.") == "“But I—” she said."
  expect proofed("'But I-' she said.", style: :british) == "‘But I–’ she said."
  expect proofed("« But I- » and « un- »") == "“But I—” and “un-”"
  expect proofed(`"But I--"--she stopped.`, style: :british) == "‘But I–’~– she stopped."
  expect proofed(`"No--I-"`, style: :british) == "‘No~– I–’" and proofed(`"No--I-"`) == "“No—I—”"
  expect proofed("20 %-30 %", style: :french) == "20\u{202f}%–30\u{202f}%"
  expect proofed("Kids—5-12 only...6-8...or 9") == "Kids—5–12 only…6–8…or 9"
}

test "a quoted list of prefixes keeps its last hyphen" {
  expect proofed("the 'pre- and post-' forms") == "the “pre- and post-” forms"
}

test "so does any list of prefixes, in any marks, but not a speech that breaks off" {
  (quotes, style) = (each(unpaired_sets), each(Style.all))
  list = "{each("", "all ", "ante-, ")}pre-{each(" and", " or", " to", ",", ", and")} post-"
  expect proofed("the {quotes.opening(0)}{list}{quotes.closing(0)} forms", style: style)
    .contains(list)
  expect not proofed("{quotes.opening(0)}You and I-{quotes.closing(0)} he said", style: style)
    .has('-')
}

test "a word processor's spaced en dash can be a range" {
  expect proofed("Open Monday – Friday, 9 a.m. – 5 p.m., 1990 – 1995.", style: each(Style.all))
    == "Open Monday–Friday, 9~a.m.–5~p.m., 1990–1995."
}

test "the page's own British pause stays a pause" {
  british = proofed("We met on Monday--Friday was full.", style: :british)
  expect british == "We met on Monday~– Friday was full."
  expect proofed(british) == "We met on Monday—Friday was full."
}

const dash_neighbors: List<Text> = [
  "word", `"word"`, "Monday", "May 3", "5 June", "1990", "9 a.m.", "7:30", "5pm", "pages 4", "20",
  "$10", "3 = 4", "-3",
]

test "a spaced en dash is set and queried just as a spaced hyphen is" {
  (before, after, style) = (each(dash_neighbors), each(dash_neighbors), each(Style.all))
  expect proofed("{before} – {after}", style: style) == proofed("{before} - {after}", style: style)
}

test "an en dash after an unbreakable space is a pause, whatever it's between" {
  (before, after) = (each(dash_neighbors), each(dash_neighbors))
  expect proofed("{before}~– {after}") == "{proofed(before)}—{proofed(after)}"
}

test "spaced days, hours and sums are ranges, and a bare day or hour is a guess" {
  expect proofed("The fair is March 3 - 5, from 7:30 - 9 p.m., and costs $10 - $15.")
    == "The fair is March 3–[guess]5, from 7:30–9~p.m., and costs $10–$15."
  expect proofed("Come 1 – 3 March, from 6 - 8pm.", style: :british)
    == "Come 1–[guess]3 March, from 6–[guess]8pm."
}

test "a date and then a time is guessed to be a pause" {
  expect proofed("March 3 - 7 p.m. in the hall. Week 1 – 20 came.")
    == "March 3—[guess]7~p.m. in the hall. Week 1—[guess]20 came."
}

test "one and a half isn't a range" {
  text = `Add 1-1/2 cups, then 1/2-3/4 cup, to an 8-1/2" pan. Closed 12/24-12/26.`
  expect proofed(text, style: each(Style.all))
    == "Add 1-1/2 cups, then 1/2–3/4 cup, to an 8-1/2\u{2033} pan. Closed 12/24–12/26."
}

test "a quotation runs on past a possessive, to an inner one in a later paragraph" {
  gap = each("\n", "\n\n")
  sang = "\"The girls' team sang{gap}'We Are the Champions' on the bus,\" she said."
  expect proofed("It's on--come early.\n\n{sang}", style: :british)
    == "It’s on~– come early.\n\n‘The girls’ team sang{gap}“We Are the Champions” on the bus,’ she said."
  won = "\"The girls' team won.{gap}They said 'hooray' all night,\" she said."
  expect proofed(won, style: :british)
    == "‘The girls’ team won.{gap}They said “hooray” all night,’ she said."
  twice = "\"The girls' team won.{gap}We sang 'Hooray' at the Joneses', too,\" she said."
  expect proofed(twice, style: :british)
    == "‘The girls’ team won.{gap}We sang “Hooray” at the Joneses’, too,’ she said."
}

// A possessive before a comma or a line end looks just like the end of an inner quotation, so those
// only come before the first.
const speech_beginnings: List<Text> = ["So", "The girls' team", "At the Joneses',"]

const spoken_phrases: List<Text> = [
  "Ann", "sang", "don't", "the girls'~team", "goin' Home", "the '90s", "2027",
  "'We Are the Champions'", "'Emma'", "'The Boys' Club'", "'Catch-22'", "won. Then",
]

test "a speech is set the same wherever an e-mail breaks its lines" {
  set_time_limit(120s)
  var rng = random.new(1)
  for _ in 0..300 {
    words = List.filled_by(1 + rng.below(6), _ => one_of(edit rng, spoken_phrases))
    ending = one_of(edit rng, [",\"", " all night\","])
    beginning = one_of(edit rng, speech_beginnings)
    speech = "\"{beginning} {words.join(" ")} too{ending} she said."
    gaps = List.filled_by(speech.size, _ => one_of(edit rng, [" ", " ", "\n", "\n\n"]))
    for style in Style.all {
      expect pasted(wrapped(speech, gaps), style).text()
        == wrapped(pasted(speech, style).text(), gaps)
    }
  }
}

const title_beginnings: List<Text> = [
  "The Summer", "the girls' night", "Parents' Night", "goin' Home",
]

const title_middles: List<Text> = ["Ann", "sang", "of", "don't", "the boys' team", "goin' on"]
const title_endings: List<Text> = ["in York", "of 1985", "out", "Out", "13", "Catch-22", "Out!"]

test "so is a title, whatever marks it came in and however it ends" {
  set_time_limit(120s)
  var rng = random.new(1)
  for _ in 0..600 {
    words = [one_of(edit rng, title_beginnings)]
      + List.filled_by(rng.below(3), _ => one_of(edit rng, title_middles))
      + [one_of(edit rng, title_endings)]
    quotes = one_of(edit rng, [double_keys, single_keys, american_marks, british_marks])
    title = words.join(" ").replace("'", quotes.apostrophe)
    text = "She called it {quotes.opening(0)}{title}{quotes.closing(0)}{one_of(edit rng, [" at first.", ".", ", too."])}"
    gaps = List.filled_by(text.size, _ => one_of(edit rng, [" ", " ", "\n", "\n\n"]))
    for style in Style.all {
      draft = pasted(wrapped(text, gaps), style)
      expect draft.text() == wrapped(pasted(text, style).text(), gaps)
      expect not queries_of(draft).any(query => query.concern.is_fault)
    }
  }
}

fn wrapped(text: Str, gaps: [Str]) -> Text {
  var lines = ""
  for index, word in text.split(' ').list() { lines.add("{word}{gaps[index]}") }
  lines
}

test "a quotation that runs on past a possessive is a guess, unless all three hints agree" {
  expect proofed("‘The girls’ team sang\n“Hooray” on the bus,’ she said.")
    == "“The girls’ team sang\n‘Hooray’ on the bus,” she said."
  expect proofed("'The girls' team sang\n\"Hooray\" on the bus,' she said.")
    == "“The girls’[guess] team sang\n‘Hooray’ on the bus,” she said."
  expect proofed("‘The girls’ team sang\n“Hooray” on the bus’, she said.")
    == "“The girls’[guess] team sang\n‘Hooray’ on the bus”, she said."
  expect proofed("‘The girls’ team won.\n“Hooray” was the word,’ she said.")
    == "“The girls’[guess] team won.\n‘Hooray’ was the word,” she said."
}

test "a title that ends in s isn't run on to a later apostrophe or slip" {
  expect proofed("See ‘Cats’ first.\nWe sang “Memory” at the Joneses’.")
    == "See “Cats” first.\nWe sang “Memory” at the Joneses’."
  expect proofed("See ‘Cats’ first.\nWe sang “Memory” with lil’ Al.")
    == "See “Cats” first.\nWe sang “Memory” with lil’ Al."
  expect proofed("‘Cats’ comes to town\n“Go,” said the girls’ coach.")
    == "“Cats” comes to town\n“Go,” said the girls’ coach."
  expect proofed("‘Cats’ comes to town\nI loved \"Emma\" a lot,' she said.")
    == "“Cats” comes to town\nI loved “Emma” a lot,’[stray] she said."
  expect proofed("‘Cats’ comes to town\nWe heard “Blues” by Keb’ Mo’.")
    == "“Cats” comes to town\nWe heard “Blues” by Keb’ Mo’."
  expect proofed("See 'Cats' first.\nI loved \"Emma\" a lot,' she said.")
    == "See “Cats” first.\nI loved “Emma” a lot,’[stray] she said."
}

test "a line may end inside an inner quotation" {
  expect proofed("\"We saw 'The Boys'\nClub' on the bus,\" she said.")
    == "“We saw ‘The Boys’[guess]\nClub’ on the bus,” she said."
  expect proofed("\"We sang 'We Are the\nChampions' on the bus,\" she said.")
    == "“We sang ‘We Are the\nChampions’ on the bus,” she said."
  expect proofed("\"We saw 'Apollo\n13' on the bus,\" she said.", style: :british)
    == "‘We saw “Apollo\n13” on the bus,’ she said."
}

test "opening hours are ranges, however each time is written" {
  hours = "Open 10 a.m. - noon, noon – 2 p.m., 9am - 5 p.m., 9 a.m.-5pm and 8 p.m.-midnight."
  expect proofed(hours, style: each(Style.all))
    == "Open 10~a.m.–noon, noon–2~p.m., 9am–5~p.m., 9~a.m.–5pm and 8~p.m.–midnight."
  expect proofed("Come 10:30 - noon or 9 - noon, or Noon-2 p.m., or 11am - 12 noon.")
    == "Come 10:30–noon or 9–[guess]noon, or Noon–2~p.m., or 11am–12 noon."
}

test "noon makes no range with a date, or as part of a word" {
  expect proofed("March 3 - noon in the hall. Sunday afternoon - 2 p.m. sharp. A noon-hour talk.")
    == "March 3—noon in the hall. Sunday afternoon—2~p.m. sharp. A noon-hour talk."
}

test "a curled title isn't run on through someone else's straight copy" {
  expect proofed("See ‘Cats’ first.\nWe read \"Emma\" aloud.\nIt’s late,’ she said.")
    == "See “Cats” first.\nWe read “Emma” aloud.\nIt’s late,’[stray] she said."
}

test "a wrapped quotation may end in a figure, or in s" {
  gap = each("\n", "\n\n")
  (open, close) = each(("\"", "\""), ("'", "'"), ("“", "”"), ("‘", "’"))
  summer = "He wrote {open}The Summer of{gap}1985{close} last year."
  expect proofed(summer) == "He wrote “The Summer of{gap}1985” last year."
  expect proofed(summer, style: :british) == "He wrote ‘The Summer of{gap}1985’ last year."
  expect proofed(summer, style: :french) == "He wrote «~The Summer of{gap}1985~» last year."
  expect proofed("We saw {open}Apollo{gap}13{close} twice.")
    == "We saw “Apollo{gap}13”[guess] twice."
  expect proofed("We sang 'We Are the{gap}Champions' twice.")
    == "We sang “We Are the{gap}Champions”[guess] twice."
}

test "a quotation that's left open isn't closed by a later length or possessive" {
  expect proofed("\"Bake Sale\nBring a 9\" pan.") == "“[left_open]Bake Sale\nBring a 9\u{2033} pan."
  expect proofed("He said, \"Wait.\nBring two 9\" pans.")
    == "He said, “[left_open]Wait.\nBring two 9\u{2033} pans."
  expect proofed("\"Bake Sale\nBring two 9\" pans.")
    == "“[left_open]Bake Sale\nBring two 9\u{2033} pans."
  expect proofed("'Bake Sale\nThe girls' team won.")
    == "“[left_open]Bake Sale\nThe girls’ team won."
}

test "nor by a figure at the far end of a long list" {
  list = "Ann Lee\n".repeat(130)
  expect proofed("He said \"Wait\n{list}In 1985\"")
    == "He said “[left_open]Wait\n{list}In 1985\u{2033}"
}

test "a wrapped quotation runs on past a possessive or a length, and that's listed" {
  gap = each("\n", "\n\n")
  (open, close) = each(("'", "'"), ("‘", "’"))
  night = "She called it {open}the girls{close} night in{gap}York{close} at first."
  expect proofed(night) == "She called it “the girls’[guess] night in{gap}York” at first."
  expect proofed(night, style: :british)
    == "She called it ‘the girls’[guess] night in{gap}York’ at first."
  expect proofed(night, style: :french)
    == "She called it «~the girls’[guess] night in{gap}York~» at first."
  expect proofed("See {open}Parents{close} Night in{gap}2027{close} too.")
    == "See “Parents’[guess] Night in{gap}2027” too."
  expect proofed("See {open}a 12{close} boat in{gap}York{close} too.")
    == "See “a 12′[guess] boat in{gap}York” too."
  expect proofed("See {open}the girls{close}\nnight out{close} too.")
    == "See “the girls’\nnight out” too."
}

test "a title that might have run on is listed, though it's taken to end" {
  expect proofed("See 'Cats' with\nKeb' Mo' tonight.")
    == "See “Cats”[guess] with\nKeb’ Mo’ tonight."
  expect proofed("See 'Cats' at the\nJoneses'.") == "See “Cats”[guess] at the\nJoneses’."
  expect proofed("See 'Cats' first.\nBring your lil' dog.")
    == "See “Cats”[guess] first.\nBring your lil’ dog."
  expect proofed("‘Cats’ comes to town\nThe stage is 12’ across.")
    == "“Cats”[guess] comes to town\nThe stage is 12′ across."
  expect proofed("'Cats' comes to town\nMeet lil' Al.") == "“Cats” comes to town\nMeet lil’ Al."
}
