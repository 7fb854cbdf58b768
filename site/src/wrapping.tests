// Quotations whose lines an e-mail has broken. An unbreakable space is written as ~.
import random
import ./drawing { one_of }
import ./proofing { pasted, proofed }
import ./queries { queries_of }
import ./spelling { american_marks, british_marks, double_keys, single_keys }
import ./styles { Style }

test "a quotation runs on past a possessive, to an inner one in a later paragraph" {
  gap = each("\n", "\n\n")
  sang = "\"The girls' team sang{gap}'We Are the Champions' on the bus,\" she said."
  expect proofed("It's on--come early.\n\n{sang}", style: :british)
    == "It’s on~– come early.\n\n‘The girls’ team sang{gap}“We Are the Champions” on the bus,’ she said."
  won = "\"The girls' team won.{gap}They said 'hooray' all night,\" she said."
  expect proofed(won, style: :british)
    == "‘The girls’ team won.{gap}They said “hooray” all night,’ she said."
  twice = "\"The girls' team won.{gap}We sang 'Hooray' at the Joneses', too,\" she said."
  expect proofed(twice, style: :british)
    == "‘The girls’ team won.{gap}We sang “Hooray” at the Joneses’, too,’ she said."
}

// A possessive before a comma or a line end looks just like the end of an inner quotation, so those
// only come before the first.
const speech_beginnings: List<Text> = ["So", "The girls' team", "At the Joneses',"]

const spoken_phrases: List<Text> = [
  "Ann", "sang", "don't", "the girls'~team", "goin' Home", "the '90s", "2027",
  "'We Are the Champions'", "'Emma'", "'The Boys' Club'", "'Catch-22'", "won. Then",
]

test "a speech is set the same wherever an e-mail breaks its lines" {
  set_time_limit(120s)
  var rng = random.new(1)
  for _ in 0..300 {
    words = List.filled_by(1 + rng.below(6), _ => one_of(edit rng, spoken_phrases))
    ending = one_of(edit rng, [",\"", " all night\","])
    beginning = one_of(edit rng, speech_beginnings)
    speech = "\"{beginning} {words.join(" ")} too{ending} she said."
    gaps = List.filled_by(speech.size, _ => one_of(edit rng, [" ", " ", "\n", "\n\n"]))
    for style in Style.all {
      expect pasted(wrapped(speech, gaps), style).text()
        == wrapped(pasted(speech, style).text(), gaps)
    }
  }
}

const title_beginnings: List<Text> = [
  "The Summer", "the girls' night", "Parents' Night", "goin' Home",
]

const title_middles: List<Text> = ["Ann", "sang", "of", "don't", "the boys' team", "goin' on"]
const title_endings: List<Text> = ["in York", "of 1985", "out", "Out", "13", "Catch-22", "Out!"]

test "so is a title, whatever marks it came in and however it ends" {
  set_time_limit(120s)
  var rng = random.new(1)
  for _ in 0..600 {
    words = [one_of(edit rng, title_beginnings)]
      + List.filled_by(rng.below(3), _ => one_of(edit rng, title_middles))
      + [one_of(edit rng, title_endings)]
    quotes = one_of(edit rng, [double_keys, single_keys, american_marks, british_marks])
    title = words.join(" ").replace("'", quotes.apostrophe)
    text = "She called it {quotes.opening(0)}{title}{quotes.closing(0)}{one_of(edit rng, [" at first.", ".", ", too."])}"
    gaps = List.filled_by(text.size, _ => one_of(edit rng, [" ", " ", "\n", "\n\n"]))
    for style in Style.all {
      draft = pasted(wrapped(text, gaps), style)
      expect draft.text() == wrapped(pasted(text, style).text(), gaps)
      expect not queries_of(draft).any(query => query.concern.is_fault)
    }
  }
}

fn wrapped(text: Str, gaps: [Str]) -> Text {
  var lines = ""
  for index, word in text.split(' ').list() { lines.add("{word}{gaps[index]}") }
  lines
}

test "a quotation that runs on past a possessive is a guess, unless all three hints agree" {
  expect proofed("‘The girls’ team sang\n“Hooray” on the bus,’ she said.")
    == "“The girls’ team sang\n‘Hooray’ on the bus,” she said."
  expect proofed("'The girls' team sang\n\"Hooray\" on the bus,' she said.")
    == "“The girls’[guess] team sang\n‘Hooray’ on the bus,” she said."
  expect proofed("‘The girls’ team sang\n“Hooray” on the bus’, she said.")
    == "“The girls’[guess] team sang\n‘Hooray’ on the bus”, she said."
  expect proofed("‘The girls’ team won.\n“Hooray” was the word,’ she said.")
    == "“The girls’[guess] team won.\n‘Hooray’ was the word,” she said."
}

test "a title that ends in s isn't run on to a later apostrophe or slip" {
  expect proofed("See ‘Cats’ first.\nWe sang “Memory” at the Joneses’.")
    == "See “Cats” first.\nWe sang “Memory” at the Joneses’."
  expect proofed("See ‘Cats’ first.\nWe sang “Memory” with lil’ Al.")
    == "See “Cats” first.\nWe sang “Memory” with lil’ Al."
  expect proofed("‘Cats’ comes to town\n“Go,” said the girls’ coach.")
    == "“Cats” comes to town\n“Go,” said the girls’ coach."
  expect proofed("‘Cats’ comes to town\nI loved \"Emma\" a lot,' she said.")
    == "“Cats” comes to town\nI loved “Emma” a lot,’[stray] she said."
  expect proofed("‘Cats’ comes to town\nWe heard “Blues” by Keb’ Mo’.")
    == "“Cats” comes to town\nWe heard “Blues” by Keb’ Mo’."
  expect proofed("See 'Cats' first.\nI loved \"Emma\" a lot,' she said.")
    == "See “Cats” first.\nI loved “Emma” a lot,’[stray] she said."
}

test "a line may end inside an inner quotation" {
  expect proofed("\"We saw 'The Boys'\nClub' on the bus,\" she said.")
    == "“We saw ‘The Boys’[guess]\nClub’ on the bus,” she said."
  expect proofed("\"We sang 'We Are the\nChampions' on the bus,\" she said.")
    == "“We sang ‘We Are the\nChampions’ on the bus,” she said."
  expect proofed("\"We saw 'Apollo\n13' on the bus,\" she said.", style: :british)
    == "‘We saw “Apollo\n13” on the bus,’ she said."
}

test "a curled title isn't run on through someone else's straight copy" {
  expect proofed("See ‘Cats’ first.\nWe read \"Emma\" aloud.\nIt’s late,’ she said.")
    == "See “Cats” first.\nWe read “Emma” aloud.\nIt’s late,’[stray] she said."
}

test "a wrapped quotation may end in a figure, or in s" {
  gap = each("\n", "\n\n")
  (open, close) = each(("\"", "\""), ("'", "'"), ("“", "”"), ("‘", "’"))
  summer = "He wrote {open}The Summer of{gap}1985{close} last year."
  expect proofed(summer) == "He wrote “The Summer of{gap}1985” last year."
  expect proofed(summer, style: :british) == "He wrote ‘The Summer of{gap}1985’ last year."
  expect proofed(summer, style: :french) == "He wrote «~The Summer of{gap}1985~» last year."
  expect proofed("We saw {open}Apollo{gap}13{close} twice.")
    == "We saw “Apollo{gap}13”[guess] twice."
  expect proofed("We sang 'We Are the{gap}Champions' twice.")
    == "We sang “We Are the{gap}Champions”[guess] twice."
}

test "a quotation that's left open isn't closed by a later length or possessive" {
  expect proofed("\"Bake Sale\nBring a 9\" pan.") == "“[left_open]Bake Sale\nBring a 9\u{2033} pan."
  expect proofed("He said, \"Wait.\nBring two 9\" pans.")
    == "He said, “[left_open]Wait.\nBring two 9\u{2033} pans."
  expect proofed("\"Bake Sale\nBring two 9\" pans.")
    == "“[left_open]Bake Sale\nBring two 9\u{2033} pans."
  expect proofed("'Bake Sale\nThe girls' team won.")
    == "“[left_open]Bake Sale\nThe girls’ team won."
}

test "nor by a figure at the far end of a long list" {
  list = "Ann Lee\n".repeat(130)
  expect proofed("He said \"Wait\n{list}In 1985\"")
    == "He said “[left_open]Wait\n{list}In 1985\u{2033}"
}

test "a wrapped quotation runs on past a possessive or a length, and that's listed" {
  gap = each("\n", "\n\n")
  (open, close) = each(("'", "'"), ("‘", "’"))
  night = "She called it {open}the girls{close} night in{gap}York{close} at first."
  expect proofed(night) == "She called it “the girls’[guess] night in{gap}York” at first."
  expect proofed(night, style: :british)
    == "She called it ‘the girls’[guess] night in{gap}York’ at first."
  expect proofed(night, style: :french)
    == "She called it «~the girls’[guess] night in{gap}York~» at first."
  expect proofed("See {open}Parents{close} Night in{gap}2027{close} too.")
    == "See “Parents’[guess] Night in{gap}2027” too."
  expect proofed("See {open}a 12{close} boat in{gap}York{close} too.")
    == "See “a 12′[guess] boat in{gap}York” too."
  expect proofed("See {open}the girls{close}\nnight out{close} too.")
    == "See “the girls’\nnight out” too."
}

test "a title that might have run on is listed, though it's taken to end" {
  expect proofed("See 'Cats' with\nKeb' Mo' tonight.")
    == "See “Cats”[guess] with\nKeb’ Mo’ tonight."
  expect proofed("See 'Cats' at the\nJoneses'.") == "See “Cats”[guess] at the\nJoneses’."
  expect proofed("See 'Cats' first.\nBring your lil' dog.")
    == "See “Cats”[guess] first.\nBring your lil’ dog."
  expect proofed("‘Cats’ comes to town\nThe stage is 12’ across.")
    == "“Cats”[guess] comes to town\nThe stage is 12′ across."
  expect proofed("'Cats' comes to town\nMeet lil' Al.") == "“Cats” comes to town\nMeet lil’ Al."
}
