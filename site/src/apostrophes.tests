// Copy in which an apostrophe or a measure stands where a quotation mark could.
import random
import ./drawing { one_of }
import ./proofing { pasted, proofed }
import ./styles { Style }

test "two apostrophes aren't made a quotation" {
  expect proofed("In the ‘80s the girls’ team won.") == "In the ’80s the girls’ team won."
  expect proofed("Class of ‘87: bring a 6’ table.") == "Class of ’87: bring a 6′ table."
  expect proofed("Get 'em hot at Chris'.") == "Get ’em hot at Chris’."
  expect proofed("Visit Hawai‘i with the girls’ team.") == "Visit Hawai‘i with the girls’ team."
  expect proofed("fish ‘n’ chips") == "fish ’n’ chips"
}

test "where they could be one, it's listed as a guess" {
  expect proofed("‘Tis the season for kids’ toys.") == "“Tis the season for kids”[guess] toys."
  expect proofed("Jo Doe ‘98 led the girls’ team.") == "Jo Doe “98 led the girls”[guess] team."
  expect proofed("sweet ‘n’ sour") == "sweet “n”[guess] sour"
}

test "a forgotten closing mark isn't hidden by a later apostrophe or measure" {
  expect proofed("He said, 'Wait.\n\nAges 5.\n\nMeet at the Joneses'.")
    == "He said, “Wait.\n\nAges 5.\n\nMeet at the Joneses”[guess]."
  expect proofed("He said, 'Wait. The girls' team won.")
    == "He said, “Wait. The girls”[guess] team won."
  expect proofed(`He said, "Wait. Bring a 9" pan.`) == "He said, “Wait. Bring a 9”[guess] pan."
}

test "a quotation that could end at either of two possessives is listed" {
  expect proofed("See 'Cats' at the Joneses', too.") == "See “Cats’[guess] at the Joneses”, too."
  expect proofed("'The Boys' Club\nChronicles' was a hit.")
    == "“The Boys”[guess] Club\nChronicles’ was a hit."
}

test "a possessive before a comma doesn't end a speech that goes on" {
  expect proofed("‘We went to the Joneses’, and then home,’ she said.")
    == "“We went to the Joneses’[guess], and then home,” she said."
}

test "a title that begins with a number is a quotation, or else a guess" {
  expect proofed("See '12 Days' too.") == "See ’[guess]12 Days’ too."
  expect proofed(`It's in "10 easy steps" too.`, style: :british) == "It’s in ‘10 easy steps’ too."
}

test "the period of a title doesn't end a sentence" {
  expect proofed("See 'Dr. Jones' too.") == "See “Dr.~Jones” too."
}

test "a closing quote after a figure doesn't become a foot mark" {
  expect proofed(`Sign up for "Parents' Night 2027" at the desk.`, style: :british)
    == "Sign up for ‘Parents’ Night 2027’ at the desk."
  expect proofed(`We read "Catch-22" at the Joneses'.`, style: :british)
    == "We read ‘Catch-22’ at the Joneses’."
  expect proofed(`The "Girls' Cup" boat is 12' long.`, style: :british)
    == "The ‘Girls’ Cup’ boat is 12′ long."
  expect proofed(`"Catch-22" and "80s Night"`, style: :british) == "‘Catch-22’ and ‘80s Night’"
}

test "a quotation ends at a figure and not at a possessive, and that's listed as a guess" {
  (open, close) = each(("'", "'"), ("‘", "’"))
  night = "Sign up for {open}Parents{close} Night 2027{close} at the desk."
  expect proofed(night, style: :british) == "Sign up for ‘Parents’[guess] Night 2027’ at the desk."
  expect proofed(night) == "Sign up for “Parents’[guess] Night 2027” at the desk."
  expect proofed("We read {open}Catch-22{close} at the Joneses{close}.")
    == "We read “Catch-22”[guess] at the Joneses’."
}

test "so a curled foot mark can be taken for a closing quote, until it's set by hand" {
  text = "The ‘Osprey’ measures 12’."
  expect proofed(text) == "The “Osprey’[guess] measures 12”."
  draft = pasted(text, :american)
  expect draft.set_by_hand(draft.marks()[2], :prime).text() == "The “Osprey” measures 12′."
}

test "a word processor's ‘ before a clipped word is still an apostrophe" {
  expect proofed("‘The girls’ turn, so get ‘em,’ she said.")
    == "“The girls’ turn, so get ’em,” she said."
  expect proofed("the ‘80s and ‘90s") == "the ’80s and ’90s"
}

test "feet that the copy settles are still feet" {
  text = each(
    "It measures 12’.",
    "The 'Osprey' measures 12'.",
    "The ‘Osprey’ won.\nIt measures 12’.",
    "‘Look!’ It measures 12’.",
    "‘It is 12’ at most,’ he said.",
    "The ‘Girls’ Cup’ boat is 12’ long.",
    "‘a 12’ boat’",
    "'It has a 12' mast and oars'.",
  )
  shown = proofed(text, style: each(Style.all))
  expect shown.contains("12′") and not shown.has('[')
}

test "a quotation keeps its marks round a height, a possessive, an ellipsis or an inner quotation" {
  expect proofed("'I am 6'2', he said.") == "“I am 6′2”, he said."
  expect proofed(`'See "Catch-22" 2027'`) == "“See ‘Catch-22’ 2027”"
  expect proofed("'At the Joneses''") == "“At the Joneses’”"
  expect proofed("Il dit,«... oui»") == "Il dit,“… oui”"
  expect proofed(`"At the Joneses', we read 'Emma' aloud."`, style: :british)
    == "‘At the Joneses’, we read “Emma” aloud.’"
}

// Here < and > are quotation marks, ^ is a foot mark, and every ' is an apostrophe.
const phrases: List<Text> = [
  "we met", "Ann sang", "don't", "the '80s", "class of '87", "Jo Doe '98", "'Tis so", "get 'em",
  "'cause", "fish 'n' chips", "sweet 'n' sour", "Hawai‘i", "the girls' team", "at the Joneses'",
  "rockin' out", "Lil' Al", "a 6^ table", "<Cats>", "<Emma>", "<Catch-22>", "<The Boys' Club>",
  "<Go home,> she said", "\"Emma\"",
]

// Nothing tells these from two apostrophes, so they're always listed.
const doubtful_titles: List<Text> = ["<12 Days>", "in <10 easy steps>", "<Round Trips>"]

const joints: List<Text> = [" ", " and ", ", ", ". So ", ".\n\nSo ", " with\nAnn and "]

// A word processor curls a mark toward the word that it touches, even where that's wrong.
fn as_typed(meant: Str, is_curled: Bool) -> Text {
  straight = meant.replace("<", "'").replace(">", "'").replace("^", "'")
  if is_curled { curled(straight.replace(" '", " ‘").replace("'", "’")) } else { straight }
}

fn as_meant(meant: Str) -> Text {
  curled(meant).replace("'", "’").replace("<", "“").replace(">", "”").replace("^", "′")
}

fn curled(text: Str) -> Text { text.replace(" \"", " “").replace("\"", "”") }

fn drawn_copy(edit rng: random.Rng, start: Str) -> Text {
  choices = phrases + doubtful_titles
  var text = "{start}"
  for _ in 0..=rng.below(4) {
    text.add("{one_of(edit rng, joints)}{one_of(edit rng, choices)}")
  }

  "{text}."
}

test "every mark is read as its writer meant, or else something is listed" {
  set_time_limit(120s)
  var rng = random.new(1), others = 0, unlisted = 0
  for _ in 0..3000 {
    meant = drawn_copy(edit rng, "Yes")
    shown = proofed(as_typed(meant, rng.below(2) == 0))
    if not doubtful_titles.any(title => meant.contains(title)) { others += 1 }
    if shown.has('[') { continue }
    unlisted += 1
    expect shown == as_meant(meant)
  }

  // A page that queried every text would be of no use.
  expect 3 * unlisted > 2 * others
}

test "a quotation that's left open is never passed over, whatever comes after it" {
  set_time_limit(120s)
  var rng = random.new(1)
  for _ in 0..3000 {
    shown = proofed(as_typed(drawn_copy(edit rng, "He said, <Wait. Then"), rng.below(2) == 0))
    expect shown.has('[')
  }
}
