// Drawn notices of everyday copy, none of which may be left unset or miswritten.
import random
import ./drawing { one_of }
import ./proofing { pasted }
import ./spelling { unpaired_sets }
import ./styles { Style }

// The text in each style that leaves it unset, or writes a mark as something that it isn't.
fn miswritten(text: Str) -> List<Text> {
  Style.all.filter_map(style => {
    draft = pasted(text, style)
    is_right = draft.marks().all(mark => draft.as_shown(mark) == style.sign_for(mark.role).text)
    if is_right and draft.cleanup.unset.is_empty() { none } else { "{style.name}: {draft.text()}" }
  })
}

fn drawn_notice(seed: u32, phrases: [Text], max_depth: Int) -> Text {
  var rng = random.new(seed), text = "See", depth = 0
  quotes = one_of(edit rng, unpaired_sets)
  for _ in 0..=rng.below(10) {
    phrase = one_of(edit rng, phrases)
    match rng.below(7) {
      0 | 1 if depth < max_depth => {
        text.add(" {quotes.opening(depth)}{phrase}")
        depth += 1
      }
      2 | 3 if depth > 0 => {
        depth -= 1
        text.add(quotes.closing(depth))
      }
      4 => text.add(", {phrase}")
      else => text.add(" {phrase}")
    }
  }

  for open in reverse 0..depth { text.add(quotes.closing(open)) }
  "{text}."
}

const everyday_phrases: List<Text> = [
  "fair", "cats", "cabin", "don't", "girls'", "goin'", "the '90s", "rock 'n' roll", "80s night",
  "2027", "Catch-22", "a 10", "long", "a 12' boat", "9\" pan", "6'2", "6'2\"", "up - down", "4-5",
]

// A few notices aren't read that way, since the last mark of "6'2" is taken for inches, say.
fn is_balanced(text: Str) -> Bool {
  reading = pasted(text, :american).cleanup.reading
  reading.quotations.all(quotation => quotation.is_closed)
    and reading.marks.all(mark => mark.role is not :stray(_))
}

test "each mark in a notice is written as what the page says it is" {
  set_time_limit(120s)
  notices = List.filled_by(2000, seed => drawn_notice(u32(seed), everyday_phrases, 2))
  balanced = notices.filter(notice => is_balanced(notice))
  expect balanced.size > 1800
  for notice in balanced { expect miswritten(notice) == [] }
}

test "so is each mark near a clipped word that the page doesn't know" {
  phrases: List<Text> = ["Keb'", "girls'", "fair", "2027", "Catch-22", "a 12' boat"]
  for seed in 0..500 { expect miswritten(drawn_notice(u32(seed), phrases, 1)) == [] }
}

const figures: List<Text> = ["word", "5", "-3", "1990", "10%", "20 %", "5 kg", "9\"", "Dr. Ng"]

const links: List<Text> = [
  " ", "-", " - ", "--", " -- ", " – ", "– ", "—", "...", "? ", " : ", "\n",
]

const last_marks: List<Text> = [
  "", ".", "?", "-", " -", "--", " –", "—", "...", " - ", "- ", " ... ",
]

// The cleanup leaves a passage in which it would miswrite one, so this looks for such passages.
test "everyday dashes, primes and spaces never leave a passage unset" {
  set_time_limit(120s)
  var rng = random.new(1)
  for _ in 0..2000 {
    quotes = one_of(edit rng, unpaired_sets)
    speech = [figures, links, figures, last_marks].map(choices => one_of(edit rng, choices))
    text =
      "{quotes.opening(0)}So {speech.join("")}{quotes.closing(0)}{one_of(edit rng, links)}she said."
    for style in Style.all {
      expect (text, pasted(text, style).cleanup.unset) == (text, [])
    }
  }
}
