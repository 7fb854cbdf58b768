import random
import ./cells { cells_of, text_of }
import ./drawing { one_of }
import ./sample
import ./spelling { typed_and_set }

fn cleaned(text: Str, style: Style) -> Text { text_of(clean(cells_of(text), style).setting.cells) }

const scraps: List<Text> = [
  "\"", "\"", "'", "'", "“", "”", "‘", "’", "«", "»", "„", "′", " ", " ", " ", " ", "\u{a0}", "\n",
  "\n\n", "-", "--", " - ", "–", "—", "−", ".", "...", ",", "?", ":", "%", "(", ")", "*", "a", "A",
  "boys", "tis", "n", "Dr", "kg", "5", "90s", "1914", "é", "www.a", "`", "<", ">", "/",
]

fn letters_and_digits(text: Str) -> List<Char> { text.char_list().filter(context.is_alphanumeric) }

test "a jumble keeps its letters, is finished after one cleanup, and leaves its neighbors set" {
  set_time_limit(120s)
  (before, after) = ("It's on--see \"Cats\" first.\n\n", "\n\nSo \"don't be late.\" Ages 5-12.")
  var rng = random.new(1), spread_count = 0, left_counts = [0, 0]
  for _ in 0..2000 {
    jumble = List.filled_by(1 + rng.below(14), _ => one_of(edit rng, scraps)).join("")
    newsletter = "{before}{jumble}{after}"
    for style in Style.all {
      for index, text in [jumble, newsletter] {
        once = cleaned(text, style)
        expect cleaned(once, style) == once
        expect letters_and_digits(once) == letters_and_digits(text)
        if not clean(cells_of(text), style).unset.is_empty() { left_counts[index] += 1 }
      }

      whole = cleaned(newsletter, style)
      is_rest_set =
        whole.starts_with(cleaned(before, style)) and whole.ends_with(cleaned(after, style))
      if not is_rest_set { spread_count += 1 }
    }
  }

  // A cleanup that left every text as it came would keep all the rules, and be of no use.
  expect spread_count <= 2
  for count in left_counts { expect count <= 42 }
}

test "a text is left as it came, if setting it would turn an apostrophe into a closing mark" {
  text = "Dr/é*‘>—?‘90s"
  expect clean(cells_of(text), :american).unset.map(passage => passage.trouble.start) == [9]
  expect cleaned(text, :american) == text
}

test "a text is left as it came, if setting it would turn a closing mark into an opening one" {
  text = "«a—»b"
  expect clean(cells_of(text), :american).unset.map(passage => passage.trouble.start) == [3]
  expect cleaned(text, :american) == text
}

// The claims about such copy would be true, and empty, if there were none.
test "ordinary copy is straightforward, and an ordinary slip can be set around" {
  style = each(Style.all)
  claim is_straightforward(cells_of(sample.sample), style)
  slip = cells_of("It's on.\n\nI loved 'Apollo 13' a lot,\" she said.\n\nAges 5-12.")
  claim not is_straightforward(slip, :american)
  claim around_slips(slip, :american) is some(rest) and stays(rest, :american)
}

test "a quotation that isn't closed yet doesn't stop the rest from being set" {
  unfinished = each(`"em`, `"80s night`, `"The girls' coach said 'go' to`)
  expect cleaned("\"One.\" {unfinished}", :british).starts_with("‘One.’ ")
}

test "a forgotten closing mark doesn't make a possessive close the next quotation" {
  expect cleaned(`"One, he said. "The boys' club."`, :british) == "‘One, he said. ‘The boys’ club.’"
}

// The rest of this file writes a story whose right punctuation is known, since it's written
// separately in each style. The first of each four is how it would be typed.
table Phrase | forms: [Str] {
  plain      | ["word", "word", "word", "word"]
  inside     | ["don't", "don’t", "don’t", "don’t"]
  possessive | ["the boys' club", "the boys’ club", "the boys’ club", "the boys’ club"]
  clipped    | ["so 'tis goin' well", "so ’tis goin’ well", "so ’tis goin’ well", "so ’tis goin’ well"]
  decade     | ["the '90s era", "the ’90s era", "the ’90s era", "the ’90s era"]
  height     | ["6'2\" tall", "6′2\u{2033} tall", "6′2\u{2033} tall", "6′2\u{2033} tall"]
  numbers    | ["-3 or 4-5 more", "−3 or 4–5 more", "−3 or 4–5 more", "−3 or 4–5 more"]
  pause      | ["up - down", "up—down", "up\u{a0}– down", "up\u{a0}— down"]
  question   | ["why?", "why?", "why?", "why\u{202f}?"]
}

type Step = say(Phrase) | quote(Phrase) | unquote | new_paragraph

fn story(steps: [Step], form: Int) -> Text {
  marks = typed_and_set[form]
  var text = "Once", depth = 0
  for step in steps + List.filled(3, Step.unquote) {
    match step {
      :say(phrase) => text.add(" {phrase.forms[form]}")
      :quote(phrase) if depth < 3 => {
        text.add(" {marks.opening(depth)}{phrase.forms[form]}")
        depth += 1
      }
      :unquote if depth > 0 => {
        depth -= 1
        text.add(marks.closing(depth))
      }
      :new_paragraph =>
        text.add("\n\n{List.filled_by(depth, level => marks.opening(level)).join("")}Then")
      else => {}
    }
  }

  text
}

// In finished British text, a paragraph of ‘the boys’ club may or may not run on into the next.
// Nothing in the text can tell, so all that's asked there is that the reading owns up to a guess.
fn is_admitted_guess(steps: [Step], form: Int) -> Bool {
  is_ambiguous = form == 2 and steps.has(:new_paragraph)
  is_ambiguous and reading_of(cells_of(story(steps, form))).marks.any(mark => mark.is_guess)
}

test "a story comes out right in each style, from typed copy or from any other style" (
  steps: List<Step>,
) {
  for form in 0..4 {
    for style in Style.all {
      if is_admitted_guess(steps, form) and style != :british { continue }
      expect cleaned(story(steps, form), style) == story(steps, Int(style) + 1)
    }
  }
}

test "the stories that were once misread" {
  steps: List<Step> = each(
    [:quote(:height), :quote(:height), :quote(:possessive)],
    [:quote(:decade), :quote(:numbers), :unquote],
    [:quote(:plain), :quote(:possessive), :new_paragraph],
    [:quote(:possessive), :say(:clipped), :quote(:inside), :new_paragraph],
  )
  style = each(Style.all)
  expect cleaned(story(steps, 0), style) == story(steps, Int(style) + 1)
}

test "a closing mark is found beyond hundreds of apostrophes" {
  steps = [Step.quote(:possessive), Step.quote(:plain), Step.unquote]
    + List.filled(300, Step.say(:inside))
  expect cleaned(story(steps, 0), :british) == story(steps, 2)
}
