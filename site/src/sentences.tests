// Sentences whose stops have a known place in each style, worked out from how they were built.
import random
import ./cells { cells_of }
import ./draft { Draft }
import ./drawing { one_of }
import ./placing { given_back, is_stop_mark, placed_by_hand }
import ./queries { queries_of }
import ./spelling { typed_and_set }
import ./styles { Style }

// How a quotation is led up to.
table Lead | text: Str {
  word     | "we saw "
  number   | "in 1990 "
  colon    | "we said, "
}

// What it begins with, before any inner quotation.
table Start | text: Str {
  lower     | "the "
  capital   | "Then "
  sentence  | "so. Then "
}

table Ending | typed: Str     | set: Str {
  plain      | "pie"          | "pie"
  inside     | "it isn't"     | "it isn’t"
  possessive | "boys' club"   | "boys’ club"
  apostrophe | "the Joneses'" | "the Joneses’"
  figure     | "Apollo 13"    | "Apollo 13"
  bracket    | "pie (hot)"    | "pie (hot)"
}

data Level { lead: Lead, start: Start }

// The outermost level is first. The stop was typed after `passed` of the closing quotes.
data Sentence { levels: List<Level>, ending: Ending, is_period: Bool, passed: Int }

fn drawn(edit rng: random.Rng) -> Sentence {
  levels = List.filled_by(1 + rng.below(2), _ => {
    Level { lead: one_of(edit rng, Lead.all), start: one_of(edit rng, Start.all) }
  })

  ending = one_of(edit rng, Ending.all)
  Sentence { levels, ending, is_period: rng.below(2) == 0, passed: rng.below(levels.size + 1) }
}

// The ticket's rules, for how many closing quotes come before the stop.
fn Sentence.passed_in(self, style: Style) -> Int {
  if style == :american { return 0 }
  if style == :french and not @is_period { return @levels.size }
  var passed = @passed
  while passed < @levels.size {
    inward = @levels[@levels.size - 1 - passed..]
    if inward[0].lead == :colon or inward.any(level => level.start == :sentence) { break }
    passed += 1
  }

  passed
}

fn Sentence.is_guess_in(self, style: Style) -> Bool {
  left = @levels.reversed()[@passed..max(@passed, @passed_in(style))]
  @is_period and left.any(level => level.start == :capital)
}

// Form 0 is how it would be typed, and the others are the styles.
fn Sentence.written(self, form: Int, passed: Int) -> Text {
  marks = typed_and_set[form]
  var text = "So ", row = List<Text>()
  for depth, level in @levels {
    text.add("{level.lead.text}{marks.opening(depth)}{level.start.text}")
    row.insert(0, marks.closing(depth))
  }

  row.insert(passed, if @is_period { "." } else { "," })
  ending = if form == 0 { @ending.typed } else { @ending.set }
  "{text}{ending}{row.join("")}{if @is_period { "" } else { " too." }}"
}

test "each stop goes where the rules say, from any style's copy, and only a guess is listed" {
  set_time_limit(120s)
  var rng = random.new(1)
  for _ in 0..400 {
    sentences = List.filled_by(1 + rng.below(3), _ => drawn(edit rng))
    (form, gap) = (rng.below(4), if rng.below(2) == 0 { " " } else { "\n\n" })
    copy_text = sentences.map(sentence => sentence.written(form, sentence.passed)).join(gap)
    for style in Style.all {
      draft = Draft(cells_of(copy_text), style, moves_stops: true)
      expected = sentences.map(one => one.written(Int(style) + 1, one.passed_in(style))).join(gap)
      expect draft.text() == expected
      listed = queries_of(draft).filter(query => is_stop_mark(query.mark))
      expect listed.size == sentences.count(sentence => sentence.is_guess_in(style))
    }
  }
}

test "each stop can be placed on either side, stays there in every style, and can be given back" {
  set_time_limit(120s)
  var rng = random.new(2)
  for _ in 0..300 {
    (sentence, is_inside) = (drawn(edit rng), rng.below(2) == 0)
    copy_text = sentence.written(rng.below(4), sentence.passed)
    draft = Draft(cells_of(copy_text), one_of(edit rng, Style.all), moves_stops: true)
    stop = draft.marks().first_where(is_stop_mark) else panic("no stop in {copy_text}")
    placed = placed_by_hand(draft, stop, if is_inside { :stop_inside } else { :stop_outside })
      else panic("refused in {copy_text}")
    for style in Style.all {
      expect placed.draft.in_style(style).text()
        == sentence.written(Int(style) + 1, if is_inside { 0 } else { sentence.levels.size })
    }

    by_hand = placed.draft.marks().first_where(is_stop_mark) else panic("it has gone")
    expect by_hand.start == placed.at and given_back(placed.draft, by_hand).draft == draft
  }
}
