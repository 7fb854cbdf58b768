// An unbreakable space is written as ~.
import ./cells { cells_of }
import ./cleanup { clean }

// The finished text, with each stop where its style would have it, and [guess] after a guess.
fn wanted(text: Str, style: Style) -> Text {
  cleanup = clean(cells_of(text), style)
  var shown = cleanup.setting.cells.map(cell => "{cell.char}")
  for stop in stops_of(cells_of(text), cleanup, style) {
    char = shown.remove(stop.at)
    shown.insert(stop.to, if stop.is_guess { "{char}[guess]" } else { char })
  }

  shown.join("").replace("\u{a0}", "~")
}

fn placements(cells: [Cell], style: Style) -> List<Placement> {
  stops_of(cells, clean(cells, style), style).map(stop => stop.placement)
}

test "each style has its side, wherever in a row the stop was typed" {
  (inside, between, outside) = (`I saw "a 'b,'" c`, `I saw "a 'b'," c`, `I saw "a 'b'", c`)
  text = each(inside, between, outside)
  expect wanted(text, :american) == "I saw “a ‘b,’” c"
  expect wanted(text, :british) == "I saw ‘a “b”’, c"
  expect wanted(text, :french) == "I saw «~a “b”~», c"
}

test "a British stop, or a French period, stops at a quotation that isn't run in, and never goes in" {
  expect wanted(`I saw "this: 'bee.'"`, :british) == "I saw ‘this: “bee.”’"
  expect wanted(`"I saw 'bee.'"`, :french) == "«~I saw “bee”.~»"
  expect wanted(`"We won", he said: "Yes".`, :british) == "‘We won’, he said: ‘Yes’."
  expect wanted(`"We won," he said: "Yes".`, :french) == "«~We won~», he said~: «~Yes~»."
}

fn is_run_in(text: Str) -> Bool { placements(cells_of(text), :british).last() == :run_in }

test "a quotation is run in after a word or a number, or in a list" {
  run_in: List<Text> = [
    `a  "bee."`,
    `in 1990 "bee."`,
    `the girls' "bee."`,
    `a 9" "pie."`,
    `50% "off."`,
    "a \n\"bee.\"",
    `a "bee," "sea."`,
    `a "bee", "sea," "dee."`,
    `a "Help!", "sea."`,
    "a \"bee,\"\n\"sea.\"",
    `a "big 'bee,'" "sea."`,
  ]
  for text in run_in { expect is_run_in(text) }
  apart: List<Text> = [
    `"bee."`,
    `a, "bee."`,
    `a: "bee."`,
    `a -- "bee."`,
    `a ("bee.")`,
    `a <i>"bee."</i>`,
    `*a* "bee."`,
    "a\n\"Bee.\"",
    "a\n\n\"bee.\"",
    `a "bee" "sea."`,
    `"bee," "sea."`,
    `a "bee." "Sea."`,
    `a "bee. Sea," "dee."`,
    `a "'bee.'"`,
  ]
  for text in apart { expect not is_run_in(text) }
}

test "it isn't run in if a sentence or a paragraph ends earlier inside it" {
  apart: List<Text> = [
    `a "joy. We sang."`,
    `a "joy! We sang."`,
    `a "joy? We sang."`,
    `a "(joy.) We sang."`,
    `a "big 'joy.' We sang."`,
    `a "joy.<br>We sang."`,
    "a \"joy\n\n\"we sang.\"",
    "a \"joy.\nwe sang.\"",
  ]
  for text in apart { expect not is_run_in(text) }
  run_in: List<Text> = [
    `a "Dr. Who."`,
    `a "U.S. Open."`,
    `a "3.5 star."`,
    `a "p. 4."`,
    `a "Help! album."`,
    "a \"big\njoy.\"",
    "a \"big `b. C` joy.\"",
    `a "big . . . Joy."`,
  ]
  for text in run_in { expect is_run_in(text) }
}

test "a period that leaves a quotation with a capital is a guess, and no other move is" {
  expect wanted(`She wrote "We won."`, :british) == "She wrote ‘We won’.[guess]"
  expect wanted(`a "Big 'bee.'"`, :french) == "a «~Big “bee”~».[guess]"
  expect wanted(`"Big 'bee.'"`, :british) == "‘Big “bee”.’"
  expect wanted(`She wrote "We won," too`, :british) == "She wrote ‘We won’, too"
  expect wanted(`She wrote "We won".`, :american) == "She wrote “We won.”"
}

test "an abbreviation's period, an ellipsis and a point before a letter or digit aren't stops" {
  endings: List<Text> = [
    `U.S."`,
    `9 p.m."`,
    `John F."`,
    `etc."`,
    `Inc."`,
    `LTD."`,
    `Jr."`,
    `Sr."`,
    `Dr."`,
    `Sept."`,
    `Tues."`,
    `approx." means`,
    `approx."</i> (about)`,
    `so..."`,
    `so...."`,
    `so . . ."`,
    `so"...`,
    `so"..`,
    `so". . .`,
    `so".5`,
    `so",b`,
  ]
  ending = each(endings)
  expect placements(cells_of("the \"big {ending}"), :british) == []
}

test "a word that only looks like an abbreviation keeps no period" {
  endings: List<Text> = [
    `don't."`,
    `5 °C."`,
    `as I."`,
    `May."`,
    `March."`,
    `sun."`,
    `approx." Then`,
    "approx.\"\nmeans",
    `2." then`,
    `so." www.a.com`,
  ]
  ending = each(endings)
  expect is_run_in("the \"big {ending}")
}

test "a comma passes an abbreviation's period, but a period never comes up against one" {
  expect wanted(`in "the U.S.", he`, :american) == "in “the U.S.,” he"
  expect wanted(`in "the U.S.," he`, :british) == "in ‘the U.S.’, he"
  expect wanted(`in "the U.S.".`, :american) == "in “the U.S.”."
  expect wanted(`in "the end."...`, :british) == "in ‘the end.’…"
}

test "a stop stays beside another, after an ending, and where it's all that's quoted" {
  style = each(Style.all)
  expect placements(cells_of(each(`a "won.", he`, `a "b 'c,'," d`)), style) == [:crowded, :crowded]
  ending = each("!", "?", "--", " - ", "...", "....", " . . .", "!</i>", "!*", " 'c!'")
  expect placements(cells_of("a \"b{ending}\", d"), style) == [:after_ending]
  expect placements(cells_of(`the "," key`), style) == [:no_words]
}

test "only closing quotes are crossed" {
  expect wanted(`"the Joneses'". "a 9"".`, :american) == "“the Joneses’.” “a 9\u{2033}.”"
  expect wanted(`"<i>Emma</i>", "un-", b`, :american) == "“<i>Emma</i>,” “un-,” b"
  text = each(`girls'.`, `9".`, `a".`, `<i>"a"</i>,`, `*"a"*,`, "`\"a\",`", `<a b="c", d>`)
  expect placements(cells_of(text), :american) == []
}

test "a stop goes no further than a quote that's set by hand" {
  by_hand = cells_of(`"a 'b`) + cells_of("’", hand: :close_single)
  expect placements(by_hand + cells_of(`,"`), :american) == [:hand_quote]
  cells = by_hand + cells_of(`",`)
  expect stops_of(cells, clean(cells, :american), :american)
    == [Stop { at: 7, to: 6, placement: :american }]
}

test "an unset passage keeps its stops" {
  text = "For \"this,\" we played \"Keb' Mo' 2\" long ago.\n\nAnd \"that,\" too."
  expect placements(cells_of(text), :british) == [:unset, :run_in]
}
