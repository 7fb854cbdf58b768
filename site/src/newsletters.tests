// Newsletters in which some passage can't be set. An unbreakable space is written as ~.
import random
import ./draft { Draft }
import ./drawing { one_of }
import ./proofing { pasted }
import ./queries { queries_of }
import ./styles { Style }

fn newsletter(paragraphs: [Text], style: Style) -> Draft {
  draft = pasted(paragraphs.join("\n\n"), style)
  expect pasted(draft.text(), style).text() == draft.text()
  draft
}

fn shown_paragraphs(draft: Draft) -> List<Text> {
  draft.text().replace("\u{a0}", "~").split_text("\n\n").list().map(paragraph => "{paragraph}")
}

const apollo = `I loved 'Apollo 13' a lot," she said.`
const keb_mo = `We played "Keb' Mo' 2" long ago.`

test "one contributor's slip leaves the other paragraphs set" {
  draft = newsletter(
    [`It's on--see "Cats" first.`, apollo, `"Don't be late," he said. Ages 5-12.`],
    :american,
  )
  expect shown_paragraphs(draft)
    == ["It’s on—see “Cats” first.", apollo, "“Don’t be late,” he said. Ages 5–12."]
}

test "two awkward quotations leave just their own paragraphs" {
  (eighties, along) = (`"80s music is back.`, `"Come along," she said.`)
  draft = newsletter(
    ["It's on--come early.", keb_mo, "Ages 5-12.", eighties, along, "Don't be late."],
    :british,
  )
  expect shown_paragraphs(draft)
    == ["It’s on~– come early.", keb_mo, "Ages 5–12.", eighties, along, "Don’t be late."]
}

const sound_paragraphs: List<Text> = [
  "It's on--come early.",
  "Ages 5-12, at the Joneses'.",
  `See "Cats" first - it's the girls' turn.`,
  `She said, "We read 'Emma' aloud."`,
  "The ‘Osprey’ is a 12' boat",
  "Il dit « non » ... in the '90s.",
]

// Each has a mark missing, or can't be read back in some style.
const awkward_passages: List<Text> = [
  apollo,
  keb_mo,
  "\"80s music is back.\n\"Come along,\" she said.",
  `I loved "Apollo 13" a lot,' she said.`,
  "So «a—»b",
  "He said, 'Wait.",
  `He said, "Wait.`,
  `It's late," she said.`,
]

test "sound paragraphs are set as they would be alone, whatever else is in the newsletter" {
  set_time_limit(120s)
  var rng = random.new(1)
  for _ in 0..500 {
    paragraphs = List.filled_by(2 + rng.below(7), _ => {
      choices = if rng.below(3) == 0 { awkward_passages } else { sound_paragraphs }
      one_of(edit rng, choices)
    })

    for style in Style.all {
      draft = newsletter(paragraphs, style)
      shown = shown_paragraphs(draft)
      var start = 0
      for index, paragraph in paragraphs {
        // Two slips can make one quotation of all that's between them.
        is_quoted =
          draft.cleanup.reading.quotations.any(around => around.start < start < around.end)
        if sound_paragraphs.has(paragraph) and not is_quoted {
          expect [shown[index]] == shown_paragraphs(newsletter([paragraph], style))
        }

        if draft.cleanup.unset.any(passage => passage.start <= start < passage.end) {
          expect shown[index] == paragraph
        }

        start += paragraph.char_count() + 2
      }
    }
  }
}

test "a quotation that's never closed is left too, if setting it would give a stray a partner" {
  draft = newsletter(["He said, 'Wait.", "It's on--come early.", apollo], :american)
  expect shown_paragraphs(draft) == ["He said, 'Wait.", "It’s on—come early.", apollo]
  apart = newsletter(["He said, 'Wait.", `See "Cats" first.`, apollo], :american)
  expect shown_paragraphs(apart) == ["He said, “Wait.", "See “Cats” first.", apollo]
}

test "a passage whose rereading never settles is left" {
  jumbles: List<Text> = ["”‘`−`–...--–", "né − .,„” "]
  expect shown_paragraphs(newsletter(["It's on."] + jumbles, :british)) == ["It’s on."] + jumbles
}

test "hand-set marks are kept, in and out of an unset passage" {
  var draft = newsletter(["So - yes.", "{keb_mo} Up - down.", "It's on."], :british)
  for mark in draft.marks().filter(found => found.role == :pause).reversed() {
    draft = draft.set_by_hand(mark, :em_dash)
  }

  expect shown_paragraphs(draft) == ["So—yes.", "{keb_mo} Up—down.", "It’s on."]
}

test "a text that has to be left whole isn't said to have only a passage left" {
  paragraphs: List<Text> = ["Ages 5-12.", " 5‘′\"A%->", "Ages 5-12, at the Joneses'."]
  draft = newsletter(paragraphs, :american)
  expect shown_paragraphs(draft) == paragraphs
  expect queries_of(draft).filter(query => query.is_about_unset()).map(query => query.concern)
    == [:tangle]
}

test "correct copy that's left unset is set once its quotes are set by hand" {
  var draft = newsletter(["{keb_mo} It's on."], :british)
  draft = draft.set_by_hand(draft.marks()[3], :close_single)
  draft = draft.set_by_hand(draft.marks()[0], :open_single)
  expect draft.text() == "We played ‘Keb’ Mo’ 2’ long ago. It’s on."
}

test "a passage is left if a rereading would make its hyphen a dash, until that's set by hand" {
  draft = newsletter(["It's 10%-12-5.", "Ages 5-12."], :american)
  expect shown_paragraphs(draft) == ["It's 10%-12-5.", "Ages 5–12."]
  expect queries_of(draft).map(query => (query.concern, query.mark.start)) == [(:unset_mark, 8)]
  mended = draft.set_by_hand(queries_of(draft)[0].mark, :hyphen)
  expect shown_paragraphs(mended) == ["It’s 10%-12–5.", "Ages 5–12."]
}
