// Newsletters in which some passage can't be set. An unbreakable space is written as ~.
import ./cells { cells_of }
import ./draft { Draft }
import ./styles { Style }

fn pasted(paragraphs: [Text], style: Style) -> Draft {
  draft = Draft(cells_of(paragraphs.join("\n\n")), style)
  expect Draft(cells_of(draft.text()), style).text() == draft.text()
  draft
}

fn shown_paragraphs(draft: Draft) -> List<Text> {
  draft.text().replace("\u{a0}", "~").split_text("\n\n").list().map(paragraph => "{paragraph}")
}

const apollo = `I loved 'Apollo 13' a lot," she said.`
const keb_mo = `We played "Keb' Mo' 2" long ago.`

test "one contributor's slip leaves the other paragraphs set" {
  draft = pasted(
    [`It's on--see "Cats" first.`, apollo, `"Don't be late," he said. Ages 5-12.`],
    :american,
  )
  expect shown_paragraphs(draft)
    == ["It’s on—see “Cats” first.", apollo, "“Don’t be late,” he said. Ages 5–12."]
}

test "two awkward quotations leave just their own paragraphs" {
  (eighties, along) = (`"80s music is back.`, `"Come along," she said.`)
  draft = pasted(
    ["It's on--come early.", keb_mo, "Ages 5-12.", eighties, along, "Don't be late."],
    :british,
  )
  expect shown_paragraphs(draft)
    == ["It’s on~– come early.", keb_mo, "Ages 5–12.", eighties, along, "Don’t be late."]
}
