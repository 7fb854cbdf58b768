import test_tabs { css, open_tab }

with test_tabs

test "a quotation that's left open is pointed to, until it's closed" {
  tab = open_tab("/")
  tab.type("Text", "")
  tab.paste("Text", "\"Fine.\"\n\nHe said, \"Wait.\n\nThen he left.")
  expect tab.texts(css(".queries li")) == ["1 This quotation is never closed He said, “Wait."]
  expect tab.texts(css(".galley .left-open")) == ["“", "Wait."]
  expect tab.attribute(css(".galley .fault"), "data-flag") == "1"
  tab.click(css(".queries button"))
  for key in ["end", "\""] { tab.press(key) }
  expect tab.value("Text") == "“Fine.”\n\nHe said, “Wait.”\n\nThen he left."
  expect tab.is_visible("No quotation is left open.") and tab.count(css("[data-flag]")) == 0
}

test "a quotation that's left open has an entry, however many guesses come first" {
  tab = open_tab("/")
  tab.click("Clear")
  tab.paste("Text", "{"On March 3 - 5.\n".repeat(52)}He said, \"Wait.")
  expect tab.texts(css(".queries li"))[50..]
    == ["53 This quotation is never closed He said, “Wait."]
  expect tab.is_visible("The margin shows 2 more.")
}

test "a query far down the text is scrolled to" {
  tab = open_tab("/")
  tab.type("Text", "")
  tab.paste("Text", "{"Line.\n".repeat(80)}\"Open.")
  tab.press("ctrl+home")
  tab.click(css(".queries button"))
  expect 0.0 < tab.bounding_box(css("#chosen")).y < 780.0
}

test "a pasted notice is set, and only its guesses are listed" {
  tab = open_tab("/")
  tab.click("British")
  tab.click("Clear")
  tab.paste(
    "Text",
    "\"Parents' Night 2027\" is March 3 – 5, 7:30 - 9pm.\nBring 1-1/2 cups on Monday\u{a0}– Friday is full.",
  )
  expect tab.value("Text")
    == "‘Parents’ Night 2027’ is March 3–5, 7:30–9pm.\nBring 1-1/2 cups on Monday\u{a0}– Friday is full."
  expect tab.texts(css(".galley [data-ink=quote]")) == ["‘", "’"]
  expect tab.texts(css(".queries li")) == ["1 This mark is a guess …2027’ is March 3–5, 7:30–9pm."]
}

const unset_title = "Only this passage is left unset, until its quotes are mended"

test "a passage that's left unset is listed, until it's mended" {
  tab = open_tab("/")
  tab.click("Clear")
  slip = `I loved 'Apollo 13' a lot," she said.`
  tab.paste(
    "Text",
    "It's on--see \"Cats\" first.\n\n{slip}\n\n\"Don't be late,\" he said. Ages 5-12.",
  )
  (first, last) = ("It’s on—see “Cats” first.", "“Don’t be late,” he said. Ages 5–12.")
  expect tab.value("Text") == "{first}\n\n{slip}\n\n{last}"
  expect tab.texts(css(".queries strong")) == [unset_title, "This mark closes nothing"]
  tab.click(css(".queries li:first-child button"))
  for key in ["home", "\""] { tab.press(key) }
  expect tab.value("Text") == "{first}\n\n“I loved ‘Apollo 13’ a lot,” she said.\n\n{last}"
  expect tab.count(css(".queries li")) == 0
}

test "two unset passages have an entry each, however many queries come first" {
  tab = open_tab("/")
  tab.click("British")
  tab.click("Clear")
  passages = "We played \"Keb' Mo' 2\" long ago.\n\nAges 5-12.\n\n\"80s music is back.\n\n\"Come along,\" she said."
  tab.paste("Text", "{"On March 3 - 5.\n".repeat(52)}{passages}")
  expect tab.texts(css(".queries li"))[50..] == [
    "53 {unset_title} We played \"Keb' Mo' 2\" long ago.",
    "54 {unset_title} \"80s music is back.",
  ]
  expect tab.is_visible("The margin shows 3 more.")
}
