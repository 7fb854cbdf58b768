import test_tabs { css, open_tab }

with test_tabs

test "punctuation is set as it's typed" {
  tab = open_tab("/")
  tab.type("Text", `"'Tis 5'10" --  or 3-4 -5," I said`)
  expect tab.value("Text") == "“’Tis 5′10\u{2033}—or 3–4 −5,” I said"
}

test "one switch converts the whole text, and apostrophes stay apostrophes" {
  tab = open_tab("/")
  tab.type("Text", `"The boys' 'toys'" - why?`)
  tab.click("British")
  expect tab.value("Text") == "‘The boys’ “toys”’\u{a0}– why?"
  tab.click("French")
  expect tab.value("Text") == "«\u{a0}The boys’ “toys”\u{a0}»\u{a0}— why\u{202f}?"
  expect tab.attribute("French", "aria-pressed") == "true"
  tab.click("American")
  expect tab.value("Text") == "“The boys’ ‘toys’”—why?"
}

test "the caret keeps its place when marks change length round it" {
  tab = open_tab("/")
  tab.type("Text", `😀 "a" z`)
  for key in ["left", "left", "left", "space", "b", "-", "-", "c"] { tab.press(key) }
  expect tab.value("Text") == "😀 “a b—c” z"
}

test "a space that's left before a closing quote goes when the typing ends" {
  tab = open_tab("/")
  tab.type("Text", `"a"`)
  for key in ["left", "space"] { tab.press(key) }
  expect tab.value("Text") == "“a ”"
  tab.focus("British")
  expect tab.value("Text") == "“a”"
}

test "each kind of mark is highlighted and counted" {
  tab = open_tab("/")
  tab.type("Text", `"It's 5'10" - a 'so-so' 3 kg?" x`)
  expect tab.texts(css(".galley [data-ink=quote]")) == ["“", "‘", "’", "”"]
  expect tab.texts(css(".galley span:not(.quoted, .nested)")) == ["x"]
  expect tab.texts(css(".galley .nested")) == ["‘", "so-so", "’"]
  expect tab.texts(css(".legend li")) == [
    "4 quotation marks", "1 apostrophe", "2 foot and inch marks", "1 dash or ellipsis",
    "1 unbreakable space", "0 set by hand",
  ]
}

test "random use breaks nothing" {
  set_time_limit(120s)
  open_tab("/").run_random_steps(60)
}

const stops_switch = "Move commas and periods"

test "the switch moves stops, counts them, and is remembered and undone" {
  tab = open_tab("/")
  tab.click("Clear")
  tab.paste("Text", "She sang 'Yesterday', 'Michelle', and 'a new one'.")
  unmoved = "She sang “Yesterday”, “Michelle”, and “a new one”."
  moved = "She sang “Yesterday,” “Michelle,” and “a new one.”"
  expect not tab.is_checked(stops_switch) and tab.value("Text") == unmoved
  for step in [stops_switch, "Undo"] { tab.click(step) }
  expect not tab.is_checked(stops_switch) and tab.value("Text") == unmoved
  tab.click("Redo")
  for _ in 0..2 {
    expect tab.is_checked(stops_switch) and tab.value("Text") == moved
    expect tab.texts(css(".legend [data-ink=moved]")) == ["3 moved stops"]
    expect tab.texts(css(".galley [data-ink=moved]")) == [",", ",", "."]
    expect tab.count(css(".queries li")) == 0
    tab.reload()
  }

  for step in ["Copy text", "Download", "Clear", "British"] { tab.click(step) }
  expect tab.copied() == moved and tab.downloads()[0].text() == moved
  tab.paste("Text", moved)
  expect tab.value("Text") == "She sang ‘Yesterday’, ‘Michelle’, and ‘a new one’."
}

test "turning the switch off puts back what it moved" {
  tab = open_tab("/")
  for step in ["Clear", stops_switch] { tab.click(step) }
  tab.paste("Text", `"We won," she said, "and it was fair." He called it "a fine day."`)
  expect tab.texts(css(".legend [data-ink=moved]")) == ["0 moved stops"]
  tab.click("French")
  expect tab.value("Text").replace("\u{a0}", "~")
    == "«~We won~», she said, «~and it was fair.~» He called it «~a fine day~»."
  tab.click(stops_switch)
  expect tab.value("Text").replace("\u{a0}", "~")
    == "«~We won,~» she said, «~and it was fair.~» He called it «~a fine day.~»"
  expect tab.count(css("[data-ink=moved]")) == 0
}
