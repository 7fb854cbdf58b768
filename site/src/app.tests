import test_tabs { open_tab }

with test_tabs

test "punctuation is set as it's typed" {
  tab = open_tab("/")
  tab.type("Text", `"'Tis 5'10" --  or 3-4 -5," I said`)
  expect tab.value("Text") == "“’Tis 5′10\u{2033}—or 3–4 −5,” I said"
}

test "one switch converts the whole text, and apostrophes stay apostrophes" {
  tab = open_tab("/")
  tab.type("Text", `"The boys' 'toys'" - why?`)
  tab.click("British")
  expect tab.value("Text") == "‘The boys’ “toys”’\u{a0}– why?"
  tab.click("French")
  expect tab.value("Text") == "«\u{a0}The boys’ “toys”\u{a0}»\u{a0}— why\u{202f}?"
  expect tab.attribute("French", "aria-pressed") == "true"
  tab.click("American")
  expect tab.value("Text") == "“The boys’ ‘toys’”—why?"
}

test "the caret keeps its place when marks change length round it" {
  tab = open_tab("/")
  tab.type("Text", `😀 "a" z`)
  for key in ["left", "left", "left", "space", "b", "-", "-", "c"] { tab.press(key) }
  expect tab.value("Text") == "😀 “a b—c” z"
}

test "a space that's left before a closing quote goes when the typing ends" {
  tab = open_tab("/")
  tab.type("Text", `"a"`)
  for key in ["left", "space"] { tab.press(key) }
  expect tab.value("Text") == "“a ”"
  tab.focus("British")
  expect tab.value("Text") == "“a”"
}
