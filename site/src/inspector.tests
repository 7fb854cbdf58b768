import test_tabs { BrowserTab, css, open_tab, role }
import ./browsing { click_on }

with test_tabs

fn verdict(tab: BrowserTab) -> Text { tab.texts(css(".verdict h3")).join("") }

test "a click on a highlight chooses the mark that the text has there" {
  tab = open_tab("/")
  click_on(tab, ".galley [data-ink=measure]", 1)
  expect verdict(tab) == "Inches"
  expect tab.is_visible("It’s read as a measure, and not as a closing quote.")
  expect tab.texts(css("#chosen")) == ["\u{2033}"]
}

test "the arrows visit each mark, and wrap round" {
  tab = open_tab("/")
  tab.type("Text", `"'Tis 1-2?" -3 x`)
  var seen = List<Text>()
  for _ in 0..6 {
    tab.click("Next mark")
    seen.push(verdict(tab))
  }

  expect seen == [
    "Opens a quotation", "Apostrophe", "Range", "Closes a quotation", "Minus", "Opens a quotation",
  ]
  tab.click("Previous mark")
  expect verdict(tab) == "Minus"
  tab.type("Text", "")
  tab.click("Next mark")
  expect verdict(tab) == ""
}

test "a mark that's set by hand outlasts switches and typing, until it's given back" {
  tab = open_tab("/")
  tab.type("Text", "Flight 7-11 ")
  tab.click("Next mark")
  tab.click(role(:button, "Hyphen"))
  expect verdict(tab) == "Set by hand" and tab.has_text(css(".legend"), "1 set by hand")
  tab.click("French")
  tab.press_in("Text", "end")
  tab.paste("Text", `"7-11"`)
  expect tab.value("Text") == "Flight 7-11 «\u{a0}7–11\u{a0}»"
  tab.click("Next mark")
  tab.click("Let the page decide")
  expect tab.value("Text") == "Flight 7–11 «\u{a0}7–11\u{a0}»" and verdict(tab) == "Range"
}

test "no space is only offered before punctuation" {
  tab = open_tab("/")
  tab.click("French")
  tab.type("Text", "5 kg Yahoo!")
  tab.click("Next mark")
  expect not tab.is_visible("No space")
  tab.click("Next mark")
  tab.click("No space")
  expect tab.value("Text") == "5\u{a0}kg Yahoo!"
}

test "the primer follows the style" {
  tab = open_tab("/")
  tab.click("British")
  expect tab.texts(css(".primer span"))[..4] == ["‘a “b” c’", "5′10\u{2033}", "’tis", "9–5"]
}

test "on a phone, the chosen mark stays clear of the panel that explains it" {
  tab = open_tab("/")
  tab.resize(390, 800)
  tab.click("French")
  for _ in 0..3 {
    tab.click("Previous mark")
    expect not tab.bounding_box(css("#chosen")).overlaps(tab.bounding_box(css(".inspector")))
  }

  expect not tab.overflows_horizontally(css("html"))
  tab.click("Close")
  expect verdict(tab) == ""
}

test "a hyphen at a line's end is listed, and can be set by hand just as it came" {
  tab = open_tab("/")
  tab.click("British")
  tab.type("Text", "come -\nbut")
  expect tab.value("Text") == "come\u{a0}–\nbut" and tab.is_visible("This mark is a guess")
  tab.click("Next mark")
  expect tab.is_visible("It’s a pause, since the sentence goes on in the next line.")
  tab.click("Spaced hyphen")
  tab.reload()
  expect tab.value("Text") == "come -\nbut" and not tab.is_visible("This mark is a guess")
  tab.click("Next mark")
  tab.click("Spaced em dash")
  expect tab.value("Text") == "come\u{a0}—\nbut"
}

test "a period that was moved by a guess can be put back by hand, and given back" {
  tab = open_tab("/")
  for step in ["Clear", "British", "Move commas and periods"] { tab.click(step) }
  tab.paste("Text", `She wrote "We won." He called it "a joy. We all sang."`)
  expect tab.value("Text") == "She wrote ‘We won’. He called it ‘a joy. We all sang.’"
  expect tab.texts(css(".queries strong")) == ["This mark is a guess"]
  click_on(tab, ".galley [data-ink=moved]", 0)
  expect verdict(tab) == "Moved"
  expect tab.is_visible("The quotation is run in, so this belongs to the sentence round it.")
  tab.click(role(:button, "Inside"))
  expect tab.value("Text").starts_with("She wrote ‘We won.’ He") and verdict(tab) == "Set by hand"
  expect tab.count(css(".queries li")) == 0
  expect tab.texts(css(".legend li")).last() == "1 set by hand"
  tab.click("French")
  for _ in 0..2 {
    expect tab.value("Text").starts_with("She wrote «\u{a0}We won.\u{a0}» He")
    tab.reload()
  }

  click_on(tab, ".galley [data-ink=hand]", 0)
  tab.click("Let the page decide")
  expect tab.value("Text").starts_with("She wrote «\u{a0}We won\u{a0}». He")
  expect verdict(tab) == "Moved"
}

test "a hand-set quote keeps its stop, and placing another is undone, cut and pasted" {
  tab = open_tab("/")
  tab.click("Clear")
  tab.paste("Text", `Bring "a pie", or "a cake", please.`)
  click_on(tab, ".galley [data-ink=quote]", 1)
  for step in ["Closing double quote", "Move commas and periods"] { tab.click(step) }
  inside = "Bring “a pie”, or “a cake,” please."
  outside = "Bring “a pie”, or “a cake”, please."
  expect tab.value("Text") == inside
  click_on(tab, ".galley [data-ink=moved]", 0)
  tab.click(role(:button, "Outside"))
  expect tab.value("Text") == outside
  tab.click("Undo")
  expect tab.value("Text") == inside
  tab.click("Redo")
  tab.press_in("Text", "ctrl+a")
  tab.fire_event("Text", "cut")
  tab.press("backspace")
  tab.paste("Text", outside)
  expect tab.value("Text") == outside and tab.texts(css(".galley [data-ink=hand]")) == ["”", ","]
}

test "a stop that stays says why, and so does a place that's refused" {
  tab = open_tab("/")
  for step in ["British", "Move commas and periods"] { tab.click(step) }
  tab.type("Text", `"Go," he said of "a,"-3 x`)
  for _ in 0..2 { tab.click("Next mark") }
  expect verdict(tab) == "Not moved"
  expect tab.is_visible("The quotation isn’t run in, so this belongs inside it.")
  tab.click(css(".queries button"))
  expect tab.is_visible("If it were moved, another mark might be read the wrong way.")
  tab.click(role(:button, "Outside"))
  expect tab.value("Text") == "‘Go,’ he said of ‘a,’-3 x"
  expect tab.has_text(css(".toasts"), "Set that one by hand first.")
}
