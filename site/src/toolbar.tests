import test_tabs { css, open_tab, role }

with test_tabs

test "what's copied and downloaded is the finished text" {
  tab = open_tab("/")
  tab.type("Text", `"Oui!"`)
  tab.click("French")
  tab.click("Copy text")
  tab.click("Download")
  finished = "«\u{a0}Oui\u{202f}!\u{a0}»"
  expect tab.copied() == finished
  expect tab.downloads()[0].name == "copy-french.txt" and tab.downloads()[0].text() == finished
}

test "a file is opened and cleaned, unless it isn't text, and Undo brings back what was there" {
  tab = open_tab("/")
  tab.type("Text", "mine")
  tab.add_file("a.docx", "application/zip", [0xff, 0xfe, 0])
  tab.add_file("a.txt", "text/plain", "\"One\"\r\ntwo".bytes)
  tab.type(css("input[type=file]"), "a.txt")
  expect tab.value("Text") == "“One”\ntwo"
  tab.click("Undo")
  tab.drop_files("Text", ["a.docx"])
  expect tab.has_text(css(".toasts"), "a.docx isn’t plain UTF-8 text.")
  expect tab.value("Text") == "mine"
}

test "an empty page offers the sample, and has nothing to copy" {
  tab = open_tab("/")
  first = tab.value("Text")
  tab.click("Clear")
  expect tab.value("Text") == "" and tab.is_focused("Text") and tab.is_disabled("Copy text")
  tab.click("Try the sample")
  expect tab.value("Text") == first
}

test "an inserted sign goes in at the caret, and stays as it is" {
  tab = open_tab("/")
  tab.type("Text", "ab")
  tab.press("left")
  tab.click("Insert")
  tab.click(role(:menuitem, "Straight single quote"))
  tab.press("c")
  expect tab.value("Text") == "a'cb"
}

test "the highlights can be turned off" {
  tab = open_tab("/")
  expect tab.count(css(".galley.is-off")) == 0
  tab.click("Highlights")
  expect tab.count(css(".galley.is-off")) == 1
}
