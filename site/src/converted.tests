// Edits to copy whose quotes are shown in other marks than they came in.
import test_tabs { open_tab }
import ./browsing { listed, press_after, start_with }

test "a possessive that's typed into converted copy doesn't close its quotation" with test_tabs {
  set_time_limit(120s)
  tab = open_tab("/")
  start_with(tab, "American", "She said ‘We went to the Joneses, then saw Cats’ and left.")
  press_after(tab, "She said “We went to the Joneses", "'")
  for _ in 0..2 {
    expect tab.value("Text") == "She said “We went to the Joneses’, then saw Cats” and left."
    expect listed(tab).is_empty()
    tab.reload()
  }

  start_with(tab, "British", `She said "We met the Joneses, in 1985" and left.`)
  press_after(tab, "She said ‘We met the Joneses", "'")
  tab.click("American")
  expect tab.value("Text") == "She said “We met the Joneses’, in 1985” and left."
  expect listed(tab) == ["This mark is a guess"]
}

test "quotations are added, split, retyped and joined with the marks that are shown"
    with test_tabs {
  set_time_limit(120s)
  tab = open_tab("/")
  for (text, head, keys, meant) in [
    (
      "‘We saw last night,’ she said.",
      "“We saw ",
      "' C a t s ' space",
      "“We saw ‘Cats’ last night,” she said.",
    ),
    ("'We won,' she said.", "", `delete "`, "“We won,” she said."),
    (
      `"We won." 'It was fair.'`,
      "“We won.",
      "shift+right shift+right shift+right space",
      "“We won. It was fair.”",
    ),
  ] {
    start_with(tab, "American", text)
    press_after(tab, head, keys)
    expect tab.value("Text") == meant and listed(tab).is_empty()
  }

  start_with(tab, "American", "'We won. It was fair,' she said.")
  press_after(tab, "“We won.", `shift+right enter enter "`)
  expect tab.value("Text") == "“We won.\n\n“It was fair,” she said."
  expect listed(tab) == ["Is this still the same speaker?"]
}

test "in British, a ' closes and opens quotations that came in double quotes" with test_tabs {
  set_time_limit(120s)
  tab = open_tab("/")
  start_with(tab, "British", `She sang "Cats" today.`)
  press_after(tab, "She sang ‘Cats’", "backspace '")
  tab.click("American")
  expect tab.value("Text") == "She sang “Cats” today." and listed(tab).is_empty()

  start_with(tab, "British", `We saw "Cats and Dogs" today.`)
  press_after(tab, "We saw ‘Cats", "'")
  press_after(tab, "We saw ‘Cats’ and ", "'")
  tab.click("American")
  expect tab.value("Text") == "We saw “Cats” and “Dogs” today." and listed(tab).is_empty()
}

test "a key that changes nothing leaves nothing to undo" with test_tabs {
  tab = open_tab("/")
  start_with(tab, "French", `"Oui"?`)
  press_after(tab, "«\u{a0}Oui\u{a0}»\u{202f}", "backspace")
  tab.click("Undo")
  expect tab.value("Text") == ""
}
