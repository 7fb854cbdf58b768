// Speeches that are typed into the page from start to end, with interruptions.
import test_tabs { BrowserTab, open_tab }
import ./browsing { listed, press_after, press_each, shown, start_with, type_on }

const guess = "This mark is a guess"

fn listed_but_one_guess(tab: BrowserTab) -> List<Text> {
  var entries = listed(tab)
  if entries.find(guess) is some(at) { _ = entries.remove(at) }
  entries
}

test "a speech that's interrupted comes out as if it were typed straight on" with test_tabs {
  set_time_limit(180s)
  tab = open_tab("/")
  start_with(tab, "British", "")
  type_on(tab, `"We saw| the girls' team," she said.`)
  expect shown(tab) == "‘We saw the girls’ team,’ she said." and listed(tab).is_empty()
  tab.click("American")
  expect shown(tab) == "“We saw the girls’ team,” she said." and listed(tab).is_empty()

  for (style, keys, meant) in [
    ("British", `"We saw| 'Cats' today," she said.`, "‘We saw “Cats” today,’ she said."),
    ("American", `'We saw| "Cats" today,' she said.`, "“We saw ‘Cats’ today,” she said."),
    (
      "French",
      `"Bring a 12" pizza| today," she said.`,
      "«~Bring a 12\u{2033} pizza today,~» she said.",
    ),
  ] {
    start_with(tab, style, "")
    type_on(tab, keys)
    expect shown(tab) == meant and listed(tab).is_empty()
  }
}

test "so does one that has several interruptions, or several possessives" with test_tabs {
  set_time_limit(180s)
  tab = open_tab("/")
  start_with(tab, "British", "")
  type_on(tab, `"We saw| 'Cats' |at the girls' |club," she said.`)
  expect shown(tab) == "‘We saw “Cats” at the girls’ club,’ she said."
  expect listed_but_one_guess(tab).is_empty()

  start_with(tab, "French", "")
  type_on(tab, `"We saw 'James' hat| trick' today," she said.`)
  expect shown(tab) == "«~We saw “James’ hat trick” today,~» she said."
  expect listed_but_one_guess(tab).is_empty()
}

test "the interruption may be a reload, a paste or a switch of style" with test_tabs {
  set_time_limit(180s)
  tab = open_tab("/")
  interruption = each("reload", "paste", "switch")
  start_with(tab, if interruption == "switch" { "American" } else { "British" }, "")
  if interruption == "paste" { tab.paste("Text", `"We saw`) } else { type_on(tab, `"We saw`) }
  if interruption == "reload" { tab.reload() }
  if interruption == "switch" { tab.click("British") }
  type_on(tab, ` 'Cats' today," she said.`)
  expect shown(tab) == "‘We saw “Cats” today,’ she said." and listed(tab).is_empty()
}

test "it may be to mend a letter, or to paste a name" with test_tabs {
  set_time_limit(180s)
  tab = open_tab("/")
  start_with(tab, "British", "")
  type_on(tab, `"We sw the`)
  press_after(tab, "‘We s", "a")
  type_on(tab, ` girls' team," she said.`)
  expect shown(tab) == "‘We saw the girls’ team,’ she said." and listed(tab).is_empty()

  start_with(tab, "British", "")
  type_on(tab, `"We met `)
  tab.paste("Text", "Jo Okafor")
  press_each(tab, ` at the girls' match," she said.`)
  expect shown(tab) == "‘We met Jo Okafor at the girls’ match,’ she said."
    and listed(tab).is_empty()
}

test "where the keys work both ways, a ' after an s stays an apostrophe" with test_tabs {
  set_time_limit(180s)
  tab = open_tab("/")
  (style, opening) = each(("British", "\""), ("American", "'"))
  start_with(tab, style, "")
  type_on(tab, "{opening}We saw| the girls' team.\n\n\"Then we left,\" she said.")
  tab.click("American")
  expect shown(tab) == "“We saw the girls’ team.\n\n“Then we left,” she said."
  expect listed_but_one_guess(tab) == ["Is this still the same speaker?"]
}

test "the speech may be in the middle of the text" with test_tabs {
  set_time_limit(180s)
  tab = open_tab("/")
  start_with(tab, "British", "It rained.\n\nWe left.")
  press_after(tab, "It rained.", "space")
  press_each(tab, `"We saw| 'Cats' today," she said.`)
  expect shown(tab) == "It rained. ‘We saw “Cats” today,’ she said.\n\nWe left."
  expect listed(tab).is_empty()
}

test "it can still be finished with the quotes that are shown" with test_tabs {
  set_time_limit(180s)
  tab = open_tab("/")
  for (style, keys, meant) in [
    ("British", `"We saw| "Cats" today,' she said.`, "‘We saw “Cats” today,’ she said."),
    ("British", `"We saw| the girls' team,' she said.`, "‘We saw the girls’ team,’ she said."),
    ("American", `'We saw| 'Cats' today," she said.`, "“We saw ‘Cats’ today,” she said."),
  ] {
    start_with(tab, style, "")
    type_on(tab, keys)
    expect shown(tab) == meant and listed(tab).is_empty()
  }
}

test "the space after a speech outlasts an interruption just after its quote" with test_tabs {
  set_time_limit(180s)
  tab = open_tab("/")
  start_with(tab, "British", "It rained. We left.")
  press_after(tab, "It rained.", `space "`)
  if each(false, true) { tab.reload() }
  tab.click("American")
  press_after(tab, "It rained. “", "G")
  press_each(tab, `o," I say.`)
  expect shown(tab) == "It rained. “Go,” I say. We left."
}
