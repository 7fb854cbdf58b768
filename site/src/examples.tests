// Worked examples that go through the whole page. An unbreakable space is written as ~.
import test_tabs { BrowserTab, css, open_tab }
import ./browsing { listed, press_after, shown, start_with, type_on }

with test_tabs

// It shows this, with nothing listed or set by hand.
fn expect_clean(tab: BrowserTab, meant: Str) {
  expect shown(tab) == meant and listed(tab).is_empty()
  expect tab.texts(css(".legend [data-ink=hand]")) == ["0 set by hand"]
}

test "README.md's example comes out as it's shown there, in each style" {
  tab = open_tab("/")
  start_with(tab, "American", `"It's Jo's '90s show--she's 5'10" tall," he said. Open Mon. - Fri.`)
  expect_clean(tab, "“It’s Jo’s ’90s show—she’s 5′10\u{2033} tall,” he said. Open Mon.–Fri.")
  tab.click("British")
  expect_clean(tab, "‘It’s Jo’s ’90s show~– she’s 5′10\u{2033} tall,’ he said. Open Mon.–Fri.")
  tab.click("French")
  expect_clean(tab, "«~It’s Jo’s ’90s show~— she’s 5′10\u{2033} tall,~» he said. Open Mon.–Fri.")
}

test "times of two kinds make a range, and only some units may fall" {
  tab = open_tab("/")
  start_with(tab, "American", "Open 9am - 17:00 or 9h - 5pm.")
  expect_clean(tab, "Open 9am–17:00 or 9h–5pm.")
  start_with(
    tab,
    "American",
    "Grants are £500k - £1.5m. Run 10km-5km, and add 5ml-10ml, not 10ml-5ml.",
  )
  expect_clean(tab, "Grants are £500k–£1.5m. Run 10km–5km, and add 5ml–10ml, not 10ml-5ml.")
}

test "a speech is interrupted twice while stops are moving" {
  set_time_limit(120s)
  tab = open_tab("/")
  start_with(tab, "British", "")
  tab.click("Move commas and periods")
  type_on(tab, `She called it "the girls'| best 'Cats'| yet."`)
  expect_clean(tab, "She called it ‘the girls’ best “Cats” yet’.")
  tab.click("Move commas and periods")
  expect_clean(tab, "She called it ‘the girls’ best “Cats” yet.’")
}

test "a speech goes on after a paste that was undone" {
  set_time_limit(120s)
  tab = open_tab("/")
  start_with(tab, "British", "")
  type_on(tab, `"We saw`)
  tab.paste("Text", " the boys' club")
  tab.click("Undo")
  expect shown(tab) == "‘We saw"
  type_on(tab, ` 'Cats' today," she said.`)
  expect_clean(tab, "‘We saw “Cats” today,’ she said.")
}

test "a closing quote that was deleted is typed again after a reload" {
  set_time_limit(120s)
  tab = open_tab("/")
  start_with(tab, "British", `"We won," she said.`)
  press_after(tab, "‘We won,’", "backspace")
  expect listed(tab) == ["This quotation is never closed"]
  tab.reload()
  press_after(tab, "‘We won,", "'")
  tab.click("American")
  expect_clean(tab, "“We won,” she said.")
}

// README.md gives this as a limit.
test "typing on after a corrected title that ends the text reads it by its keys, as a guess" {
  set_time_limit(120s)
  tab = open_tab("/")
  start_with(tab, "American", "See 'Emma'")
  press_after(tab, "See “", "shift+right shift+right shift+right shift+right 1 2 space D a y s")
  expect_clean(tab, "See “12 Days”")
  type_on(tab, " today.")
  expect shown(tab) == "See ’12 Days’ today." and listed(tab) == ["This mark is a guess"]
}
