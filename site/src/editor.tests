import test_tabs { BrowserTab, css, open_blank_tab, open_tab, role, wait }
import ./browsing { click_on }

with test_tabs

test "the text, its style and its hand-set marks outlast a reload" {
  tab = open_tab("/")
  tab.type("Text", `a - b "the boys' toys" x`)
  tab.click("Next mark")
  tab.click("Minus sign")
  tab.click("British")
  tab.reload()
  expect tab.value("Text") == "a−b ‘the boys’ toys’ x"
  tab.click("American")
  tab.click("Next mark")
  tab.click("Let the page decide")
  expect tab.value("Text") == "a—b “the boys’ toys” x"
}

test "two tabs take turns at one text" {
  (first, second) = (open_tab("/"), open_tab("/"))
  first.type("Text", `"a"`)
  wait(1s)
  second.click("British")
  wait(1s)
  expect first.value("Text") == "‘a’" and second.value("Text") == "‘a’"
  expect first.is_disabled("Undo")
}

test "a saved note that points nowhere doesn't lose the text" {
  tab = open_blank_tab()
  tab.store(:local, "draft", `{"text":"it's","notes":[{"at":99,"is_answer":true}]}`)
  tab.visit("/")
  expect tab.value("Text") == "it’s"
}

test "a burst of typing, a switch and a hand-set mark are each undone in one step" {
  tab = open_tab("/")
  expect tab.is_disabled("Undo")
  tab.type("Text", `"a"`)
  wait(2s)
  for key in ["space", "b", "c"] { tab.press(key) }
  tab.click("British")
  tab.click("British")
  tab.click("Next mark")
  tab.click("Straight double quote")
  for earlier in ["‘a’ bc", "“a” bc", "“a”"] {
    tab.press("ctrl+z")
    expect tab.value("Text") == earlier
  }

  tab.press("ctrl+shift+z")
  tab.click("Redo")
  tab.click("Redo")
  expect tab.value("Text") == "\"a’ bc" and tab.is_disabled("Redo")
}

test "Undo and Redo bring hand-set marks back as hand-set, and so does a reload after them" {
  tab = open_tab("/")
  tab.type("Text", `😀 a - b "c" d`)
  for step in ["Next mark", "Minus sign", "Next mark", "Straight double quote", "Clear", "Undo"] {
    tab.click(step)
  }

  expect tab.value("Text") == "😀 a−b \"c” d"
  for step in ["Undo", "Undo", "Redo"] { tab.click(step) }
  expect tab.value("Text") == "😀 a−b “c” d"
  tab.click("Redo")
  tab.reload()
  tab.click("French")
  expect tab.value("Text") == "😀 a−b \"c\u{a0}» d"
  expect tab.texts(css(".legend li")).last() == "2 set by hand"
}

test "a passage that's cut and pasted keeps its hand-set marks and its apostrophes" {
  tab = open_tab("/")
  tab.type("Text", `7-11 "the boys' toys" x`)
  tab.click("Next mark")
  tab.click(role(:button, "Hyphen"))
  tab.click("British")
  tab.press_in("Text", "ctrl+a")
  tab.fire_event("Text", "cut")
  tab.press("backspace")
  expect tab.value("Text") == ""
  tab.paste("Text", "7-11 ‘the boys’ toys’ x")
  tab.click("American")
  expect tab.value("Text") == "7-11 “the boys’ toys” x"
}

test "a hand-set mark that's pasted over its likeness is still hand-set" {
  tab = open_tab("/")
  tab.type("Text", "a--b")
  tab.click("Next mark")
  tab.click(role(:button, "Em dash"))
  tab.press_in("Text", "ctrl+a")
  tab.fire_event("Text", "cut")
  tab.press("backspace")
  tab.type("Text", "a--b")
  tab.press_in("Text", "ctrl+a")
  tab.paste("Text", "a—b")
  tab.click("British")
  expect tab.value("Text") == "a—b"
}

test "finished text that's pasted into a new page doesn't change" {
  (first, second) = (open_tab("/"), open_tab("/", browser: "other"))
  for style in ["British", "French", "American"] {
    first.click(style)
    second.click(style)
    second.click("Clear")
    second.paste("Text", first.value("Text"))
    expect second.value("Text") == first.value("Text")
  }
}

test "an Undo is saved too" {
  tab = open_tab("/")
  first = tab.value("Text")
  tab.click("Clear")
  tab.click("Undo")
  tab.reload()
  expect tab.value("Text") == first
}

test "the caret keeps its place in the words through a switch" {
  tab = open_tab("/")
  tab.type("Text", `"a" bc`)
  tab.press("left")
  tab.click("French")
  tab.click("Insert")
  tab.click(role(:menuitem, "Hyphen"))
  expect tab.value("Text") == "«\u{a0}a\u{a0}» b-c"
}

test "a dash that's put in over its likeness is set by hand" {
  tab = open_tab("/")
  tab.type("Text", "a--b")
  for key in ["left", "shift+left"] { tab.press(key) }
  tab.paste("Text", "—")
  tab.click("British")
  expect tab.value("Text") == "a—b"
}

test "any proper mark that's put in alone outlasts a switch, whatever it replaces" {
  set_time_limit(120s)
  tab = open_tab("/")
  for (text, mark) in [(`"a"b`, "”"), ("1-2", "–"), ("a's", "’"), ("a...b", "…"), ("a+b", "—")] {
    tab.click("American")
    tab.type("Text", text)
    for key in ["left", "shift+left"] { tab.press(key) }
    tab.paste("Text", mark)
    tab.click("French")
    expect tab.texts(css(".galley [data-ink=hand]")) == [mark]
  }
}

test "Insert goes in at the caret, whether or not that has left a held space" {
  tab = open_tab("/")
  (last_key, inserted) = each(("shift", "“a −” b"), ("end", "“a” b−"))
  tab.type("Text", `"a" b`)
  for key in ["left", "left", "left", "space", last_key] { tab.press(key) }
  tab.click("Insert")
  tab.click(role(:menuitem, "Minus sign"))
  expect tab.value("Text") == inserted
}

test "typing goes on where it left off, though the text was set while she was away" {
  tab = open_tab("/")
  tab.type("Text", `"a" bc`)
  tab.press("left")
  tab.click("French")
  tab.focus("Text")
  tab.press("x")
  expect tab.value("Text") == "«\u{a0}a\u{a0}» bxc"
}

test "wherever the caret or the selection is moved, it's still there after a visit to a button" {
  set_time_limit(120s)
  tab = open_tab("/")
  for (moves, meant) in [
    ("home", "|😀 “a” bc"),
    ("home right right right", "😀 “|a” bc"),
    ("shift", "😀 “a|” bc"),
    ("right right right", "😀 “a” b|c"),
    ("end shift+left shift+left", "😀 “a” |"),
    ("home shift+end", "|"),
  ] {
    tab.type("Text", `😀 "a" bc`)
    for key in "left left left left space {moves}".split(' ') { tab.press(key) }
    tab.focus("British")
    tab.focus("Text")
    tab.paste("Text", "|")
    expect tab.value("Text").replace(" ”", "”") == meant
  }
}

// Drags the first characters to the empty end of their line.
fn drag_to_end(tab: BrowserTab, count: Int) {
  tab.press_in("Text", "home")
  for _ in 0..count { tab.press("shift+right") }
  tab.point_at("Text", 75.0, 45.0)
  tab.pointer_down()
  for x in [100.0, 500.0, 510.0] { tab.point_at("Text", x, 45.0) }
  tab.pointer_up()
  wait(1s)
}

test "a word that's dragged away from a dash is moved" {
  tab = open_tab("/")
  tab.type("Text", "Hello - so ")
  drag_to_end(tab, 5)
  expect tab.value("Text") == " - so Hello"
}

test "a drag does what a cut and a paste would, and is undone in one step" {
  set_time_limit(120s)
  tab = open_tab("/")
  for (style, text, count) in [
    ("American", "Hello there ", 6),
    ("American", "Hello's 1990 ", 5),
    ("British", `"Hello there" `, 7),
    ("French", "Hello? So ", 5),
    ("French", `"Hello there," he said `, 16),
  ] {
    tab.click(style)
    tab.type("Text", text)
    before = tab.value("Text")
    drag_to_end(tab, count)
    dragged = tab.value("Text")
    tab.click("Undo")
    expect dragged != before and tab.value("Text") == before

    tab.press_in("Text", "home")
    for _ in 0..count { tab.press("shift+right") }
    tab.fire_event("Text", "cut")
    for key in ["backspace", "end"] { tab.press(key) }
    tab.paste("Text", before.first_chars(count))
    expect dragged == tab.value("Text")
  }
}

fn hand_count(tab: BrowserTab) -> Text {
  tab.texts(css(".legend li")).last() else panic("no legend")
}

test "quotes that the keyboard has curled are set, and follow a switch" {
  tab = open_tab("/")
  tab.type("Text", "“It’s the ‘90s, and he’s 5’10” tall,” she said.")
  expect tab.value("Text") == "“It’s the ’90s, and he’s 5′10\u{2033} tall,” she said."
  expect hand_count(tab) == "0 set by hand"
  tab.click("British")
  expect tab.value("Text") == "‘It’s the ’90s, and he’s 5′10\u{2033} tall,’ she said."
}

test "typed guillemets get their spaces, and follow a switch" {
  tab = open_tab("/")
  tab.click("French")
  tab.type("Text", "Il dit «oui».")
  expect tab.value("Text") == "Il dit «\u{a0}oui\u{a0}»."
  tab.click("American")
  expect tab.value("Text") == "Il dit “oui”."
}

test "a quote that's typed over another is a correction, and outlasts a switch and a reload" {
  tab = open_tab("/")
  tab.click("Clear")
  tab.paste("Text", `Ask 'Keb about "it" now.`)
  for key in "home right right right right shift+right ’".split(' ') { tab.press(key) }
  tab.click("British")
  for _ in 0..2 {
    expect tab.value("Text") == "Ask ’Keb about ‘it’ now." and hand_count(tab) == "1 set by hand"
    tab.reload()
  }
}

test "quotes that were saved as set by hand stay so" {
  tab = open_blank_tab()
  notes = `[{"at":0,"hand":"open_double","is_answer":false},{"at":2,"hand":"close_double","is_answer":false}]`
  tab.store(:local, "draft", "\{\"text\":\"“a”\",\"notes\":{notes}}")
  tab.visit("/")
  tab.click("British")
  expect tab.value("Text") == "“a”" and hand_count(tab) == "2 set by hand"
}

test "a draft that was saved before stops could move opens as it was" {
  tab = open_blank_tab()
  tab.store(:local, "draft", `{"text":"so \"a,\" b","style":"british","notes":[]}`)
  tab.visit("/")
  expect tab.value("Text") == "so ‘a,’ b" and not tab.is_checked("Move commas and periods")
}

test "a stop and a quote change places as they're typed, and Backspace takes what's shown" {
  tab = open_tab("/")
  tab.click("Move commas and periods")
  tab.type("Text", `Bring "a pie",`)
  expect tab.value("Text") == "Bring “a pie,”"
  for key in `space n o t space " c a k e " . . . space x`.split(' ') { tab.press(key) }
  expect tab.value("Text") == "Bring “a pie,” not “cake”… x"
  tab.click("British")
  tab.type("Text", `Bring "a pie."`)
  expect tab.value("Text") == "Bring ‘a pie’."
  tab.press("backspace")
  expect tab.value("Text") == "Bring ‘a pie’"
}

test "typing goes on inside a quotation that its comma has left, unless the caret is moved" {
  tab = open_tab("/")
  (between, expected) =
    each(("shift", "a ‘pie, x’"), ("right", "a ‘pie’, x"), ("end", "a ‘pie’, x"))
  for step in ["Move commas and periods", "British"] { tab.click(step) }
  tab.type("Text", `a "pie"`)
  for key in ["left", ","] { tab.press(key) }
  expect tab.value("Text") == "a ‘pie’,"
  for key in [between, "space", "x"] { tab.press(key) }
  expect tab.value("Text") == expected
}

test "a pair is typed, deleted, set by hand and given back as one mark" {
  tab = open_tab("/")
  tab.click("Clear")
  for key in "S a y space ' ' h e l l o ' '".split(' ') { tab.press(key) }
  expect tab.value("Text") == "Say “hello”"
  expect tab.texts(css(".galley [data-ink=quote]")) == ["“", "”"]
  expect tab.has_text(css(".legend"), "2 quotation marks") and tab.count(css(".queries li")) == 0
  tab.press("backspace")
  expect tab.value("Text") == "Say “hello"
  expect tab.texts(css(".queries strong")) == ["This quotation is never closed"]
  for key in ["'", "'"] { tab.press(key) }
  click_on(tab, ".galley [data-ink=quote]", 1)
  tab.click("Straight double quote")
  expect tab.value("Text") == "Say “hello\""
  tab.reload()
  expect tab.value("Text") == "Say “hello\""
  click_on(tab, ".galley [data-ink=hand]", 0)
  tab.click("Let the page decide")
  expect tab.value("Text") == "Say “hello”"
}

test "a word in single quotes can be deleted and typed again" {
  tab = open_tab("/")
  tab.type("Text", "Say 'a'.")
  for key in ["left", "left", "backspace", "b", "c"] { tab.press(key) }
  expect tab.value("Text") == "Say “bc”."
}

test "the pairs of a saved draft, a paste and a file are each read as one mark" {
  tab = open_blank_tab()
  tab.store(:local, "draft", `{"text":"''Go,'' she said.","style":"british","notes":[]}`)
  tab.visit("/")
  expect tab.value("Text") == "‘Go,’ she said."
  tab.click("Clear")
  tab.paste("Text", "‘’We won,’’ she said.")
  expect tab.value("Text") == "‘We won,’ she said."
  tab.add_file("a.txt", "text/plain", "He is 5'10'' tall.".bytes)
  tab.type(css("input[type=file]"), "a.txt")
  expect tab.value("Text") == "He is 5′10\u{2033} tall."
}

test "in French, Backspace takes a mark's gap with it" {
  set_time_limit(120s)
  tab = open_tab("/")
  for (text, rest, keys, meant) in [
    ("Vraiment ? Oui", 4, "backspace .", "Vraiment. Oui"),
    ("Vraiment\u{202f}? Oui", 4, "backspace .", "Vraiment. Oui"),
    ("Lieu : Paris", 6, "backspace ,", "Lieu, Paris"),
    ("Il a 10 % ici", 4, "backspace", "Il a 10 ici"),
  ] {
    for step in ["French", "Clear"] { tab.click(step) }
    tab.paste("Text", text)
    for _ in 0..rest { tab.press("left") }
    for key in keys.split(' ') { tab.press(key) }
    expect tab.value("Text") == meant
    tab.click("American")
    expect tab.value("Text") == meant
  }
}
