// Dashes that pause or break off, from the paste to what's shown and listed. An unbreakable space
// is written as ~.
import ./proofing { proofed }
import ./spelling { unpaired_sets }
import ./styles { Style }

test "a speech may end in a spaced dash" {
  speech = `"I was going to - " she said.`
  expect proofed(speech) == "“I was going to—” she said."
  expect proofed(speech, style: :french) == "«~I was going to—~» she said."
}

test "a dash before a negative number is a pause" {
  expect proofed("Cold - -3") == "Cold—−3"
  expect proofed("Cold - -3", style: :british) == "Cold~– −3"
}

test "a hyphen that comes out as a dash is read as one" {
  expect proofed("'But I-' she said.") == "“But I—” she said."
  expect proofed("'But I-' she said.", style: :british) == "‘But I–’ she said."
  expect proofed("« But I- » and « un- »") == "“But I—” and “un-”"
  expect proofed(`"But I--"--she stopped.`, style: :british) == "‘But I–’~– she stopped."
  expect proofed(`"No--I-"`, style: :british) == "‘No~– I–’" and proofed(`"No--I-"`) == "“No—I—”"
  expect proofed("20 %-30 %", style: :french) == "20\u{202f}%–30\u{202f}%"
  expect proofed("Kids—5-12 only...6-8...or 9") == "Kids—5–12 only…6–8…or 9"
}

test "a quoted list of prefixes keeps its last hyphen" {
  expect proofed("the 'pre- and post-' forms") == "the “pre- and post-” forms"
}

test "so does any list of prefixes, in any marks, but not a speech that breaks off" {
  (quotes, style) = (each(unpaired_sets), each(Style.all))
  list = "{each("", "all ", "ante-, ")}pre-{each(" and", " or", " to", ",", ", and")} post-"
  expect proofed("the {quotes.opening(0)}{list}{quotes.closing(0)} forms", style: style)
    .contains(list)
  expect not proofed("{quotes.opening(0)}You and I-{quotes.closing(0)} he said", style: style)
    .has('-')
}

test "the page's own British pause stays a pause" {
  british = proofed("We met on Monday--Friday was full.", style: :british)
  expect british == "We met on Monday~– Friday was full."
  expect proofed(british) == "We met on Monday—Friday was full."
}

const dash_neighbors: List<Text> = [
  "word", `"word"`, "Monday", "May 3", "5 June", "1990", "9 a.m.", "7:30", "5pm", "pages 4", "20",
  "$10", "3 = 4", "-3",
]

test "a spaced en dash is set and queried just as a spaced hyphen is" {
  (before, after, style) = (each(dash_neighbors), each(dash_neighbors), each(Style.all))
  expect proofed("{before} – {after}", style: style) == proofed("{before} - {after}", style: style)
}

test "an en dash after an unbreakable space is a pause, whatever it's between" {
  (before, after) = (each(dash_neighbors), each(dash_neighbors))
  expect proofed("{before}~– {after}") == "{proofed(before)}—{proofed(after)}"
}
