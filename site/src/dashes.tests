import ./cells { cells_of, text_of }
import ./setting { set_marks }
import ./styles { Style }

fn dashed(text: Str, style: Style = :american) -> Text {
  cells = cells_of(text)
  text_of(set_marks(cells, read_dashes(cells), style).cells).replace("\u{a0}", "~")
}

test "a pause is written each style's way, however it came" {
  text = each("a - b", "a--b", "a -- b", "a---b", "a—b", "a – b", "a\u{a0}— b")
  expect dashed(text) == "a—b"
  expect dashed(text, style: :british) == "a~– b"
  expect dashed(text, style: :french) == "a~— b"
}

test "a range takes an en dash" {
  text = each(
    "1914-18",
    "pp. 5-12.",
    "9am-5:30pm",
    "$5-$10",
    "May-June",
    "Mon-Fri",
    "500-1000",
    "won 3-2",
    "20%-30%",
    "9 a.m.-5 p.m.",
    "Jan. 5-Feb. 2",
    "3 May-5 June",
  )
  expect dashed(text) == text.replace("-", "–")
  expect dashed("1914 - 1918, 9:00 - 5pm, pages 4 - 9, 1--2")
    == "1914–1918, 9:00–5pm, pages 4–9, 1–2"
}

test "a spaced hyphen after an hour is only a range if another hour follows" {
  expect dashed("9 am - 5 pm, 9 am - 5 came") == "9 am–5 pm, 9 am—5 came"
}

test "a number below zero, or a subtraction, takes a minus" {
  expect dashed("-5, (-.5), -$20, x=-1, 7 - 3 = 4") == "−5, (−.5), −$20, x=−1, 7 − 3 = 4"
  expect dashed("-5--10") == "−5--10"
}

test "compounds, dates, phone numbers, bullets and drawings keep their hyphens" {
  text = each(
    "well-known",
    "pre- and post-war",
    "COVID-19",
    "a 5-10-year plan",
    "2027-01-08",
    "555-0142",
    "555-1200",
    "90210-1234",
    "B2-4",
    "- item\n  - 5 more",
    "---",
    "a ---- b",
    "a -> b",
    "| --- |",
    `the prefix "un-" and -ing`,
  )
  expect dashed(text) == text
}

test "a dash may break off a speech, or lead into one" {
  expect dashed(`"I was--" "I was-" x`) == `"I was—" "I was—" x`
  expect dashed(`"I was--"`, style: :british) == `"I was–"`
  expect dashed("-- Bonjour", style: :british) == "— Bonjour"
}

test "a spaced hyphen between other numbers is only guessed to be a dash" {
  expect read_dashes(cells_of("Week 1 - 20 came"))
    == [Mark { start: 6, end: 9, role: :pause, is_guess: true }]
}
