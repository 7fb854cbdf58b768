import ./cells { cells_of, text_of }
import ./setting { set_marks }
import ./styles { Style }

fn dashes_in(text: Str) -> List<Mark> { read_dashes(cells_of(text), cells_of(text)) }

fn dashed(text: Str, style: Style = :american) -> Text {
  text_of(set_marks(cells_of(text), dashes_in(text), style).cells).replace("\u{a0}", "~")
}

test "a pause is written each style's way, however it came" {
  text = each("a - b", "a--b", "a -- b", "a---b", "a—b", "a – b", "a\u{a0}— b")
  expect dashed(text) == "a—b"
  expect dashed(text, style: :british) == "a~– b"
  expect dashed(text, style: :french) == "a~— b"
}

test "a range takes an en dash" {
  text = each(
    "1914-18",
    "pp. 5-12.",
    "9am-5:30pm",
    "$5-$10",
    "May-June",
    "Mon-Fri",
    "500-1000",
    "won 3-2",
    "20%-30%",
    "9 a.m.-5 p.m.",
    "Jan. 5-Feb. 2",
    "3 May-5 June",
  )
  expect dashed(text) == text.replace("-", "–")
  expect dashed("1914 - 1918, 9:00 - 5pm, pages 4 - 9, 1--2")
    == "1914–1918, 9:00–5pm, pages 4–9, 1–2"
}

test "a spaced hyphen after an hour is only a range if another hour follows" {
  expect dashed("9 am - 5 pm, 9 am - 5 came") == "9 am–5 pm, 9 am—5 came"
}

test "a number below zero, or a subtraction, takes a minus" {
  expect dashed("-5, (-.5), -$20, x=-1, 7 - 3 = 4") == "−5, (−.5), −$20, x=−1, 7 − 3 = 4"
  expect dashed("-5--10") == "−5--10"
}

test "compounds, dates, phone numbers, bullets and drawings keep their hyphens" {
  text = each(
    "well-known",
    "pre- and post-war",
    "COVID-19",
    "a 5-10-year plan",
    "2027-01-08",
    "555-0142",
    "555-1200",
    "90210-1234",
    "B2-4",
    "- item\n  - 5 more",
    "---",
    "a ---- b",
    "a -> b",
    "| --- |",
    `the prefix "un-" and -ing`,
  )
  expect dashed(text) == text
}

test "a dash may break off a speech, or lead into one" {
  expect dashed(`"I was--" "I was-" x`) == `"I was—" "I was—" x`
  expect dashed(`"I was--"`, style: :british) == `"I was–"`
  expect dashed("-- Bonjour", style: :british) == "— Bonjour"
}

test "a spaced hyphen between other numbers is only guessed to be a dash" {
  expect dashes_in("Week 1 - 20 came") == [Mark { start: 6, end: 9, role: :pause, is_guess: true }]
}

// The role of a spaced hyphen between these two, and whether that's a guess.
fn between(before: Str, after: Str) -> (Role, Bool) {
  marks = dashes_in("{before} - {after}")
  mark = marks.first_where(found => found.start == before.char_count()) else panic("no mark")
  (mark.role, mark.is_guess)
}

test "two days beside a month are guessed to be a range, if the second is later" {
  for first in 0..=32 {
    for second in 0..=32 {
      role: Role = if 1 <= first < second <= 31 { :range } else { :pause }
      expect between("March {first}", "{second}, 2027") == (role, true)
      expect between("on {first}", "{second} March") == (role, true)
      expect between("Monday {first}", "{second} may come") == (:pause, true)
    }
  }
}

test "a month may be whole or shortened" {
  month = each("January", "Feb.", "Mar", "May", "JUNE", "Sept.", "December")
  expect between("{month} 3", "5.") == (:range, true)
  expect between("(3rd", "5th {month})") == (:range, true)
  expect between("{month} 3", "7 p.m.") == (:pause, true)
}

test "an hour and then a time of day is a range, and a guess if the hour is bare" {
  lead = each("", "Friday ", "March 3, ", "3 March ", "in March. ", "March\n")
  time = "{each("9", "11.45")}{each("pm", " am", "p.m.", " a.m.,", "\u{a0}PM", " P.M.")}"
  for hour in 0..=13 {
    is_hour = 1 <= hour <= 12
    role: Role = if is_hour { :range } else { :pause }
    expect between("{lead}{hour}", time) == (role, true)
    expect between("{lead}{hour}.30", time) == (role, not is_hour)
    if is_hour { expect between("{lead}{hour}:30", time) == (:range, false) }
  }
}

test "no date or price makes a range with a time" {
  before = each("March 3", "March 1-3", "March 1 - 13", "12/3", "2027-03-03", "$3", "£3.50")
  time =
    each("7pm", "7 p.m.", "7:30 AM", "7-9 p.m.", "7 - 9pm", "7 to 9 p.m.", "7 o'clock", "12 noon")
  expect between(before, time) == (:pause, true)
}

test "a number that could end the days or begin the hours begins the hours, as a guess" {
  expect between("March 1", "3 - 7pm") == (:pause, true)
  expect between("March 1 - 3", "7pm") == (:range, true)
}

test "two sums are a range if they begin with the same sign" {
  (first, second) = (each("", "$", "£", "€", "¥"), each("", "$", "£", "€", "¥"))
  sum = each("10", "2.50", ".75", "1,000", "5k", "2 million")
  (role, is_guess) = between("costs {first}{sum}", "{second}{sum}.")
  if first == second and first != "" {
    expect role == :range and not is_guess
  } else {
    expect role == :pause
  }
}

test "a sum isn't a day" {
  expect between("March 3", "$5") == (:pause, true)
  expect between("$3", "5 March") == (:pause, true)
}

test "only a whole number and a proper fraction keep their hyphen" {
  whole = each(1, 8, 12, 350)
  for top in 1..=17 {
    for bottom in 1..=17 {
      fraction = "{top}/{bottom}"
      dash = if top < bottom { "-" } else { "–" }
      expect dashed("{whole}-{fraction}.") == "{whole}{dash}{fraction}."
      expect dashed("9g/{whole}-{fraction}oz") == "9g/{whole}{dash}{fraction}oz"
      expect dashed("1/{whole}-{fraction}") == "1/{whole}–{fraction}"
      expect dashed("0.{whole}-{fraction}") == "0.{whole}–{fraction}"
      expect dashed("{whole}-{fraction}/2027") == "{whole}–{fraction}/2027"
    }
  }
}

const noons: List<Text> = ["noon", "Noon", "MIDNIGHT", "12 noon", "12noon", "12\u{a0}Midnight"]

fn all_times() -> List<Text> {
  var times = copy noons
  for clock in ["1", "12", "9:30", "11.45"] {
    for ending in ["am", "p.m.", " pm", " a.m.", "\u{a0}P.M.", "AM"] {
      times.push("{clock}{ending}")
    }
  }

  times
}

test "a hyphen between any two times is a range, and isn't a guess" {
  (lead, tail) = each(("", ""), ("Open ", ", daily"), ("March 3 (", ")."), ("Sat.", "/Sun."))
  (link, times) = (each("-", " - ", " – ", " -", "- "), all_times())
  for first in times {
    start = "{lead}{first}".char_count()
    range = Mark { start, end: start + link.char_count(), role: :range }
    for second in times {
      expect dashes_in("{lead}{first}{link}{second}{tail}") == [range]
    }
  }
}

test "an hour and then noon or midnight is read just as an hour and then 9 p.m. is" {
  (lead, link) = (each("", "Friday ", "3 March ", "March 1 - "), each("-", " - ", " – ", "- "))
  (minutes, noon) = (each("", ":30", ".30"), each(noons))
  for hour in 1..=12 {
    before = "{lead}{hour}{minutes}{link}"
    expect dashes_in("{before}{noon}") == dashes_in("{before}9 p.m.")
  }
}

test "a time makes no range with a date, or with a word that only looks like a time" {
  for time in all_times() {
    for before in ["March 3", "3 March", "afternoon", "Here I am", "spam", "midnights"] {
      expect between(before, time).0 == :pause
    }

    for after in ["noonday", "noon-hour talks", "midnights", "5 amps", "12 came"] {
      expect between(time, after).0 == :pause
    }
  }
}
