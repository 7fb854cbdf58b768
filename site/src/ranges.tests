// Ranges, from the paste to what's shown and listed. An unbreakable space is written as ~.
import ./proofing { proofed }
import ./styles { Style }

test "a year and the present, two dates and two times with an h are ranges" {
  text = "Chair, 1990 - present (2019-Present). Closed Dec. 28, 2026 - Jan. 3, 2027. "
    + "Open 9h30-10h30 and 9h - 10h30."
  expect proofed(text, style: each(Style.all))
    == "Chair, 1990–present (2019–Present). Closed Dec. 28, 2026–Jan. 3, 2027. "
      + "Open 9h30–10h30 and 9h–10h30."
  expect proofed("In 1990 - presents were rare.") == "In 1990—presents were rare."
}

test "two amounts that rise are a range, and a guess if the hyphen is spaced" {
  text = "Take 5 kg-10 kg, or 10% - 15% of it."
  expect proofed(text, style: each(Style.american, :british))
    == "Take 5~kg–10~kg, or 10%–[guess]15% of it."
  expect proofed(text, style: :french)
    == "Take 5~kg–10~kg, or 10\u{202f}%–[guess]15\u{202f}% of it."
  expect proofed("He lost 10 kg - 5 kg of it in May.") == "He lost 10~kg—5~kg of it in May."
}

test "a word processor's spaced en dash can be a range" {
  expect proofed("Open Monday – Friday, 9 a.m. – 5 p.m., 1990 – 1995.", style: each(Style.all))
    == "Open Monday–Friday, 9~a.m.–5~p.m., 1990–1995."
}

test "spaced days, hours and sums are ranges, and a bare day or hour is a guess" {
  expect proofed("The fair is March 3 - 5, from 7:30 - 9 p.m., and costs $10 - $15.")
    == "The fair is March 3–[guess]5, from 7:30–9~p.m., and costs $10–$15."
  expect proofed("Come 1 – 3 March, from 6 - 8pm.", style: :british)
    == "Come 1–[guess]3 March, from 6–[guess]8pm."
}

test "a date and then a time is guessed to be a pause" {
  expect proofed("March 3 - 7 p.m. in the hall. Week 1 – 20 came.")
    == "March 3—[guess]7~p.m. in the hall. Week 1—[guess]20 came."
}

test "one and a half isn't a range" {
  text = `Add 1-1/2 cups, then 1/2-3/4 cup, to an 8-1/2" pan. Closed 12/24-12/26.`
  expect proofed(text, style: each(Style.all))
    == "Add 1-1/2 cups, then 1/2–3/4 cup, to an 8-1/2\u{2033} pan. Closed 12/24–12/26."
}

test "opening hours are ranges, however each time is written" {
  hours = "Open 10 a.m. - noon, noon – 2 p.m., 9am - 5 p.m., 9 a.m.-5pm and 8 p.m.-midnight."
  expect proofed(hours, style: each(Style.all))
    == "Open 10~a.m.–noon, noon–2~p.m., 9am–5~p.m., 9~a.m.–5pm and 8~p.m.–midnight."
  expect proofed("Come 10:30 - noon or 9 - noon, or Noon-2 p.m., or 11am - 12 noon.")
    == "Come 10:30–noon or 9–[guess]noon, or Noon–2~p.m., or 11am–12 noon."
}

test "noon makes no range with a date, or as part of a word" {
  expect proofed("March 3 - noon in the hall. Sunday afternoon - 2 p.m. sharp. A noon-hour talk.")
    == "March 3—noon in the hall. Sunday afternoon—2~p.m. sharp. A noon-hour talk."
}

const links: List<Text> = ["-", " - ", " – ", " -", "- ", "~- ", "  -  "]

// In every style and however it's spaced, the hyphen is closed up and each end is set as it is
// alone.
fn expect_range(first: Str, second: Str, is_guess_if_spaced: Bool = false) {
  for style in Style.all {
    (from, to) = (proofed("So {first}", style: style), proofed("{second}, daily", style: style))
    for link in links {
      dash = if is_guess_if_spaced and link != "-" { "–[guess]" } else { "–" }
      expect proofed("So {first}{link}{second}, daily", style: style) == "{from}{dash}{to}"
    }
  }
}

fn expect_pause(first: Str, second: Str) {
  expect proofed("So {first} - {second} it is").contains("—")
}

test "any year makes a range with the whole word present" {
  year = each("1066", "2026", "May 1990", "3/1990", "mid-1990", "Dec. 28, 2026", "1985-1990")
  expect_range(year, each("present", "Present", "PRESENT"))
}

test "but not with part of a word, and no other number does" {
  expect_pause("1990", each("presents", "presently", "present-day", "present's", "represent"))
  expect_pause(each("90", "199", "19900", "9999", "1990s", "A1990", "$1990"), "present")
}

const full_dates: List<Text> = [
  "Dec. 28, 2026", "December 28 2026", "MAY 1st, 2027", "3 Jan. 2027", "the 3rd of January, 2027",
  "12/28/2026", "28/12/26", "28.12.2026", "2026-12-28", "28-Dec-2026",
]

test "any two dates with a month, a day and a year are a range, with or without weekdays" {
  set_time_limit(120s)
  (first, second) = (each(full_dates), each(full_dates))
  for weekday in ["", "Monday, ", "Sun. "] { expect_range("{weekday}{first}", "{weekday}{second}") }
}

test "a date makes no range with what lacks a month, a day or a year" {
  other = each("Jan. 32, 2027", "Room 3, 2027", "1, 2, 2027", "13/13/2027", "1.2.27", "May 3, 27")
  expect_pause("Dec. 28, 2026", each(other, "Jan. 3", "January 2027"))
  expect_pause(other, "Dec. 28, 2026")
}

const h_times: List<Text> = ["0h", "9h30", "09h05", "9 h 30", "9~h~30", "17h", "17 h", "24H"]

test "any two times with an h are a range, even overnight" {
  expect_range(each(h_times), each(h_times))
}

test "a time with an h makes no range with what only looks like one" {
  other = each("25h30", "9h75", "9h3", "9 hours", "A9h30", "1.5 h", "930")
  expect_pause("9h30", other)
  expect_pause(other, "9h30")
}

// In rising order.
const figures: List<Text> = [
  "0,125", ".5", "3/4", "1", "1-1/4", "1 1/2", "2,5", "2.75", "9", "10", "999", "1,000", "1 200",
  "1.200,50", "1,200.75", "20,000",
]

test "two amounts are a range just if the second is larger, however their figures are written" {
  for low, first in figures {
    for high, second in figures {
      if low < high {
        expect_range("{first} kg", "{second} kg", is_guess_if_spaced: true)
      } else {
        expect_pause("{first} kg", "{second} kg")
        expect proofed("{first} kg-{second} kg").contains("kg-")
      }
    }
  }
}

test "and so are halves, and amounts below zero" {
  (low, high) = each(
    ("½ lb", "¾ lb"),
    ("1 lb", "1½ lbs"),
    ("1 ½ oz.", "2 oz."),
    ("-10 °C", "5 °C"),
    ("−3%", "1%"),
  )
  expect_range(low, high, is_guess_if_spaced: true)
  expect_pause(high, low)
  expect proofed("-10 °C - -5 °C") == "−10~°C–[guess]−5~°C"
}

const units: List<Text> = ["%", "mm", "m", "kg", "l", "min", "kWh", "GB", "°", "°C", "°F", "€", "$"]

test "two amounts need the same unit or sign, with or without a space" {
  (unit, gap) = (each(units), each("", " ", "~"))
  expect_range("5{gap}{unit}", "10{each("", " ")}{unit}", is_guess_if_spaced: true)
  for other in units.filter(other => other != unit) + ["", "goats", "l'an"] {
    expect_pause("5{gap}{unit}", "10{gap}{other}")
  }

  expect_pause("5 goats", "10 goats")
  expect_pause("A5{gap}{unit}", "10{gap}{unit}")
}

test "hours that aren't times are amounts" {
  expect proofed("1.5 h - 2 h, or 30 h - 40 h") == "1.5~h–[guess]2~h, or 30~h–[guess]40~h"
}

test "what was already a range or a subtraction isn't changed, or listed" {
  expect proofed("15%-10%, 30h - 40h, $5m - $10m") == "15%–10%, 30h–40h, $5m–$10m"
  expect proofed("10% - 15% = -5%") == "10% − 15% = −5%"
  expect proofed("17h - 9h = 8h, and 17h -9h = 8h") == "17h − 9h = 8h, and 17h −9h = 8h"
}

test "a range with a space only before its hyphen gets no minus, and either reading is listed" {
  expect proofed(
    "Chair 1990 -1995. Ages 5 -12, 6 -8pm, $10 -$15. Open 7:30 –9 p.m.",
    style: each(Style.all),
  )
    == "Chair 1990–[guess]1995. Ages 5–[guess]12, 6–[guess]8pm, $10–[guess]$15. "
      + "Open 7:30–[guess]9~p.m."
  expect proofed("Dues $100 -$15. In 1990 -12 was the low. It fell to -5. Open 9am -5pm.")
    == "Dues $100 −[guess]$15. In 1990 −[guess]12 was the low. It fell to −5. Open 9am–5pm."
}

const ends: List<Text> = [
  "5", "12", "40", "2.5", "1½", "1990", "1995", "7:30", "17:00", "6pm", "8 p.m.", "9 am", "9h30",
  "3rd", "10%", "15 %", "5 kg", "10 kg", "20 €", "4°C", "$10", "£2 million", "12/28/2026", "6\"",
]

test "between any two numbers, it's a range just if a spaced hyphen is, and no minus is unlisted" {
  set_time_limit(120s)
  (lead, first, second) = (each("So", "Ages", "March"), each(ends), each(ends))
  spaced = proofed("{lead} {first} - {second} now").replace("[guess]", "")
  for link in [" -", " –", "  -"] {
    shown = proofed("{lead} {first}{link}{second} now")
    is_range_anyhow = link != " –" and not proofed("{lead} {first}- {second} now").contains("- ")
    if not is_range_anyhow {
      expect shown.contains("–[guess]") or shown.contains(" −[guess]")
    }

    if spaced.contains("–") {
      expect shown.replace("[guess]", "") == spaced
    } else {
      expect shown.contains(" −")
    }
  }
}

// In rising order.
const sums: List<Text> = [
  "0.50", "9", "10", "10.25", "999", "1,000", "1990", "2000", "5k", "20 thousand", "1m",
  "1.5 million", "2,000,000", "1bn", "2 billion",
]

test "between sums it's a minus if the second is smaller" {
  sign = each("$", "€")
  for low, first in sums {
    for high, second in sums {
      dash = if high < low { " −" } else { "–" }
      expect proofed("{sign}{first} -{sign}{second}.")
        == "{sign}{first}{dash}[guess]{sign}{second}."
    }
  }
}

test "a minus that follows no number, or that came as one, isn't listed" {
  text = each("Mon -5 Tue -3", "In 1990, -12", "Zone B2 -5", "It was 5. -3 came next", "1990 −1995")
  expect proofed(text) == text.replace("-", "−")
}
