// Copy with numbers below zero, dates and measures in it.
import ./proofing { proofed }
import ./styles { Style }

test "a minus isn't taken for part of a dash" {
  expect proofed("Lows of -5°C--10°C.") == "Lows of −5°C--10°C."
  expect proofed("Meet at 40.7,-74.0.") == "Meet at 40.7,−74.0."
  expect proofed("Lows of -5 - -10.") == "Lows of −5—[guess]−10."
}

test "a number below zero keeps its sign after another, whatever their units" {
  (sign, unit) = (each("", "$"), each("", "°", "°C", " °F", "%", " %", "km"))
  (first, second) = ("{sign}{each("5", "2.5", "1,000")}{unit}", "{sign}10{unit}")
  link = each("-", " - ", " – ", "–", ",", ", ", "/", " to ")
  shown = proofed("From -{first}{link}-{second} or so", style: each(Style.all))
  expect shown.contains("−{sign}10") or shown.contains("-{sign}10")
}

test "and after a proper dash, whatever is before that" {
  text = "{each("Cold", "5", "5°C", `"Cold"`)}{each("–", "—", " —", " – ")}-10 or so"
  expect proofed(text, style: each(Style.all)).contains("−10")
}

test "shortened weekdays make a range, and a weekday and a month don't" {
  expect proofed("Open Mon.-Fri. and Jan. - Feb.") == "Open Mon.–Fri. and Jan.–Feb."
  expect proofed("MONDAY - FRIDAY") == "MONDAY–FRIDAY"
  expect proofed("Friday - May Day picnic") == "Friday—May Day picnic"
}

const weekdays: List<Text> = ["Monday", "Tues", "Wed.", "Thurs.", "FRIDAY", "SAT", "SUN."]
const month_names: List<Text> = ["January", "Feb", "Mar.", "May", "JUNE", "SEPT.", "DEC"]

test "two weekdays or two months are a range, however each is written" {
  (names, link) = (each(weekdays, month_names), each("-", " - ", " – "))
  (first, second) = ("{each(names)}{each("", " 5")}", each(names))
  expect proofed("Open {first}{link}{second}") == "Open {first}–{second}"
}

test "a weekday and a month are only a range as parts of two dates" {
  (weekday, month) = (each(weekdays), each(month_names))
  for (first, second) in [(weekday, month), (weekday, "{month} 6"), ("{month} 6", weekday)] {
    expect proofed("{first} - {second} in the hall") == "{first}—{second} in the hall"
  }

  expect proofed("{month} 6 - {weekday}, {month} 7") == "{month} 6–{weekday}, {month} 7"
  expect proofed("6 {month} - {weekday} 7 {month}") == "6 {month}–{weekday} 7 {month}"
}

test "a whole name and a period end a sentence" {
  (first, second) = each(("May.", "June"), ("Monday.", "Friday"))
  expect proofed("{first} - {second}") == "{first}—{second}"
}

test "a measure before a letter is still a measure, and two of them make a range" {
  expect proofed(`It's 12"W x 8"H.`) == "It’s 12\u{2033}W x 8\u{2033}H."
  expect proofed(`At 40°26'46"N 79°58'W.`) == "At 40°26′46\u{2033}N 79°58′W."
  expect proofed(`Dig 6"-8" deep.`) == "Dig 6\u{2033}–8\u{2033} deep."
}

fn primed(text: Str) -> Text { text.replace("'", "′").replace("\"", "\u{2033}") }

test "a size or a bearing has primes, in a quotation or out of one" {
  (mark, letter) = (each("'", "\""), each("W", "H", "D", "L", "N", "E"))
  size = each("12{mark}{letter} x 8{mark}{letter}", "33°52'S 151°12'", `40°26'46"S`, `8"tall`)
  expect proofed("It is {size} in all", style: each(Style.all)) == "It is {primed(size)} in all"
  expect proofed("\"It is {size} in all,\" he said") == "“It is {primed(size)} in all,” he said"
}

test "a decade isn't a measure" {
  expect proofed("the 1990's, THE 1990'S and 86'd") == "the 1990’s, THE 1990’S and 86’d"
}

test "two measures of one kind are a range, but feet and then inches are one measure" {
  (first, second, style) =
    (each("6", "1/2", "2.5", "2½"), each("8", "3/4", "10.5"), each(Style.all))
  for (from, to) in [("'", "'"), ("\"", "\""), ("'2\"", "'4\"")] {
    expect proofed("{first}{from}-{second}{to} deep", style: style)
      == primed("{first}{from}–{second}{to} deep")
  }

  expect proofed("5'-{second}\" tall", style: style) == primed("5'-{second}\" tall")
}
