// Copy with numbers below zero, dates and measures in it.
import ./proofing { proofed }
import ./styles { Style }

test "a minus isn't taken for part of a dash" {
  expect proofed("Lows of -5°C--10°C.") == "Lows of −5°C--10°C."
  expect proofed("Meet at 40.7,-74.0.") == "Meet at 40.7,−74.0."
  expect proofed("Lows of -5 - -10.") == "Lows of −5—[guess]−10."
}

test "a number below zero keeps its sign after another, whatever their units" {
  (sign, unit) = (each("", "$"), each("", "°", "°C", " °F", "%", " %", "km"))
  (first, second) = ("{sign}{each("5", "2.5", "1,000")}{unit}", "{sign}10{unit}")
  link = each("-", " - ", " – ", "–", ",", ", ", "/", " to ")
  shown = proofed("From -{first}{link}-{second} or so", style: each(Style.all))
  expect shown.contains("−{sign}10") or shown.contains("-{sign}10")
}

test "and after a proper dash, whatever is before that" {
  text = "{each("Cold", "5", "5°C", `"Cold"`)}{each("–", "—", " —", " – ")}-10 or so"
  expect proofed(text, style: each(Style.all)).contains("−10")
}

test "shortened weekdays make a range, and a weekday and a month don't" {
  expect proofed("Open Mon.-Fri. and Jan. - Feb.") == "Open Mon.–Fri. and Jan.–Feb."
  expect proofed("MONDAY - FRIDAY") == "MONDAY–FRIDAY"
  expect proofed("Friday - May Day picnic") == "Friday—May Day picnic"
}
