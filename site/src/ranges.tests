// Ranges that are known by their two ends, however the hyphen is spaced.
import ./proofing { proofed }
import ./styles { Style }

test "a year and the present, two dates and two times with an h are ranges" {
  text = "Chair, 1990 - present (2019-Present). Closed Dec. 28, 2026 - Jan. 3, 2027. "
    + "Open 9h30-10h30 and 9h - 10h30."
  expect proofed(text, style: each(Style.all))
    == "Chair, 1990–present (2019–Present). Closed Dec. 28, 2026–Jan. 3, 2027. "
      + "Open 9h30–10h30 and 9h–10h30."
  expect proofed("In 1990 - presents were rare.") == "In 1990—presents were rare."
}

test "two amounts that rise are a range, and a guess if the hyphen is spaced" {
  text = "Take 5 kg-10 kg, or 10% - 15% of it."
  expect proofed(text, style: each(Style.american, :british))
    == "Take 5~kg–10~kg, or 10%–[guess]15% of it."
  expect proofed(text, style: :french)
    == "Take 5~kg–10~kg, or 10\u{202f}%–[guess]15\u{202f}% of it."
  expect proofed("He lost 10 kg - 5 kg of it in May.") == "He lost 10~kg—5~kg of it in May."
}
