// Copy with numbers below zero, dates and measures in it.
import ./proofing { proofed }
import ./styles { Style }

test "a minus isn't taken for part of a dash" {
  expect proofed("Lows of -5°C--10°C.") == "Lows of −5°C--10°C."
  expect proofed("Meet at 40.7,-74.0.") == "Meet at 40.7,−74.0."
  expect proofed("Lows of -5 - -10.") == "Lows of −5—[guess]−10."
}
