// Copy in which an apostrophe or a measure stands where a quotation mark could.
import ./proofing { proofed }

test "two apostrophes aren't made a quotation" {
  expect proofed("In the ‘80s the girls’ team won.") == "In the ’80s the girls’ team won."
  expect proofed("Class of ‘87: bring a 6’ table.") == "Class of ’87: bring a 6′ table."
  expect proofed("Get 'em hot at Chris'.") == "Get ’em hot at Chris’."
  expect proofed("Visit Hawai‘i with the girls’ team.") == "Visit Hawai‘i with the girls’ team."
  expect proofed("fish ‘n’ chips") == "fish ’n’ chips"
}

test "where they could be one, it's listed as a guess" {
  expect proofed("‘Tis the season for kids’ toys.") == "“Tis the season for kids”[guess] toys."
  expect proofed("Jo Doe ‘98 led the girls’ team.") == "Jo Doe “98 led the girls”[guess] team."
  expect proofed("sweet ‘n’ sour") == "sweet “n”[guess] sour"
}

test "a forgotten closing mark isn't hidden by a later apostrophe or measure" {
  expect proofed("He said, 'Wait.\n\nAges 5.\n\nMeet at the Joneses'.")
    == "He said, “Wait.\n\nAges 5.\n\nMeet at the Joneses”[guess]."
  expect proofed("He said, 'Wait. The girls' team won.")
    == "He said, “Wait. The girls”[guess] team won."
  expect proofed(`He said, "Wait. Bring a 9" pan.`) == "He said, “Wait. Bring a 9”[guess] pan."
}

test "a quotation that could end at either of two possessives is listed" {
  expect proofed("See 'Cats' at the Joneses', too.") == "See “Cats’[guess] at the Joneses”, too."
  expect proofed("'The Boys' Club\nChronicles' was a hit.")
    == "“The Boys”[guess] Club\nChronicles’ was a hit."
}

test "a possessive before a comma doesn't end a speech that goes on" {
  expect proofed("‘We went to the Joneses’, and then home,’ she said.")
    == "“We went to the Joneses’[guess], and then home,” she said."
}
