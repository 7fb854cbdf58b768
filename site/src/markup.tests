// Copy that has tags, symbols, addresses or code among its words.
import ./proofing { proofed }
import ./styles { Style }

test "a tag or a symbol beside a quotation mark doesn't make it an apostrophe" {
  expect proofed("<i>'Emma'</i> is on.") == "<i>“Emma”</i> is on."
  expect proofed("🎭'Emma'🎭 is on.") == "🎭“Emma”🎭 is on."
  expect proofed(">'Hello,' she said.") == ">“Hello,” she said."
}

test "a quotation runs on from one HTML paragraph to the next" {
  expect proofed("<p>\"One.</p>\n<p>\"Two.\"</p>") == "<p>“One.</p>\n<p>“[runs_on]Two.”</p>"
}
