// Copy that has tags, symbols, addresses or code among its words.
import ./proofing { proofed }
import ./styles { Style }

test "a tag or a symbol beside a quotation mark doesn't make it an apostrophe" {
  expect proofed("<i>'Emma'</i> is on.") == "<i>“Emma”</i> is on."
  expect proofed("🎭'Emma'🎭 is on.") == "🎭“Emma”🎭 is on."
  expect proofed(">'Hello,' she said.") == ">“Hello,” she said."
}

test "a quotation runs on from one HTML paragraph to the next" {
  expect proofed("<p>\"One.</p>\n<p>\"Two.\"</p>") == "<p>“One.</p>\n<p>“[runs_on]Two.”</p>"
}

const quoting: List<Text> = [
  "'Emma'", "‘Emma’", "\"Emma\"", "'Go,' she said", "She said, 'Go.'", "'Tis so", "the '90s",
  "at the Joneses'", "'The Boys' Club'", "'Catch-22'", "\"'Emma'\"", "'$5 off'",
]

test "no symbol changes how the quotes and apostrophes beside it are set" {
  (text, style) = (each(quoting), each(Style.all))
  symbol = each(">", "•", "|", "=", "†", "™", "🎭", "\u{200b}", "\u{feff}")
  expect proofed("{symbol}{text}{symbol}", style: style)
    == "{symbol}{proofed(text, style: style)}{symbol}"
}

test "a line is set the same inside tags as without them" {
  others: List<Text> = ["-5 or so", "-- Ann Lee", "Why?", `"But I--"`, "\"One.\n\"Two.\""]
  (text, style) = (each(quoting + others), each(Style.all))
  (start, end) = each(("<p>", "</p>"), (`<li class="a"><b>`, "</b></li>"), ("<br>", "<BR/>"))
  tagged = "{start}{text.replace("\n", "{end}\n{start}")}{end}"
  expect proofed(tagged, style: style).replace(start, "").replace(end, "")
    == proofed(text, style: style)
}

test "an apostrophe may still touch a tag or a symbol" {
  text = each(
    "<i>Emma</i>'s",
    "<b>We</b>'re",
    "C++'s",
    "l'<i>ami</i>",
    "l'€",
    "<b>girls</b>' turn",
    "<b>Bob</b><i>'s</i>",
  )
  expect proofed(text, style: each(Style.all)) == text.replace("'", "’")
  expect proofed("'Voir l'<i>ami</i> ici'") == "“Voir l’<i>ami</i> ici”"
}

test "an entity, an address or a block of code still works after the cleanup" {
  text = each(
    "Tom &amp; Jerry",
    "example.com?id=5-7",
    "9-5_desk@example.com",
    "```\nx = \"a\" - 1\n```",
    "|:--|--:|",
  )
  expect proofed(text, style: :french) == text
}
