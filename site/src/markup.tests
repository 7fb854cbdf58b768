// Copy that has tags, symbols, addresses or code among its words.
import random
import ./drawing { one_of }
import ./proofing { proofed }
import ./styles { Style }

test "a tag or a symbol beside a quotation mark doesn't make it an apostrophe" {
  expect proofed("<i>'Emma'</i> is on.") == "<i>“Emma”</i> is on."
  expect proofed("🎭'Emma'🎭 is on.") == "🎭“Emma”🎭 is on."
  expect proofed(">'Hello,' she said.") == ">“Hello,” she said."
}

test "a quotation runs on from one HTML paragraph to the next" {
  expect proofed("<p>\"One.</p>\n<p>\"Two.\"</p>") == "<p>“One.</p>\n<p>“[runs_on]Two.”</p>"
}

const quoting: List<Text> = [
  "'Emma'", "‘Emma’", "\"Emma\"", "'Go,' she said", "She said, 'Go.'", "'Tis so", "the '90s",
  "at the Joneses'", "'The Boys' Club'", "'Catch-22'", "\"'Emma'\"", "'$5 off'",
]

test "no symbol changes how the quotes and apostrophes beside it are set" {
  (text, style) = (each(quoting), each(Style.all))
  symbol = each(">", "•", "|", "=", "†", "™", "🎭", "\u{200b}", "\u{feff}")
  expect proofed("{symbol}{text}{symbol}", style: style)
    == "{symbol}{proofed(text, style: style)}{symbol}"
}

test "a line is set the same inside tags as without them" {
  others: List<Text> = ["-5 or so", "-- Ann Lee", "Why?", `"But I--"`, "\"One.\n\"Two.\""]
  (text, style) = (each(quoting + others), each(Style.all))
  (start, end) = each(("<p>", "</p>"), (`<li class="a"><b>`, "</b></li>"), ("<br>", "<BR/>"))
  tagged = "{start}{text.replace("\n", "{end}\n{start}")}{end}"
  expect proofed(tagged, style: style).replace(start, "").replace(end, "")
    == proofed(text, style: style)
}

test "an apostrophe may still touch a tag or a symbol" {
  text = each(
    "<i>Emma</i>'s",
    "<b>We</b>'re",
    "C++'s",
    "l'<i>ami</i>",
    "l'€",
    "<b>girls</b>' turn",
    "<b>Bob</b><i>'s</i>",
  )
  expect proofed(text, style: each(Style.all)) == text.replace("'", "’")
  expect proofed("'Voir l'<i>ami</i> ici'") == "“Voir l’<i>ami</i> ici”"
}

test "an entity, an address or a block of code still works after the cleanup" {
  text = each(
    "Tom &amp; Jerry",
    "example.com?id=5-7",
    "9-5_desk@example.com",
    "```\nx = \"a\" - 1\n```",
    "|:--|--:|",
  )
  expect proofed(text, style: :french) == text
}

// It's unchanged, and the sentence round it is still set.
fn expect_left_alone(text: Str) {
  expect proofed("It's {text} - \"see\"?") == "It’s {text}—“see”?"
  expect proofed("It's {text} - \"see\".", style: :french) == "It’s {text}~— «~see~»."
}

test "every web address is left alone" {
  start = each("", "https://", "www.", "WWW.")
  host = each("example.com", "24-7.example.org", "a--b.EXAMPLE.co.uk")
  rest = each("/1-2", "?id=5-7", "#4-9", ":8080/1-2", "/it's", "/a...b", "/?a=-1;b")
  expect_left_alone("{start}{host}{rest}")
}

test "every e-mail address is left alone" {
  (first, joint) = (each("9-5", "o'neil", "a--b"), each("", ".", "_", "+", "-"))
  expect_left_alone("{first}{joint}desk@{each("example.com", "24-7.example.org")}")
}

test "every entity is left alone, and the semicolon of a sentence isn't" {
  entity = each("&amp;", "&nbsp;", "&Eacute;", "&frac12;", "&#8212;", "&#x2014;")
  expect_left_alone(entity)
  expect proofed("{entity}'Emma'") == "{entity}“Emma”"
  expect proofed("R&D; AT&T;", style: :french) == "R&D\u{202f}; AT&T\u{202f};"
}

test "code is left alone, however many backticks are round it" {
  (fence, code) = ("`".repeat(each(1..=4)), each(`x = "a" - 1;`, "it's --force..."))
  expect_left_alone("{fence}{code}{fence}")
  expect_left_alone("`{fence}{code} {fence}{code}{fence} {code}{fence}`")
  expect_left_alone("\n``{fence}sh\n{code}\n\n{code}\n``{fence}\nso")
}

test "the rule of a Markdown table is left alone, however its columns are aligned" {
  (columns, edge, space) = (["--", ":--", "--:", ":---:"], each("", "|"), each("", " "))
  expect_left_alone("\n{edge}{space}{each(columns)}{space}|{space}{each(columns)}{edge}\nso")
}

test "a tag in the middle of a line doesn't make a dash a bullet" {
  (start, end) = each(("", ""), ("<b>", "</b>"))
  text = "{start}So{end}<{each("i", "SPAN class=a")}>{each(" - ", "--")}no"
  expect proofed(text, style: :british).ends_with(">~– no")
}

test "an address doesn't swallow the words after it" {
  text = "Mail jo@a.org--she's in. See www.a.com's page, www.my--site.com and www.a.com/x--y today."
  american =
    "Mail jo@a.org—she’s in. See www.a.com’s page, www.my--site.com and www.a.com/x--y today."
  expect proofed(text) == american
  expect proofed(american, style: :british) == american.replace("—", "~– ")
}

const bare_addresses: List<Text> = [
  "jo@a.org", "o'neil.o'day@a--b.co.uk", "www.a.com", "WWW.MY--SITE.COM",
  "https://24-7.example.org", "www.café.fr",
]

test "after an address with no path or query, a dash or an apostrophe is set as after a word" {
  (address, style) = (each(bare_addresses), each(Style.all))
  opening = each("See ", "See (", "'See ")
  rest = each(
    "--she's",
    "---so",
    "—so",
    "–so",
    "'s",
    "’s",
    "'",
    "--",
    "--3.5",
    "--so.",
    "--why?",
    "--#1",
    "'s...",
  )
  expect proofed("{opening}{address}{rest} now", style: style)
    == proofed("{opening}word{rest} now", style: style).replace("word", address)
}

test "but any other address keeps its hyphens and apostrophes" {
  rest =
    each("/a--b", "/a.b--c", "/a.b's", "?a=b.c--d", "#a.b--c", "--b.org", "--b/c", "2--b", "-b")
  expect_left_alone("{each(bare_addresses)}{rest}")
  expect_left_alone(each("jo@a--b", "jo.o'neil@home", "https://a--b", "www.a.xn--p1ai"))
}

test "a tag or a comment that runs over a line end stays as it came" {
  link = "<a href=\"https://a.org/news\"\n   class=\"button\">"
  expect proofed("{link}It's \"new\"</a>") == "{link}It’s “new”</a>"
  comment = "<!--\nDraft \"note\" -- x\n\n-->"
  expect proofed("{comment}\nIt's out.", style: each(Style.all)) == "{comment}\nIt’s out."
  expect proofed("If a<b, say \"stop\"\n> \"Go,\" he said.")
    == "If a<b, say “stop”\n> “Go,” he said."
}

const attributes: List<Text> = [
  `href="/2026-27/a--b"`, "class='a b'", "hidden", "width=5-7", `title="It's > 5 kg, <so"`,
  `alt = "Wait... - 'no'?"`, `data-a=""`, "style=\"margin: -5px;\nfont: 'A'\"", "x:y=\n'1-2'",
]

const tag_gaps: List<Text> = [" ", "\n", "\n   ", " \n\t"]

const hidden_scraps: List<Text> = [
  " ", "\n", "\n\n", "Note", "\"", "it's", " -- ", "...", "<b>", "> ", "<!-- ", "5-7", "`", "?",
]

fn drawn_markup(edit rng: random.Rng) -> Text {
  if rng.below(3) == 0 {
    return "<!--{List.filled_by(rng.below(8), _ => one_of(edit rng, hidden_scraps)).join("")}-->"
  }

  var tag: Text = one_of(edit rng, ["<p", "<IMG", "<my-box", "<h1"])
  for _ in 0..rng.below(4) {
    tag.add(one_of(edit rng, tag_gaps) + one_of(edit rng, attributes))
  }

  tag + one_of(edit rng, [">", "\n>", " />", "\n/>"])
}

test "any tag or comment comes out as it went in, and the prose round it is set as round <p>" {
  var rng = random.new(1)
  for _ in 0..1000 {
    (markup, style) = (drawn_markup(edit rng), one_of(edit rng, Style.all))
    text = "It's \"on\", so - <p>{one_of(edit rng, quoting)}</p\n> Why?"
    moves_stops = rng.below(2) == 0
    plain = proofed(text.replace("</p\n>", "</p>"), style: style, moves_stops: moves_stops)
    expect proofed(text.replace("<p>", markup), style: style, moves_stops: moves_stops)
      == plain.replace("</p>", "</p\n>").replace("<p>", markup)
  }
}

test "a declaration may be wrapped, and so may a tag that's written carelessly" {
  expect_left_alone(
    each(
      "\n<!DOCTYPE html PUBLIC \"-//W3C//DTD XHTML 1.0//EN\"\n  \"a-1.dtd\">so",
      "<a href=\"a\"class=\"b\",\n\{\{ extra }} id='c'>so",
    )
  )
}

test "prose after a < that begins no tag or comment is set, though a later line has a >" {
  rest = each(
    "b, say \"stop\"\n> Go",
    "b say \"stop\"\n> Go",
    "b then it's\n> Go",
    "b -- or 5-7\n> Go",
    "b when c=2, see 5-7\n> Go",
    "b c=\"d\"\n\n> Go",
    "b c=\"d\n \ne\"> Go",
    "!\"No\"\n> Go",
  )
  expect proofed("If a<{rest}") == proofed("If a+{rest}").replace("+", "<")
}
