import ./cells { cells_of, text_of }
import ./setting { set_marks }
import ./styles { Style }

// An unbreakable space is shown as ~, and a thin one as ^.
fn set_in(style: Style, text: Str) -> Text {
  cells = cells_of(text)
  text_of(set_marks(cells, reading_of(cells).marks, style).cells)
    .replace("\u{a0}", "~")
    .replace("\u{202f}", "^")
}

test "titles, initials, units and references are tied to what they go with" {
  style = each(Style.all)
  expect set_in(style, "Dr. Ng, Mrs Oh, J. R. Hart") == "Dr.~Ng, Mrs~Oh, J.~R.~Hart"
  expect set_in(style, "5 kg, 9 a.m., 20 €, -3 °C, p. 12") == "5~kg, 9~a.m., 20~€, −3~°C, p.~12"
  loose = "5 goats, plan B. Then in 2020 $5 went"
  expect set_in(style, loose) == loose
  expect set_in(style, "en 2020 l'été") == "en 2020 l’été"
}

test "French has a gap before high punctuation, and English has none" {
  text = each(`"Quoi?!" Oui: 5%; non!`, "« Quoi ?! » Oui : 5 % ; non !")
  expect set_in(:french, text) == "«~Quoi^?!~» Oui~: 5^%^; non^!"
  expect set_in(:american, text) == "“Quoi?!” Oui: 5%; non!"
  expect set_in(:french, "10:30, 3 : 1 :) a::b (?)") == "10:30, 3 : 1 :) a::b (?)"
}

test "three dots are an ellipsis, and no other number of them is" {
  expect set_in(:american, "a... b.. c....") == "a… b.. c...."
}

test "addresses, tags and code are left alone" {
  text = each(
    "https://a.example/1-2--b?c='d'&e",
    "www.a--b.example",
    "a.example/1-2",
    "o'neil@a.example",
    "`x = \"a\" - 1;`",
    `<a href="b">`,
    "<!-- a -->",
  )
  expect set_in(:french, text) == text
  expect set_in(:french, "'{text}'?") == "«~{text}~»^?"
}

test "a closing mark that was set by hand still closes its quotation" {
  reading = reading_of(cells_of(`"a`) + cells_of("”", hand: :close_double))
  expect reading.marks.map(mark => mark.role) == [:opening(0), :by_hand(:close_double)]
  expect reading.quotations == [Quotation { start: 0, end: 3, depth: 0, is_closed: true }]
}
