// Dashes at the ends of a wrapped e-mail's lines.
import ./proofing { pasted, proofed }
import ./styles { Style }

test "a wrapped e-mail keeps its pauses" {
  text = "We meant to come -\nbut it was a well-\nknown trap --\nso we left.\nName -\nAddress -"
  (style, dash) = each((Style.american, "—"), (Style.british, "~–"), (Style.french, "~—"))
  meant = "We meant to come{dash}[guess]\nbut it was a well-\nknown trap{dash}\nso we left.\nName -\nAddress -"
  expect proofed(text, style: style) == meant
  expect proofed(pasted(text, :american).text(), style: style) == meant.replace("[guess]", "")
}

const last_words: List<Text> = [
  "come",
  "café",
  "1990",
  "10%",
  "5 €",
  `12"`,
  "the girls'",
  `"come"`,
  "« come »",
  "*come*",
  "<i>come</i>",
  "jo@a.org",
]

const pauses: List<Text> = [" -", "~-", "--", " --", "—", " —", "~—", " –", "~–"]

test "a pause before a line in lower case is set as it would be within a line, up to its dash" {
  (word, pause, style) = (each(last_words), each(pauses), each(Style.all))
  head = proofed("So {word} -- but", style: style).strip_suffix("but") else panic("no but")
  flag = if pause is " -" | "~-" { "[guess]" } else { "" }
  for (trailing, next) in [("", "but"), (" ", "but"), ("", "été"), ("", "www.a.com")] {
    text = "So {word}{pause}{trailing}\n{next}"
    meant = "{head.trim_end()}{flag}\n{next}"
    expect proofed(text, style: style) == meant
    for other in Style.all {
      expect proofed(pasted(text, other).text(), style: style) == meant.replace("[guess]", "")
    }
  }
}

test "and so it is between tags" {
  expect proofed("<p>come --</p>\n<p>but</p>", style: :british) == "<p>come~–</p>\n<p>but</p>"
}

test "before any other line, a hyphen stays and a dash breaks off" {
  next = each("", "\n", "\nBut", "\n\nbut", "\n but", "\n5", "\n(but)", "\nJo@a.org", "\n`x`")
  expect proofed("come -{next}", style: :british) == "come -{next}"
  expect proofed("come --{next}", style: :british) == "come–{next}"
}

test "a hyphen stays if it's closed up, or follows no word" {
  text = each("well-", "Name: -", "so, -", "(so) -", "-", " -", "> -", "$ -", "a ----")
  expect proofed("{text}\nbut") == "{text}\nbut"
}

test "a closed-up en dash, or three hyphens, still break off" {
  expect proofed("come{each("–", "---")}\nbut", style: :british) == "come–\nbut"
}
