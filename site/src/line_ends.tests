// Dashes at the ends of a wrapped e-mail's lines.
import ./proofing { pasted, proofed }
import ./styles { Style }

test "a wrapped e-mail keeps its pauses" {
  text = "We meant to come -\nbut it was a well-\nknown trap --\nso we left.\nName -\nAddress -"
  (style, dash) = each((Style.american, "—"), (Style.british, "~–"), (Style.french, "~—"))
  meant = "We meant to come{dash}[guess]\nbut it was a well-\nknown trap{dash}\nso we left.\nName -\nAddress -"
  expect proofed(text, style: style) == meant
  expect proofed(pasted(text, :american).text(), style: style) == meant.replace("[guess]", "")
}
