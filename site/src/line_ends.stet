// Finds the places where an e-mail has broken a sentence just after a word and its dash.
import unicode
import ./cells { Cell }
import ./context {
  char_at, end_tag, is_alphanumeric, is_currency, is_figure, is_space, is_tag, run_end, run_start,
}
import ./leans { family_of }

// Whether the line ends here, and the very next one begins in lower case. That's read from the
// copy, since any address or code looks like lower case in the disguised prose.
pub fn breaks_sentence(prose: [Cell], copy_cells: [Cell], at: Int) -> Bool {
  end = run_end(prose, at, is_tag)
  char_at(prose, end) == '\n'
    and unicode.is_lower(char_at(copy_cells, run_end(prose, end + 1, is_tag)))
}

// A number is a word too, with any sign that it has.
pub fn ends_word(cells: [Cell], end: Int) -> Bool {
  var last = end - 1
  while trails_word(cells, last) { last -= 1 }
  char = char_at(cells, last)
  if char is '%' | '°' or is_currency(char) { last = run_start(cells, last, is_space) - 1 }
  is_alphanumeric(char_at(cells, last)) or is_figure(char_at(cells, last))
}

// A quote or a prime in any style, a mark of emphasis or an end tag.
fn trails_word(cells: [Cell], at: Int) -> Bool {
  char = char_at(cells, at)
  if is_space(char) { return char_at(cells, at + 1) == '»' }
  family_of(char) is not none or char is '′' | '\u{2033}' | '*' | '_' or char == end_tag
}
