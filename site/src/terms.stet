// The roughest way to read a range's two ends, which goes by their shape and not their value. A
// term is the one word or number that's next to the hyphen, with all that's closed up to it.
import ./cells { Cell, text_of }
import ./context { char_at, is_currency, is_space, run_end, run_start, word_until }
import ./numbers { is_in_number, suffix }

// The terms on the two sides of a hyphen, which reach from `start` up to `end`.
pub data Terms { start: Int, from: Text, to: Text, end: Int }

pub fn terms_around(cells: [Cell], left: Int, right: Int) -> Terms {
  start = term_start(cells, left)
  next = run_end(cells, right, is_currency)
  end = term_end(cells, next)
  to = closed_up(cells, next, end)
  Terms { start, from: closed_up(cells, start, left), to: to.trim_end_chars(ascii_set(".,:")), end }
}

// A term has the same ends in copy as in finished text of any style. So it takes in the gap of
// "20 %", and stops at three dots. Unlike `number_end`, these two keep a period or a comma.
fn term_start(cells: [Cell], end: Int) -> Int {
  var at = end
  while is_in_term(cells, at - 1) { at -= 1 }
  at
}

fn term_end(cells: [Cell], start: Int) -> Int {
  var at = start
  while is_in_term(cells, at) { at += 1 }
  at
}

fn is_in_term(cells: [Cell], at: Int) -> Bool {
  (before, char, after) = (char_at(cells, at - 1), char_at(cells, at), char_at(cells, at + 1))
  if is_space(char) { return before.is_digit() and after == '%' }
  is_in_number(char) and not (char == '.' and (before == '.' or after == '.'))
}

fn closed_up(cells: [Cell], start: Int, end: Int) -> Text {
  text_of(cells[start..end].filter(cell => not is_space(cell.char)))
}

pub fn Terms.are_both(self, is_such: fn(Str) -> Bool) -> Bool { is_such(@from) and is_such(@to) }

// The word before the first term, such as the "pp" of "pp. 4".
pub fn label_before(cells: [Cell], terms: Terms) -> Text {
  word_until(cells, run_start(cells, terms.start - 1, char => char == '.'))
}

// These aren't the units of an amount (see amounts.stet), though some are in both lists. So
// "10km-5km" is a range by its shape, while "10ml-5ml" would have to rise.
const term_suffixes: List<Text> = [
  "", "am", "pm", "a.m", "a.m.", "p.m", "p.m.", "st", "nd", "rd", "th", "s", "k", "m", "km", "cm",
  "mm", "kg", "g", "h", "%", "°", "°c", "°f",
]

// Such as "5", "7:30", "3rd" or "10km".
pub fn is_number_term(word: Str) -> Bool {
  suffix(word) is some(rest) and term_suffixes.has(rest.lower_ascii())
}
