// What every reader of numbers needs: where one begins and ends, and what its figures come to.
import ./cells { Cell }
import ./context {
  char_at, is_alphanumeric, is_currency, is_figure, is_letter, is_space, is_end_punctuation,
  run_end, run_start, side_before, text_between,
}
import ./spaces { unit_end }
import ./terms { terms_around }

pub fn starts_number(cells: [Cell], at: Int) -> Bool {
  char = char_at(cells, at)
  char.is_digit() or ((is_currency(char) or char == '.') and char_at(cells, at + 1).is_digit())
}

// Whether this is the sign of a number below zero, however it was typed.
pub fn is_minus(cells: [Cell], at: Int) -> Bool {
  if char_at(cells, at) is not '-' | '–' { return char_at(cells, at) == '−' }
  is_unattached =
    side_before(cells, at) == :gap or char_at(cells, at - 1) is '=' | '/' | ',' | '–' | '—'
  is_unattached and starts_number(cells, at + 1)
}

pub fn is_in_number(char: Char) -> Bool {
  is_alphanumeric(char) or char is '.' | ',' | ':' | '%' | '°'
}

// It takes in any letters that are closed up, but a period or a comma at its end is the sentence's.
pub fn number_end(cells: [Cell], start: Int) -> Int {
  max(start, run_start(cells, run_end(cells, start, is_in_number), is_end_punctuation))
}

// Whether a number isn't the end of something else, such as $3, 12/3 or 1-3.
pub fn stands_alone(cells: [Cell], start: Int) -> Bool {
  not is_currency(char_at(cells, start - 1)) and not is_joined(cells, start - 1, -1)
}

pub fn is_joined(cells: [Cell], at: Int, direction: Int) -> Bool {
  char_at(cells, at) is '/' | '-' | '–' and is_alphanumeric(char_at(cells, at + direction))
}

const numerals = ascii_set("0123456789.,:")

// What follows the figures, such as the "am" of "9am".
pub fn suffix(word: Str) -> Str? {
  if word.get(0)?.is_digit() else false { word.trim_start_chars(numerals) } else { none }
}

// Such as "5", "3rd", "9h30", "10 %", "8 p.m.", "2 million" or 6", but not "B2" or "5."
pub fn ends_number(cells: [Cell], end: Int) -> Bool {
  is_measure = char_at(cells, end - 1) is '"' | '\'' | '”' | '’' | '′' | '\u{2033}'
  unit = if is_measure { end - 1 } else { unit_start(cells, end) }
  figures_end = run_start(cells, unit, is_space)
  if not is_figure(char_at(cells, figures_end - 1)) { return false }
  word = run_start(cells, figures_end, char => is_alphanumeric(char) or is_figure(char))
  name = text_between(cells, unit, end)
  is_unit = name.lower_ascii() is "" | "%" | "a.m." | "p.m."
    or unit_end(cells, unit) == end
    or scale_of(name) > 1.0
  is_closed_up = figures_end == unit and not name.ends_with(".")
  is_figure(cells[word].char) and (is_unit or is_closed_up)
}

// Such as "-5", "-$5" or "-5 °C".
pub fn ends_negative_number(cells: [Cell], end: Int) -> Bool {
  var start = run_start(cells, end, is_in_number)
  if char_at(cells, start) is '°' | '%' {
    start = run_start(cells, run_start(cells, start, is_space), is_in_number)
  }

  sign = run_start(cells, start, is_currency) - 1
  char_at(cells, sign) is '-' | '−'
    and starts_number(cells, sign + 1)
    and not is_alphanumeric(char_at(cells, sign - 1))
}

// Such as the hyphen of "1-1/2", but not that of "1/2-3/4" or "3-5/6/2027".
pub fn joins_fraction(cells: [Cell], at: Int) -> Bool {
  terms = terms_around(cells, at, at + 1)
  is_whole = terms.from.parse_digits(10) is not none and not is_inner_slash(cells, terms.start - 1)
  if not is_whole or not is_inner_slash(cells, terms.end) { return false }
  end = run_end(cells, terms.end + 1, char => char.is_digit())
  top = text_between(cells, at + 1, terms.end).to_int() else return false
  bottom = text_between(cells, terms.end + 1, end).to_int() else return false
  top < bottom and not is_inner_slash(cells, end)
}

fn is_inner_slash(cells: [Cell], at: Int) -> Bool {
  char_at(cells, at) is '/' | '\u{2044}'
    and char_at(cells, at - 1).is_digit()
    and char_at(cells, at + 1).is_digit()
}

// Where the figures that are just before `end` begin, with any unit and any minus.
pub fn figures_start(cells: [Cell], end: Int) -> Int {
  var start = run_start(cells, unit_start(cells, end), is_space)
  while is_in_figures(cells, start - 1) { start -= 1 }
  if is_minus(cells, start - 1) { start - 1 } else { start }
}

fn unit_start(cells: [Cell], end: Int) -> Int {
  run_start(cells, end, char => is_letter(char) or is_currency(char) or char is '%' | '°' | '.')
}

// Unlike `number_end`, it takes in a fraction and the space of "1 200", and no letters.
pub fn figures_end_from(cells: [Cell], start: Int) -> Int {
  var end = start
  while is_in_figures(cells, end) { end += 1 }
  end
}

fn is_in_figures(cells: [Cell], at: Int) -> Bool {
  (before, char, after) = (char_at(cells, at - 1), char_at(cells, at), char_at(cells, at + 1))
  match char {
    '.' => after.is_digit() and before != '.' and not is_letter(before)
    ',' | '/' => before.is_digit() and after.is_digit()
    '-' => before.is_digit() and joins_fraction(cells, at)
    _ if is_space(char) => before.is_digit() and is_figure(after) and is_inner_space(cells, at)
    else => is_figure(char)
  }
}

// Such as the space of "1 200", "1 1/2" or "1 ½", but not that of "2026 100" or "3 50".
fn is_inner_space(cells: [Cell], at: Int) -> Bool {
  start = run_start(cells, at, char => char.is_digit())
  end = run_end(cells, at + 1, char => char.is_digit())
  is_before_fraction = end == at + 1 or char_at(cells, end) == '/'
  is_before_three_digits = end == at + 4
  at - start <= 3 and (is_before_fraction or is_before_three_digits)
}

pub fn scale_of(word: Str) -> F64 {
  match word.lower_ascii() {
    "k" | "thousand" => 1e3
    "m" | "million" => 1e6
    "b" | "bn" | "billion" => 1e9
    else => 1.0
  }
}

const fractions: List<(Text, Text)> = [
  ("½", "1/2"), ("⅓", "1/3"), ("⅔", "2/3"), ("¼", "1/4"), ("¾", "3/4"), ("⅕", "1/5"), ("⅖", "2/5"),
  ("⅗", "3/5"), ("⅘", "4/5"), ("⅙", "1/6"), ("⅚", "5/6"), ("⅛", "1/8"), ("⅜", "3/8"), ("⅝", "5/8"),
  ("⅞", "7/8"),
]

pub fn value_of(figures: Str) -> F64? {
  var plain = "0{figures}".replace("-", " ").replace("\u{a0}", " ").replace("\u{202f}", " ")
  for (sign, fraction) in fractions {
    if plain.contains(sign) { plain = plain.replace(sign, " {fraction}") }
  }

  (above, some(bottom)) = plain.cut('/') else return decimal_of(plain)
  (whole, some(top)) =
    above.cut_last(' ') else return try decimal_of(above) / try decimal_of(bottom)
  try decimal_of(whole) + try decimal_of(top) / try decimal_of(bottom)
}

// A comma before three digits marks thousands, unless it's that of "0,125" or "1.000,125".
fn decimal_of(figures: Str) -> F64? {
  closed = figures.replace(" ", "")
  (whole, rest) = closed.cut_last(',')
  is_decimal_comma = rest is some(part)
    and not part.has('.')
    and (part.size != 3 or whole.to_int() == 0 or whole.has('.'))
  if is_decimal_comma { return closed.replace(".", "").replace(",", ".").to_float() }
  closed.replace(",", "").to_float()
}
