// Reads an amount, which is a number and then % or a unit, or a sum, so that two can be compared.
import ./cells { Cell }
import ./context {
  char_at, is_alphanumeric, is_currency, is_figure, is_letter, is_space, run_end, run_start,
  text_between, word_from,
}
import ./numbers { is_minus, joins_fraction }
import ./spaces { unit_end }

type Amount { value: F64, unit: Text, end: Int }

// Such as "10% - 15%" or "5 kg-10 kg", where the first ends at `left` and the second begins at
// `right`.
pub fn are_rising_amounts(cells: [Cell], left: Int, right: Int) -> Bool {
  second = amount_at(cells, right) else return false
  first = amount_at(cells, amount_start(cells, left)) else return false

  // A period after the first unit is a sentence's, unless the second has one too.
  are_dotted = char_at(cells, first.end) == '.' and char_at(cells, second.end) == '.'
  (first.end == left or (first.end == left - 1 and are_dotted))
    and first.unit == second.unit
    and first.value < second.value
}

// Such as "5", "3rd", "9h30", "10 %", "8 p.m.", "2 million" or 6", but not "B2" or "5."
pub fn ends_number(cells: [Cell], end: Int) -> Bool {
  is_measure = char_at(cells, end - 1) is '"' | '\'' | '”' | '’' | '′' | '\u{2033}'
  unit = if is_measure { end - 1 } else { unit_start(cells, end) }
  figures_end = run_start(cells, unit, is_space)
  if not is_figure(char_at(cells, figures_end - 1)) { return false }
  word = run_start(cells, figures_end, char => is_alphanumeric(char) or is_figure(char))
  name = text_between(cells, unit, end)
  is_unit = name.lower_ascii() is "" | "%" | "a.m." | "p.m."
    or unit_end(cells, unit) == end
    or scale_of(name) > 1.0
  is_closed_up = figures_end == unit and not name.ends_with(".")
  is_figure(cells[word].char) and (is_unit or is_closed_up)
}

// Such as "$100 -$15" or "£2 million -£500k".
pub fn are_falling_sums(cells: [Cell], left: Int, right: Int) -> Bool {
  first = sum_at(cells, amount_start(cells, left) - 1) else return false
  sum_at(cells, right) is some(second) and second < first
}

// What the sum whose sign is here comes to.
fn sum_at(cells: [Cell], sign: Int) -> F64? {
  end = figures_end_from(cells, sign + 1)
  if not is_currency(char_at(cells, sign)) or end == sign + 1 { return none }
  scale = scale_of(word_from(cells, run_end(cells, end, is_space)))
  try value_of(text_between(cells, sign + 1, end)) * scale
}

fn scale_of(word: Str) -> F64 {
  match word.lower_ascii() {
    "k" | "thousand" => 1e3
    "m" | "million" => 1e6
    "b" | "bn" | "billion" => 1e9
    else => 1.0
  }
}

fn unit_start(cells: [Cell], end: Int) -> Int {
  run_start(cells, end, char => is_letter(char) or is_currency(char) or char is '%' | '°' | '.')
}

fn figures_end_from(cells: [Cell], start: Int) -> Int {
  var end = start
  while is_in_figures(cells, end) { end += 1 }
  end
}

fn amount_start(cells: [Cell], end: Int) -> Int {
  var start = run_start(cells, unit_start(cells, end), is_space)
  while is_in_figures(cells, start - 1) { start -= 1 }
  if is_minus(cells, start - 1) { start - 1 } else { start }
}

fn amount_at(cells: [Cell], at: Int) -> Amount? {
  is_negative = is_minus(cells, at)
  start = if is_negative { at + 1 } else { at }
  figures_end = figures_end_from(cells, start)
  if figures_end == start or is_alphanumeric(char_at(cells, start - 1)) { return none }
  unit = run_end(cells, figures_end, is_space)
  end = if char_at(cells, unit) == '%' { unit + 1 } else { try unit_end(cells, unit) }
  size = try value_of(text_between(cells, start, figures_end))
  Amount {
    value: if is_negative { -size } else { size },
    unit: text_between(cells, unit, end).replace("lbs", "lb"),
    end,
  }
}

fn is_in_figures(cells: [Cell], at: Int) -> Bool {
  (before, char, after) = (char_at(cells, at - 1), char_at(cells, at), char_at(cells, at + 1))
  match char {
    '.' => after.is_digit() and before != '.' and not is_letter(before)
    ',' | '/' => before.is_digit() and after.is_digit()
    '-' => before.is_digit() and joins_fraction(cells, at)
    _ if is_space(char) => before.is_digit() and is_figure(after) and is_inner_space(cells, at)
    else => is_figure(char)
  }
}

// Such as the space of "1 200", "1 1/2" or "1 ½", but not that of "2026 100" or "3 50".
fn is_inner_space(cells: [Cell], at: Int) -> Bool {
  start = run_start(cells, at, char => char.is_digit())
  end = run_end(cells, at + 1, char => char.is_digit())
  is_before_fraction = end == at + 1 or char_at(cells, end) == '/'
  is_before_three_digits = end == at + 4
  at - start <= 3 and (is_before_fraction or is_before_three_digits)
}

const fractions: List<(Text, Text)> = [
  ("½", "1/2"), ("⅓", "1/3"), ("⅔", "2/3"), ("¼", "1/4"), ("¾", "3/4"), ("⅕", "1/5"), ("⅖", "2/5"),
  ("⅗", "3/5"), ("⅘", "4/5"), ("⅙", "1/6"), ("⅚", "5/6"), ("⅛", "1/8"), ("⅜", "3/8"), ("⅝", "5/8"),
  ("⅞", "7/8"),
]

fn value_of(figures: Str) -> F64? {
  var plain = "0{figures}".replace("-", " ").replace("\u{a0}", " ").replace("\u{202f}", " ")
  for (sign, fraction) in fractions {
    if plain.contains(sign) { plain = plain.replace(sign, " {fraction}") }
  }

  (above, some(bottom)) = plain.cut('/') else return decimal_of(plain)
  (whole, some(top)) =
    above.cut_last(' ') else return try decimal_of(above) / try decimal_of(bottom)
  try decimal_of(whole) + try decimal_of(top) / try decimal_of(bottom)
}

// A comma before three digits marks thousands, unless it's that of "0,125" or "1.000,125".
fn decimal_of(figures: Str) -> F64? {
  closed = figures.replace(" ", "")
  (whole, rest) = closed.cut_last(',')
  is_decimal_comma = rest is some(part)
    and not part.has('.')
    and (part.size != 3 or whole.to_int() == 0 or whole.has('.'))
  if is_decimal_comma { return closed.replace(".", "").replace(",", ".").to_float() }
  closed.replace(",", "").to_float()
}
