// Tells a range or a subtraction from a date, a phone number or a code.
import ./amounts { are_rising_amounts }
import ./cells { Cell, text_of }
import ./context {
  char_at, is_alphanumeric, is_currency, is_figure, is_space, run_end, run_start, side_before,
  text_between, word_from, word_until,
}
import ./ranges { are_sure_ends }

pub const months: List<Text> = [
  "January", "February", "March", "April", "May", "June", "July", "August", "September", "October",
  "November", "December",
]

pub const weekdays: List<Text> = [
  "Monday", "Tuesday", "Wednesday", "Thursday", "Friday", "Saturday", "Sunday",
]

const digits = ascii_set("0123456789")
const numerals = ascii_set("0123456789.,:")

pub fn starts_number(cells: [Cell], at: Int) -> Bool {
  char = char_at(cells, at)
  char.is_digit() or ((is_currency(char) or char == '.') and char_at(cells, at + 1).is_digit())
}

// Whether this is the sign of a number below zero, however it was typed.
pub fn is_minus(cells: [Cell], at: Int) -> Bool {
  if char_at(cells, at) is not '-' | '–' { return char_at(cells, at) == '−' }
  is_unattached =
    side_before(cells, at) == :gap or char_at(cells, at - 1) is '=' | '/' | ',' | '–' | '—'
  is_unattached and starts_number(cells, at + 1)
}

// The words or numbers on the two sides of a hyphen, which reach from `start` up to `end`.
type Ends { start: Int, from: Text, to: Text, end: Int }

fn ends_around(cells: [Cell], left: Int, right: Int) -> Ends {
  start = number_start(cells, left)
  next = run_end(cells, right, is_currency)
  end = number_end(cells, next)
  to = closed_up(cells, next, end)
  Ends { start, from: closed_up(cells, start, left), to: to.trim_end_chars(ascii_set(".,:")), end }
}

// A number has the same ends in copy as in finished text of any style. So it takes in the gap of
// "20 %", and stops at three dots.
fn number_start(cells: [Cell], end: Int) -> Int {
  var at = end
  while is_part_of_number(cells, at - 1) { at -= 1 }
  at
}

fn number_end(cells: [Cell], start: Int) -> Int {
  var at = start
  while is_part_of_number(cells, at) { at += 1 }
  at
}

fn is_part_of_number(cells: [Cell], at: Int) -> Bool {
  (before, char, after) = (char_at(cells, at - 1), char_at(cells, at), char_at(cells, at + 1))
  if is_space(char) { return before.is_digit() and after == '%' }
  is_in_number(char) and not (char == '.' and (before == '.' or after == '.'))
}

fn closed_up(cells: [Cell], start: Int, end: Int) -> Text {
  text_of(cells[start..end].filter(cell => not is_space(cell.char)))
}

pub fn is_in_number(char: Char) -> Bool {
  is_alphanumeric(char) or char is '.' | ',' | ':' | '%' | '°'
}

fn Ends.are_both(self, is_such: fn(Str) -> Bool) -> Bool { is_such(@from) and is_such(@to) }

// For a hyphen that has no spaces round it.
pub fn is_range(cells: [Cell], at: Int) -> Bool {
  ends = ends_around(cells, at, at + 1)
  is_in_chain =
    char_at(cells, ends.start - 1) is '-' | '–' and is_alphanumeric(char_at(cells, ends.start - 2))
  if is_in_chain or goes_on(cells, ends.end) { return false }
  is_pair = is_period(cells, ends) or (ends.are_both(is_amount) and not is_code(ends))
  is_pair and not joins_fraction(cells, at)
}

// The second hyphen of "1985-1990-present" will be a dash, so it doesn't make a chain.
fn goes_on(cells: [Cell], at: Int) -> Bool {
  char_at(cells, at) == '-'
    and is_alphanumeric(char_at(cells, at + 1))
    and not (are_sure_ends(cells, at, at + 1) or are_rising_amounts(cells, at, at + 1))
}

// Such as 6"-8" or 5'2"-5'4", but not 5'-6", which is one height.
pub fn are_measures(cells: [Cell], at: Int) -> Bool {
  if not is_figure(char_at(cells, at - 2)) or not starts_number(cells, at + 1) { return false }
  end = run_end(cells, at + 1, char => is_figure(char) or char is '.' | '/')
  (first, second) = (char_at(cells, at - 1), char_at(cells, end))
  if is_foot_mark(first) { return is_foot_mark(second) }
  is_height = is_foot_mark(second) and char_at(cells, end + 1).is_digit()
  is_inch_mark(first) and (is_inch_mark(second) or is_height)
}

fn is_foot_mark(char: Char) -> Bool { char is '\'' | '’' | '′' }

fn is_inch_mark(char: Char) -> Bool { char is '"' | '”' | '\u{2033}' }

// Such as the hyphen of "1-1/2", but not that of "1/2-3/4" or "3-5/6/2027".
pub fn joins_fraction(cells: [Cell], at: Int) -> Bool {
  ends = ends_around(cells, at, at + 1)
  is_whole = ends.from.parse_digits(10) is not none and not is_inner_slash(cells, ends.start - 1)
  if not is_whole or not is_inner_slash(cells, ends.end) { return false }
  end = run_end(cells, ends.end + 1, char => char.is_digit())
  top = text_between(cells, at + 1, ends.end).to_int() else return false
  bottom = text_between(cells, ends.end + 1, end).to_int() else return false
  top < bottom and not is_inner_slash(cells, end)
}

fn is_inner_slash(cells: [Cell], at: Int) -> Bool {
  char_at(cells, at) is '/' | '\u{2044}'
    and char_at(cells, at - 1).is_digit()
    and char_at(cells, at + 1).is_digit()
}

// A spaced hyphen is usually a dash, so it takes more than two numbers to make it a range.
pub fn is_spaced_range(cells: [Cell], left: Int, right: Int) -> Bool {
  ends = ends_around(cells, left, right)
  label = label_before(cells, ends).lower_ascii()
  is_labeled = label is "pages" | "pp" | "ages" | "aged" and ends.are_both(is_amount)
  is_labeled or ends.are_both(is_year) or ends.are_both(is_time) or is_period(cells, ends)
}

// Such as "May-June", "Jan. 5-Feb. 2", "3 May-5 June" or "9 am-17:00 pm".
fn is_period(cells: [Cell], ends: Ends) -> Bool {
  if ends.from.lower_ascii() is "am" | "pm" | "a.m." | "p.m." {
    has_figure = char_at(cells, run_start(cells, ends.start, context.is_blank) - 1).is_digit()
    return has_figure and is_amount(ends.to) and is_hour_next(cells, ends)
  }

  from = if is_amount(ends.from) { label_before(cells, ends) } else { ends.from }
  to = if is_amount(ends.to) { word_from(cells, ends.end + 1) } else { ends.to }
  if is_one_of(weekdays, from) { return is_one_of(weekdays, to) }
  is_one_of(months, from)
    and (is_one_of(months, to) or (is_one_of(weekdays, to) and starts_date(cells, ends.end + 1)))
}

// Such as "March 7" or "7 March".
fn starts_date(cells: [Cell], at: Int) -> Bool {
  word = word_from(cells, at)
  is_one_of(months, if is_amount(word) { word_from(cells, at + word.size + 1) } else { word })
}

fn is_hour_next(cells: [Cell], ends: Ends) -> Bool {
  is_dotted = text_between(cells, ends.end + 1, ends.end + 4) is "a.m" | "p.m"
  is_dotted or word_from(cells, ends.end + 1).lower_ascii() is "am" | "pm"
}

fn label_before(cells: [Cell], ends: Ends) -> Text {
  word_until(cells, run_start(cells, ends.start - 1, char => char == '.'))
}

// Such as "-5", "-$5" or "-5 °C".
pub fn ends_negative_number(cells: [Cell], end: Int) -> Bool {
  var start = run_start(cells, end, is_in_number)
  if char_at(cells, start) is '°' | '%' {
    start = run_start(cells, run_start(cells, start, is_space), is_in_number)
  }

  sign = run_start(cells, start, is_currency) - 1
  char_at(cells, sign) is '-' | '−'
    and starts_number(cells, sign + 1)
    and not is_alphanumeric(char_at(cells, sign - 1))
}

pub fn is_subtraction(cells: [Cell], left: Int, right: Int) -> Bool {
  ends = ends_around(cells, left, right)
  is_in_equation = char_at(cells, ends.end + 1) == '=' or char_at(cells, ends.start - 2) == '='
  is_in_equation and ends.are_both(term => is_amount(term) or term.size == 1)
}

// What follows the figures, such as the "am" of "9am".
pub fn suffix(word: Str) -> Str? {
  if word.get(0)?.is_digit() else false { word.trim_start_chars(numerals) } else { none }
}

const amount_suffixes: List<Text> = [
  "", "am", "pm", "a.m", "a.m.", "p.m", "p.m.", "st", "nd", "rd", "th", "s", "k", "m", "km", "cm",
  "mm", "kg", "g", "h", "%", "°", "°c", "°f",
]

fn is_amount(word: Str) -> Bool {
  suffix(word) is some(rest) and amount_suffixes.has(rest.lower_ascii())
}

fn is_time(word: Str) -> Bool {
  rest = suffix(word) else return false
  word.has(':') or rest.lower_ascii() is "am" | "pm" | "h"
}

pub fn is_year(word: Str) -> Bool { word.size == 4 and 1000 <= (word.to_int() else 0) < 2200 }

// A name may be shortened, or in capitals. A period after a whole name is a sentence's.
pub fn is_one_of(names: [Text], word: Str) -> Bool {
  stem = word.strip_suffix(".") else word
  stem.size >= 3 and names.any(name => {
    word.size <= name.size and (name.starts_with(stem) or name.upper_ascii().starts_with(stem))
  })
}

// A phone number such as 555-0142, or a postal code. 500-1000 is too round to be one.
fn is_code(ends: Ends) -> Bool {
  is_plain = ends.are_both(part => part.trim_start_chars(digits).is_empty())
  sizes = (ends.from.size, ends.to.size)
  has_zero_first = ends.from.size > 2 and ends.from.starts_with("0")
  is_plain and (has_zero_first or sizes == (5, 4) or (sizes == (3, 4) and not is_round(ends)))
}

fn is_round(ends: Ends) -> Bool { ends.from.ends_with("0") and ends.to.ends_with("00") }
