// Reads amounts, where a hyphen may join two. An amount is a number and then % or one of the units
// in spaces.stet, and has a value to compare. Feet and inches go by their marks alone.
import ./cells { Cell }
import ./context { char_at, is_alphanumeric, is_figure, is_space, run_end, text_between }
import ./numbers { figures_end_from, figures_start, is_minus, starts_number, value_of }
import ./spaces { unit_end }

type Amount { value: F64, unit: Text, end: Int }

// Such as "10% - 15%" or "5 kg-10 kg", where the first ends at `left` and the second begins at
// `right`.
pub fn are_rising_amounts(cells: [Cell], left: Int, right: Int) -> Bool {
  second = amount_at(cells, right) else return false
  first = amount_at(cells, figures_start(cells, left)) else return false

  // A period after the first unit is a sentence's, unless the second has one too.
  are_dotted = char_at(cells, first.end) == '.' and char_at(cells, second.end) == '.'
  (first.end == left or (first.end == left - 1 and are_dotted))
    and first.unit == second.unit
    and first.value < second.value
}

fn amount_at(cells: [Cell], at: Int) -> Amount? {
  is_negative = is_minus(cells, at)
  start = if is_negative { at + 1 } else { at }
  figures_end = figures_end_from(cells, start)
  if figures_end == start or is_alphanumeric(char_at(cells, start - 1)) { return none }
  unit = run_end(cells, figures_end, is_space)
  end = if char_at(cells, unit) == '%' { unit + 1 } else { try unit_end(cells, unit) }
  size = try value_of(text_between(cells, start, figures_end))
  Amount {
    value: if is_negative { -size } else { size },
    unit: text_between(cells, unit, end).replace("lbs", "lb"),
    end,
  }
}

// Such as 6"-8" or 5'2"-5'4", but not 5'-6", which is one height.
pub fn are_measures(cells: [Cell], at: Int) -> Bool {
  if not is_figure(char_at(cells, at - 2)) or not starts_number(cells, at + 1) { return false }
  end = run_end(cells, at + 1, char => is_figure(char) or char is '.' | '/')
  (first, second) = (char_at(cells, at - 1), char_at(cells, end))
  if is_foot_mark(first) { return is_foot_mark(second) }
  is_height = is_foot_mark(second) and char_at(cells, end + 1).is_digit()
  is_inch_mark(first) and (is_inch_mark(second) or is_height)
}

fn is_foot_mark(char: Char) -> Bool { char is '\'' | '’' | '′' }

fn is_inch_mark(char: Char) -> Bool { char is '"' | '”' | '\u{2033}' }
