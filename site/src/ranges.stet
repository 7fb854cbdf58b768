// Finds the years, dates and times that are surely a range's two ends, however its hyphen is
// spaced. In each pair, the first ends at `left` and the second begins at `right`.
import ./cells { Cell }
import ./context {
  char_at, is_alphanumeric, is_blank, is_currency, is_letter, is_space, run_end, run_start,
  text_between, word_from, word_until,
}
import ./listings { day_of, is_month }
import ./numbers { is_one_of, is_year, weekdays }

pub fn are_sure_ends(cells: [Cell], left: Int, right: Int) -> Bool {
  // Most hyphens follow a word, and need no more work.
  if char_at(cells, left - 1) is not '0'..='9' | 'h' | 'H' { return false }
  are_year_and_present(cells, left, right)
    or (starts_date(cells, right) and ends_date(cells, left))
    or (h_time_end(cells, right) is not none and ends_h_time(cells, left))
}

// Such as "1990 - present", but not "1990 - present-day" or "$2000 - present".
fn are_year_and_present(cells: [Cell], left: Int, right: Int) -> Bool {
  if not is_year(word_until(cells, left)) or is_currency(char_at(cells, left - 5)) { return false }
  end = run_end(cells, right, is_alphanumeric)
  goes_on = char_at(cells, end) is '-' | '\'' | '’' and is_letter(char_at(cells, end + 1))
  word_from(cells, right).lower_ascii() == "present" and not goes_on
}

fn starts_date(cells: [Cell], start: Int) -> Bool {
  var at = start
  if is_one_of(weekdays, word_from(cells, at)) or word_from(cells, at) == "the" {
    at = next_field(cells, at)
  }

  date_end(cells, at) is not none
}

// A date has at most four words, as in "3rd of May, 2027". This tries each as its first.
fn ends_date(cells: [Cell], end: Int) -> Bool {
  var start = end
  for _ in 0..4 {
    word_end = run_start(cells, start, char => not is_alphanumeric(char))
    start = run_start(cells, word_end, is_alphanumeric)
    if date_end(cells, start) == end { return true }
  }

  false
}

// Where the date that begins here ends. That's one such as "Dec. 28, 2026" or "28/12/26".
fn date_end(cells: [Cell], start: Int) -> Int? {
  middle = next_field(cells, start)
  last = next_field(cells, middle)
  (first, second, third) =
    (word_from(cells, start), word_from(cells, middle), word_from(cells, last))
  joint = char_at(cells, middle - 1)
  are_joined = joint is '/' | '.' | '-' and char_at(cells, last - 1) == joint
  is_short_year = are_joined and joint == '/' and third.size == 2 and third.to_int() is not none
  is_date = if is_year(third) or is_short_year {
    are_month_and_day(first, second, are_joined) or are_month_and_day(second, first, are_joined)
  } else {
    is_year(first) and are_month_and_day(second, third, are_joined)
  }

  if is_date { last + third.size } else { none }
}

// Only in a date that's joined up can a number be the month.
fn are_month_and_day(month: Str, day: Str, are_joined: Bool) -> Bool {
  day_of(day) is not none
    and (is_month(month) or (are_joined and 1 <= (month.to_int() else 0) <= 12))
}

// Where the part of a date after the one that begins here does.
fn next_field(cells: [Cell], start: Int) -> Int {
  end = run_end(cells, start, is_alphanumeric)
  if char_at(cells, end) is '/' | '-' { return end + 1 }
  next = run_end(cells, run_end(cells, end, char => char is '.' | ','), is_blank)
  word = word_from(cells, next)
  if word is "of" | "the" { run_end(cells, next + word.size, is_blank) } else { next }
}

// Where the time that begins here ends. That's one such as "17h", "9h30" or "9 h 30".
fn h_time_end(cells: [Cell], start: Int) -> Int? {
  hour_end = run_end(cells, start, char => char.is_digit())
  hour = try text_between(cells, start, hour_end).to_int()
  h = run_end(cells, hour_end, is_space)
  if hour > 24 or char_at(cells, h) is not 'h' | 'H' { return none }
  next = run_end(cells, h + 1, is_space)
  minutes = word_from(cells, next)
  if minutes.size == 2 and (minutes.to_int() else 60) < 60 { return next + 2 }
  if is_alphanumeric(char_at(cells, h + 1)) { none } else { h + 1 }
}

// The "5 h" of "1.5 h" isn't one.
fn ends_h_time(cells: [Cell], end: Int) -> Bool {
  h = run_start(cells, run_start(cells, end, char => char.is_digit()), is_space) - 1
  start = run_start(cells, run_start(cells, h, is_space), is_alphanumeric)
  is_part = char_at(cells, start - 1) is '.' | ',' | '/' and char_at(cells, start - 2).is_digit()
  h_time_end(cells, start) == end and not is_part
}
