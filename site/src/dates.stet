// Reads dates, where a hyphen may join two. There are three kinds, from the strictest:
//
// - A full date has a month, a day and a year, and a full year has four digits.
// - A day is a number from 1 to 31 that has a month beside it or its partner.
// - A month or a weekday is known by its name, and any number will do for the day beside it.
//
// In each pair, the first ends at `left` and the second begins at `right`.
import ./cells { Cell }
import ./context {
  char_at, is_alphanumeric, is_blank, is_currency, is_letter, is_space, run_end, run_start,
  text_between, word_from, word_until,
}
import ./numbers { is_in_number, is_joined, number_end, stands_alone, suffix }
import ./terms { Terms, is_number_term, label_before }
import ./times { is_used_as_hour }

pub const months: List<Text> = [
  "January", "February", "March", "April", "May", "June", "July", "August", "September", "October",
  "November", "December",
]

pub const weekdays: List<Text> = [
  "Monday", "Tuesday", "Wednesday", "Thursday", "Friday", "Saturday", "Sunday",
]

// A name may be shortened, or in capitals. A period after a whole name is a sentence's.
pub fn is_one_of(names: [Text], word: Str) -> Bool {
  stem = word.strip_suffix(".") else word
  stem.size >= 3 and names.any(name => {
    word.size <= name.size and (name.starts_with(stem) or name.upper_ascii().starts_with(stem))
  })
}

fn is_month(word: Str) -> Bool { is_one_of(months, word) }

pub fn is_full_year(word: Str) -> Bool { word.size == 4 and 1000 <= (word.to_int() else 0) < 2200 }

fn day_of(word: Str) -> Int? {
  ending = try suffix(word)
  day = try word[..word.size - ending.size].to_int()
  if 1 <= day <= 31 and ending is "" | "st" | "nd" | "rd" | "th" { day } else { none }
}

// Such as "Dec. 28, 2026 - Sunday, 3 Jan. 2027" or "12/28/26 - 1/3/27".
pub fn are_full_dates(cells: [Cell], left: Int, right: Int) -> Bool {
  starts_full_date(cells, right) and ends_full_date(cells, left)
}

fn starts_full_date(cells: [Cell], start: Int) -> Bool {
  var at = start
  if is_one_of(weekdays, word_from(cells, at)) or word_from(cells, at) == "the" {
    at = next_field(cells, at)
  }

  full_date_end(cells, at) is not none
}

// A date has at most four words, as in "3rd of May, 2027". This tries each as its first.
fn ends_full_date(cells: [Cell], end: Int) -> Bool {
  var start = end
  for _ in 0..4 {
    word_end = run_start(cells, start, char => not is_alphanumeric(char))
    start = run_start(cells, word_end, is_alphanumeric)
    if full_date_end(cells, start) == end { return true }
  }

  false
}

// Where the date that begins here ends. That's one such as "Dec. 28, 2026" or "28/12/26".
fn full_date_end(cells: [Cell], start: Int) -> Int? {
  middle = next_field(cells, start)
  last = next_field(cells, middle)
  (first, second, third) =
    (word_from(cells, start), word_from(cells, middle), word_from(cells, last))
  joint = char_at(cells, middle - 1)
  are_joined = joint is '/' | '.' | '-' and char_at(cells, last - 1) == joint
  is_short_year = are_joined and joint == '/' and third.size == 2 and third.to_int() is not none
  is_date = if is_full_year(third) or is_short_year {
    are_month_and_day(first, second, are_joined) or are_month_and_day(second, first, are_joined)
  } else {
    is_full_year(first) and are_month_and_day(second, third, are_joined)
  }

  if is_date { last + third.size } else { none }
}

// Only in a date that's joined up can a number be the month.
fn are_month_and_day(month: Str, day: Str, are_joined: Bool) -> Bool {
  day_of(day) is not none
    and (is_month(month) or (are_joined and 1 <= (month.to_int() else 0) <= 12))
}

// Where the part of a date after the one that begins here does.
fn next_field(cells: [Cell], start: Int) -> Int {
  end = run_end(cells, start, is_alphanumeric)
  if char_at(cells, end) is '/' | '-' { return end + 1 }
  next = run_end(cells, run_end(cells, end, char => char is '.' | ','), is_blank)
  word = word_from(cells, next)
  if word is "of" | "the" { run_end(cells, next + word.size, is_blank) } else { next }
}

// Such as "1990 - present", but not "1990 - present-day" or "$2000 - present".
pub fn are_year_and_present(cells: [Cell], left: Int, right: Int) -> Bool {
  if not is_full_year(word_until(cells, left)) or is_currency(char_at(cells, left - 5)) {
    return false
  }

  end = run_end(cells, right, is_alphanumeric)
  is_part_of_word = char_at(cells, end) is '-' | '\'' | '’' and is_letter(char_at(cells, end + 1))
  word_from(cells, right).lower_ascii() == "present" and not is_part_of_word
}

// Such as "March 3 - 5" or "1st - 3rd Mar."
pub fn are_days(cells: [Cell], left: Int, right: Int) -> Bool {
  (start, end) = (run_start(cells, left, is_in_number), number_end(cells, right))
  first = day_of(text_between(cells, start, left)) else return false
  second = day_of(text_between(cells, right, end)) else return false
  has_month = month_before(cells, start) is not none
    or is_month(word_from(cells, run_end(cells, end, is_space)))
  are_alone = stands_alone(cells, start) and not is_joined(cells, end, 1)
  first < second and has_month and are_alone and not is_used_as_hour(cells, right, end)
}

// Where the month that's directly before a number begins.
fn month_before(cells: [Cell], start: Int) -> Int? {
  gap = run_start(cells, start, is_space)
  end = if char_at(cells, gap - 1) == '.' { gap - 1 } else { gap }
  word = word_until(cells, end)
  is_sentence_period = end < gap and months.any(name => name.equals_no_case_ascii(word))
  if is_month(word) and not is_sentence_period { end - word.size } else { none }
}

// The 7 of "March 7" is, but not that of "3 March 7", where the month already has its day.
pub fn is_day_of_month(cells: [Cell], start: Int) -> Bool {
  month = month_before(cells, start) else return false
  day_of(word_until(cells, run_start(cells, month, is_space))) is none
}

// Such as "May-June", "Jan. 5-Feb. 2" or "3 May-5 June".
pub fn are_months_or_weekdays(cells: [Cell], terms: Terms) -> Bool {
  from = if is_number_term(terms.from) { label_before(cells, terms) } else { terms.from }
  to = if is_number_term(terms.to) { word_from(cells, terms.end + 1) } else { terms.to }
  if is_one_of(weekdays, from) { return is_one_of(weekdays, to) }
  is_month(from)
    and (is_month(to) or (is_one_of(weekdays, to) and starts_with_month(cells, terms.end + 1)))
}

// Such as "March", "March 7" or "7 March".
fn starts_with_month(cells: [Cell], at: Int) -> Bool {
  word = word_from(cells, at)
  is_month(if is_number_term(word) { word_from(cells, at + word.size + 1) } else { word })
}
