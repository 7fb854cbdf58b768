// Finds the days, hours and sums that a listing joins with a hyphen. In each pair, the first
// ends at `left` and the second begins at `right`.
import ./cells { Cell }
import ./context {
  char_at, is_alphanumeric, is_currency, is_letter, is_space, run_end, run_start, text_between,
  word_from, word_until,
}
import ./numbers { is_in_number, is_one_of, months, starts_number, suffix }

// Such as "March 3 - 5" or "1st - 3rd Mar."
pub fn are_days(cells: [Cell], left: Int, right: Int) -> Bool {
  (start, end) = (run_start(cells, left, is_in_number), number_end(cells, right))
  first = day_of(text_between(cells, start, left)) else return false
  second = day_of(text_between(cells, right, end)) else return false
  has_month = month_before(cells, start) is not none
    or is_month(word_from(cells, run_end(cells, end, is_space)))
  are_alone = stands_alone(cells, start) and not is_joined(cells, end, 1)
  first < second and has_month and are_alone and not is_used_as_hour(cells, right, end)
}

// Such as "6 - 8pm" or "7:30 - 9 p.m.", but not "March 3 - 7 p.m."
pub fn are_hours(cells: [Cell], left: Int, right: Int) -> Bool {
  start = run_start(cells, left, is_in_number)
  is_clock(text_between(cells, start, left))
    and stands_alone(cells, start)
    and (ends_in_minutes(cells, left) or not is_day_of_month(cells, start))
    and starts_time(cells, right)
}

// Such as "9 - noon" or "10:30-midnight".
pub fn are_hour_and_noon(cells: [Cell], left: Int, right: Int) -> Bool {
  noon_end(cells, right) is not none and are_hours(cells, left, right)
}

// Such as "9am - 5 p.m." or "noon-2pm".
pub fn are_times(cells: [Cell], left: Int, right: Int) -> Bool {
  starts_time(cells, right) and ends_time(cells, left)
}

pub fn ends_in_minutes(cells: [Cell], end: Int) -> Bool {
  char_at(cells, end - 3) is ':' | '.' and char_at(cells, end - 2).is_digit()
}

// Such as "$10 - $15" or "£1 million - £2 million".
pub fn are_sums(cells: [Cell], left: Int, right: Int) -> Bool {
  word = word_until(cells, left)
  end = if word is "thousand" | "million" | "billion" { left - word.size - 1 } else { left }
  start = run_start(cells, end, is_in_number)
  sign = char_at(cells, right)
  is_currency(sign)
    and char_at(cells, start - 1) == sign
    and starts_number(cells, start)
    and number_end(cells, start) == end
    and starts_number(cells, right + 1)
}

// A period or a comma at its end belongs to the sentence.
fn number_end(cells: [Cell], start: Int) -> Int {
  max(start, run_start(cells, run_end(cells, start, is_in_number), context.is_stop))
}

// Whether a number isn't the end of something else, such as $3, 12/3 or 1-3.
fn stands_alone(cells: [Cell], start: Int) -> Bool {
  not is_currency(char_at(cells, start - 1)) and not is_joined(cells, start - 1, -1)
}

fn is_joined(cells: [Cell], at: Int, direction: Int) -> Bool {
  char_at(cells, at) is '/' | '-' | '–' and is_alphanumeric(char_at(cells, at + direction))
}

pub fn day_of(word: Str) -> Int? {
  ending = try suffix(word)
  day = try word[..word.size - ending.size].to_int()
  if 1 <= day <= 31 and ending is "" | "st" | "nd" | "rd" | "th" { day } else { none }
}

pub fn is_month(word: Str) -> Bool { is_one_of(months, word) }

// Where the month that's directly before a number begins.
fn month_before(cells: [Cell], start: Int) -> Int? {
  gap = run_start(cells, start, is_space)
  end = if char_at(cells, gap - 1) == '.' { gap - 1 } else { gap }
  word = word_until(cells, end)
  ends_sentence = end < gap and months.any(name => name.equals_no_case_ascii(word))
  if is_month(word) and not ends_sentence { end - word.size } else { none }
}

// The 7 of "March 7" is, but not that of "3 March 7", where the month already has its day.
fn is_day_of_month(cells: [Cell], start: Int) -> Bool {
  month = month_before(cells, start) else return false
  day_of(word_until(cells, run_start(cells, month, is_space))) is none
}

// An hour from 1 to 12, with or without minutes.
fn is_clock(figures: Str) -> Bool {
  (hour, rest) = figures.cut(if figures.has(':') { ':' } else { '.' })
  minutes = rest else "00"
  1 <= (hour.to_int() else 0) <= 12 and minutes.size == 2 and (minutes.to_int() else 60) < 60
}

// Where the time that begins here ends. That's one such as "8pm", "9:30 a.m." or "12 noon".
fn time_end(cells: [Cell], start: Int) -> Int? {
  if noon_end(cells, start) is some(end) { return end }
  clock_end = run_end(cells, start, is_in_clock)
  if not is_clock(text_between(cells, start, clock_end)) { return none }
  next = run_end(cells, clock_end, is_space)
  if word_from(cells, next).lower_ascii() is "am" | "pm" { return next + 2 }
  if text_between(cells, next, next + 3).lower_ascii() is not "a.m" | "p.m" { return none }
  if char_at(cells, next + 3) == '.' { next + 4 } else { next + 3 }
}

// The same, for just noon and midnight.
fn noon_end(cells: [Cell], start: Int) -> Int? {
  clock_end = run_end(cells, start, is_in_clock)
  has_twelve = text_between(cells, start, clock_end) is "12" | "12:00" | "12.00"
  next = if has_twelve { run_end(cells, clock_end, is_space) } else { start }
  word = word_from(cells, next).lower_ascii()
  if word is "noon" | "midnight" { next + word.size } else { none }
}

fn is_in_clock(char: Char) -> Bool { char.is_digit() or char is ':' | '.' }

// The noon of "noon-hour" is only part of a word, unlike that of "noon-midnight".
fn starts_time(cells: [Cell], start: Int) -> Bool {
  end = noon_end(cells, start) else return time_end(cells, start) is not none
  goes_on = char_at(cells, end) == '-' and is_letter(char_at(cells, end + 1))
  not goes_on or noon_end(cells, end + 1) is not none
}

// It goes back over a word and then a clock, and tries each place where a time could begin.
fn ends_time(cells: [Cell], end: Int) -> Bool {
  word = run_start(cells, end, char => is_letter(char) or char == '.')
  clock = run_start(cells, run_start(cells, word, is_space), is_in_clock)
  for start in clock..end {
    begins_word =
      is_alphanumeric(cells[start].char) and not is_alphanumeric(char_at(cells, start - 1))
    is_minutes = is_in_clock(char_at(cells, start - 1)) and char_at(cells, start - 2).is_digit()
    if begins_word and not is_minutes and time_end(cells, start) == end { return true }
  }

  false
}

// Such as the 7 of "7 p.m.", "7 o'clock" or "7 to 9 p.m."
fn is_used_as_hour(cells: [Cell], start: Int, end: Int) -> Bool {
  if not is_clock(text_between(cells, start, end)) { return false }
  next = run_end(cells, end, is_space)
  link_end = run_end(cells, next, char => not context.is_blank(char))
  if text_between(cells, next, link_end) is "to" | "-" | "–" {
    return starts_time(cells, link_end + 1)
  }

  starts_time(cells, start) or word_from(cells, next) is "o" | "noon" | "midnight"
}
