// Reads times of day, where a hyphen may join two. There are three kinds, and a time can be of
// more than one:
//
// - A twelve-hour time is an hour from 1 to 12 with am or pm, or is noon or midnight. It's what
//   README.md calls a time.
// - An h time is an hour up to 24 with an h, as in "9h30".
// - Any other number may just look like one, as "17:00" and "25pm" do. Only this kind makes a range
//   of "9am - 17:00" or "9h - 5pm".
//
// In each pair, the first ends at `left` and the second begins at `right`.
import ./cells { Cell }
import ./context {
  char_at, is_alphanumeric, is_blank, is_letter, is_space, run_end, run_start, text_between,
  word_from,
}
import ./dates { is_day_of_month }
import ./numbers { is_in_number, stands_alone, suffix }
import ./terms { Terms, is_number_term }

// Such as "9am - 5 p.m." or "noon-2pm".
pub fn are_twelve_hour_times(cells: [Cell], left: Int, right: Int) -> Bool {
  starts_twelve_hour(cells, right) and ends_twelve_hour(cells, left)
}

// Such as "6 - 8pm" or "7:30 - 9 p.m.", but not "March 3 - 7 p.m."
pub fn are_hour_and_time(cells: [Cell], left: Int, right: Int) -> Bool {
  start = run_start(cells, left, is_in_number)
  is_clock(text_between(cells, start, left))
    and stands_alone(cells, start)
    and (ends_in_minutes(cells, left) or not is_day_of_month(cells, start))
    and starts_twelve_hour(cells, right)
}

// Such as "9 - noon" or "10:30-midnight".
pub fn are_hour_and_noon(cells: [Cell], left: Int, right: Int) -> Bool {
  noon_end(cells, right) is not none and are_hour_and_time(cells, left, right)
}

pub fn ends_in_minutes(cells: [Cell], end: Int) -> Bool {
  char_at(cells, end - 3) is ':' | '.' and char_at(cells, end - 2).is_digit()
}

// Such as the 7 of "7 p.m.", "7 o'clock" or "7 to 9 p.m."
pub fn is_used_as_hour(cells: [Cell], start: Int, end: Int) -> Bool {
  if not is_clock(text_between(cells, start, end)) { return false }
  next = run_end(cells, end, is_space)
  link_end = run_end(cells, next, char => not is_blank(char))
  if text_between(cells, next, link_end) is "to" | "-" | "–" {
    return starts_twelve_hour(cells, link_end + 1)
  }

  starts_twelve_hour(cells, start) or word_from(cells, next) is "o" | "noon" | "midnight"
}

// The noon of "noon-hour" is only part of a word, unlike that of "noon-midnight".
fn starts_twelve_hour(cells: [Cell], start: Int) -> Bool {
  end = noon_end(cells, start) else return twelve_hour_end(cells, start) is not none
  is_part_of_word = char_at(cells, end) == '-' and is_letter(char_at(cells, end + 1))
  not is_part_of_word or noon_end(cells, end + 1) is not none
}

// It goes back over a word and then a clock, and tries each place where a time could begin.
fn ends_twelve_hour(cells: [Cell], end: Int) -> Bool {
  word = run_start(cells, end, char => is_letter(char) or char == '.')
  clock = run_start(cells, run_start(cells, word, is_space), is_in_clock)
  for start in clock..end {
    begins_word =
      is_alphanumeric(cells[start].char) and not is_alphanumeric(char_at(cells, start - 1))
    is_minutes = is_in_clock(char_at(cells, start - 1)) and char_at(cells, start - 2).is_digit()
    if begins_word and not is_minutes and twelve_hour_end(cells, start) == end { return true }
  }

  false
}

// Where the twelve-hour time that begins here ends, such as "8pm", "9:30 a.m." or "12 noon".
fn twelve_hour_end(cells: [Cell], start: Int) -> Int? {
  if noon_end(cells, start) is some(end) { return end }
  clock_end = run_end(cells, start, is_in_clock)
  if not is_clock(text_between(cells, start, clock_end)) { return none }
  next = run_end(cells, clock_end, is_space)
  if word_from(cells, next).lower_ascii() is "am" | "pm" { return next + 2 }
  if text_between(cells, next, next + 3).lower_ascii() is not "a.m" | "p.m" { return none }
  if char_at(cells, next + 3) == '.' { next + 4 } else { next + 3 }
}

// The same, for just noon and midnight.
fn noon_end(cells: [Cell], start: Int) -> Int? {
  clock_end = run_end(cells, start, is_in_clock)
  has_twelve = text_between(cells, start, clock_end) is "12" | "12:00" | "12.00"
  next = if has_twelve { run_end(cells, clock_end, is_space) } else { start }
  word = word_from(cells, next).lower_ascii()
  if word is "noon" | "midnight" { next + word.size } else { none }
}

// An hour from 1 to 12, with or without minutes.
fn is_clock(figures: Str) -> Bool {
  (hour, rest) = figures.cut(if figures.has(':') { ':' } else { '.' })
  minutes = rest else "00"
  1 <= (hour.to_int() else 0) <= 12 and minutes.size == 2 and (minutes.to_int() else 60) < 60
}

fn is_in_clock(char: Char) -> Bool { char.is_digit() or char is ':' | '.' }

// Such as "9h30-10h30" or "9 h 30 - 17h".
pub fn are_h_times(cells: [Cell], left: Int, right: Int) -> Bool {
  h_time_end(cells, right) is not none and ends_h_time(cells, left)
}

// Where the h time that begins here ends, such as "17h", "9h30" or "9 h 30".
fn h_time_end(cells: [Cell], start: Int) -> Int? {
  hour_end = run_end(cells, start, char => char.is_digit())
  hour = try text_between(cells, start, hour_end).to_int()
  h = run_end(cells, hour_end, is_space)
  if hour > 24 or char_at(cells, h) is not 'h' | 'H' { return none }
  next = run_end(cells, h + 1, is_space)
  minutes = word_from(cells, next)
  if minutes.size == 2 and (minutes.to_int() else 60) < 60 { return next + 2 }
  if is_alphanumeric(char_at(cells, h + 1)) { none } else { h + 1 }
}

// The "5 h" of "1.5 h" isn't one.
fn ends_h_time(cells: [Cell], end: Int) -> Bool {
  h = run_start(cells, run_start(cells, end, char => char.is_digit()), is_space) - 1
  start = run_start(cells, run_start(cells, h, is_space), is_alphanumeric)
  is_part = char_at(cells, start - 1) is '.' | ',' | '/' and char_at(cells, start - 2).is_digit()
  h_time_end(cells, start) == end and not is_part
}

// Whether a term is a number with a colon, or with a closed-up am, pm or h. Any figures will do.
pub fn looks_like_time(word: Str) -> Bool {
  rest = suffix(word) else return false
  word.has(':') or rest.lower_ascii() is "am" | "pm" | "h"
}

// Such as "9 am-17:00 pm", where each is any number, and then a space and am or pm.
pub fn are_spaced_am_pm(cells: [Cell], terms: Terms) -> Bool {
  terms.from.lower_ascii() is "am" | "pm" | "a.m." | "p.m."
    and char_at(cells, run_start(cells, terms.start, is_blank) - 1).is_digit()
    and is_number_term(terms.to)
    and (text_between(cells, terms.end + 1, terms.end + 4) is "a.m" | "p.m"
      or word_from(cells, terms.end + 1).lower_ascii() is "am" | "pm")
}
