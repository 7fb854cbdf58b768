// Says which two ends make a range of the hyphen between them, and tells that from a subtraction, a
// phone number or a code. dashes.stet asks, and each kind of end is read in a file of its own:
// dates.stet, times.stet, sums.stet and amounts.stet, or by its shape alone in terms.stet.
//
// In each pair, the first ends at `left` and the second begins at `right`.
import ./amounts { are_rising_amounts }
import ./cells { Cell }
import ./context { char_at, is_alphanumeric }
import ./dates { are_full_dates, are_months_or_weekdays, are_year_and_present, is_full_year }
import ./numbers { joins_fraction }
import ./terms { Terms, is_number_term, label_before, terms_around }
import ./times { are_h_times, are_spaced_am_pm, looks_like_time }

// Years, dates and times that make a range however its hyphen is spaced.
pub fn are_sure_ends(cells: [Cell], left: Int, right: Int) -> Bool {
  // Most hyphens follow a word, and need no more work.
  if char_at(cells, left - 1) is not '0'..='9' | 'h' | 'H' { return false }
  are_year_and_present(cells, left, right)
    or are_full_dates(cells, left, right)
    or are_h_times(cells, left, right)
}

// For a hyphen that has no spaces round it.
pub fn is_closed_up_range(cells: [Cell], at: Int) -> Bool {
  terms = terms_around(cells, at, at + 1)
  is_in_chain = char_at(cells, terms.start - 1) is '-' | '–'
    and is_alphanumeric(char_at(cells, terms.start - 2))
  if is_in_chain or is_chained_on(cells, terms.end) { return false }
  is_pair = are_named_ends(cells, terms) or (terms.are_both(is_number_term) and not is_code(terms))
  is_pair and not joins_fraction(cells, at)
}

// The second hyphen of "1985-1990-present" will be a dash, so it doesn't make a chain.
fn is_chained_on(cells: [Cell], at: Int) -> Bool {
  char_at(cells, at) == '-'
    and is_alphanumeric(char_at(cells, at + 1))
    and not (are_sure_ends(cells, at, at + 1) or are_rising_amounts(cells, at, at + 1))
}

const digits = ascii_set("0123456789")

// A phone number such as 555-0142, or a postal code. 500-1000 is too round to be one.
fn is_code(terms: Terms) -> Bool {
  is_plain = terms.are_both(part => part.trim_start_chars(digits).is_empty())
  sizes = (terms.from.size, terms.to.size)
  has_zero_first = terms.from.size > 2 and terms.from.starts_with("0")
  is_plain and (has_zero_first or sizes == (5, 4) or (sizes == (3, 4) and not is_round(terms)))
}

fn is_round(terms: Terms) -> Bool { terms.from.ends_with("0") and terms.to.ends_with("00") }

// A spaced hyphen is usually a dash, so it takes more than two numbers to make it a range.
pub fn is_spaced_range(cells: [Cell], left: Int, right: Int) -> Bool {
  terms = terms_around(cells, left, right)
  label = label_before(cells, terms).lower_ascii()
  is_labeled = label is "pages" | "pp" | "ages" | "aged" and terms.are_both(is_number_term)
  is_labeled
    or terms.are_both(is_full_year)
    or terms.are_both(looks_like_time)
    or are_named_ends(cells, terms)
}

// Whether words beside the hyphen show that each end is a date or a time.
fn are_named_ends(cells: [Cell], terms: Terms) -> Bool {
  are_spaced_am_pm(cells, terms) or are_months_or_weekdays(cells, terms)
}

pub fn is_subtraction(cells: [Cell], left: Int, right: Int) -> Bool {
  terms = terms_around(cells, left, right)
  is_in_equation = char_at(cells, terms.end + 1) == '=' or char_at(cells, terms.start - 2) == '='
  is_in_equation and terms.are_both(term => is_number_term(term) or term.size == 1)
}
