// Reads sums of money, which have their sign in front. In each pair, the first ends at `left` and
// the second begins at `right`.
import ./cells { Cell }
import ./context {
  char_at, is_currency, is_space, run_end, run_start, text_between, word_from, word_until,
}
import ./numbers {
  figures_end_from, figures_start, is_in_number, number_end, scale_of, starts_number, value_of,
}

// Such as "$10 - $15" or "£1 million - £2 million". This goes by their shape, so any letters may be
// closed up to a sum. But after a space it knows just three words, and only in lower case.
pub fn are_sums_of_one_currency(cells: [Cell], left: Int, right: Int) -> Bool {
  word = word_until(cells, left)
  end = if word is "thousand" | "million" | "billion" { left - word.size - 1 } else { left }
  start = run_start(cells, end, is_in_number)
  sign = char_at(cells, right)
  is_currency(sign)
    and char_at(cells, start - 1) == sign
    and starts_number(cells, start)
    and number_end(cells, start) == end
    and starts_number(cells, right + 1)
}

// Such as "$100 -$15" or "£2 million -£500k". This goes by their values, so it knows every word
// that `scale_of` does. The two signs needn't match.
pub fn are_falling_sums(cells: [Cell], left: Int, right: Int) -> Bool {
  first = value_of_sum(cells, figures_start(cells, left) - 1) else return false
  value_of_sum(cells, right) is some(second) and second < first
}

// What the sum whose sign is here comes to.
fn value_of_sum(cells: [Cell], sign: Int) -> F64? {
  end = figures_end_from(cells, sign + 1)
  if not is_currency(char_at(cells, sign)) or end == sign + 1 { return none }
  scale = scale_of(word_from(cells, run_end(cells, end, is_space)))
  try value_of(text_between(cells, sign + 1, end)) * scale
}
