// A quotation is run in if it's part of the sentence round it, which then owns its comma or period.
// `prose` is the disguise of `cells`, which are finished text.
import unicode
import ./cells { Cell }
import ./context { char_at, is_alphanumeric, is_space, run_end, run_start }
import ./line_ends { ends_word }
import ./periods { ends_sentence }
import ./quotes { ends_paragraph }
import ./rows { Closing, Row }

// Where each run-in quotation opens, of those whose row has a comma or period.
pub fn run_ins_of(prose: [Cell], cells: [Cell], rows: [Row]) -> Set<Int> {
  var run_ins = Set<Int>(), row_ends = Set<Int>(), item_ends = Set<Int>()
  for row in rows {
    _ = row_ends.add(row.end())
    touched = row.touched(prose)
    if touched.is_empty() { continue }
    for closing in row.closings {
      before = gap_start(prose, closing)
      is_led_in =
        item_ends.has(before) or (is_after_word(prose, before) and not row_ends.has(before))
      if is_led_in and not holds_an_ending(prose, cells, closing) {
        _ = run_ins.add(closing.opening)
      }
    }

    // The next quotation in a list comes after this one and its comma.
    if run_ins.has(row.closings[row.closings.size - 1].opening)
        and touched.last_where(at => prose[at].char == ',') is some(comma) {
      _ = item_ends.add(max(row.end(), comma + 1))
    }
  }

  run_ins
}

// Where the spaces before a quotation begin.
fn gap_start(prose: [Cell], closing: Closing) -> Int {
  start = run_start(prose, closing.opening, is_space)
  is_wrapped = start > 0
    and prose[start - 1].char == '\n'
    and unicode.is_lower(char_at(prose, words_start(prose, closing)))
  if is_wrapped { run_start(prose, start - 1, is_space) } else { start }
}

// A word may end in an apostrophe, and a number in a prime or a sign.
fn is_after_word(prose: [Cell], at: Int) -> Bool {
  last = char_at(prose, at - 1)
  ends_word(prose, at) and last is not '*' | '_' | '“' | '‘' | '«' and not context.is_tag(last)
}

// Where its first letter or digit is, or else its closing quote.
fn words_start(prose: [Cell], closing: Closing) -> Int {
  run_end(prose[..closing.start], closing.opening, char => not is_alphanumeric(char))
}

pub fn begins_with_capital(prose: [Cell], closing: Closing) -> Bool {
  unicode.is_upper(char_at(prose, words_start(prose, closing)))
}

// Whether a sentence or a paragraph ends before its last word.
fn holds_an_ending(prose: [Cell], cells: [Cell], closing: Closing) -> Bool {
  words_end = run_start(prose, closing.start, char => not is_alphanumeric(char))
  for at in closing.opening..words_end {
    if ends_sentence(prose, cells, at) or ends_paragraph(prose, at) { return true }
  }

  false
}
