// Tells the period of a sentence from that of an abbreviation or an ellipsis. `prose` is the
// disguise of `cells`, which are finished text.
import unicode
import ./cells { Cell }
import ./context {
  char_at, is_alphanumeric, is_blank, is_letter, is_space, is_tag, run_end, side_before, word_until,
}
import ./dates { is_one_of, months, weekdays }
import ./leans { family_of }
import ./rows { is_comma_or_period }
import ./spaces { ends_reference, is_title }

// Such as any dot of "so...." or of "so . . ."
pub fn is_in_ellipsis(prose: [Cell], at: Int) -> Bool {
  char_at(prose, at) == '.' and (has_dot_beside(prose, at, -1) or has_dot_beside(prose, at, 1))
}

fn has_dot_beside(prose: [Cell], at: Int, step: Int) -> Bool {
  next = char_at(prose, at + step)
  next == '.' or (is_space(next) and char_at(prose, at + 2 * step) == '.')
}

// Whether a period that went this way to this place would seem to be part of an ellipsis.
pub fn meets_dots(prose: [Cell], at: Int, step: Int) -> Bool {
  has_dot_beside(prose, at, step) or char_at(prose, at + step) == '…'
}

const short_forms: List<Text> = ["etc", "inc", "ltd", "jr", "sr"]

pub fn ends_abbreviation(prose: [Cell], cells: [Cell], at: Int) -> Bool {
  if char_at(prose, at) != '.' or not is_letter(char_at(prose, at - 1)) { return false }
  word = word_until(prose, at)
  is_initial(prose, at - 1)
    or short_forms.has(word.lower_ascii())
    or is_title(word)
    or is_shortened(months, word)
    or is_shortened(weekdays, word)
    or is_before_lower_case(prose, cells, at)
}

// The t of "don't" isn't one, and nor is the C of "5 °C".
fn is_initial(prose: [Cell], at: Int) -> Bool {
  if char_at(prose, at - 1) == '.' { return is_letter(char_at(prose, at - 2)) }
  char = prose[at].char
  unicode.is_upper(char) and char != 'I' and side_before(prose, at) != :word
}

fn is_shortened(names: [Text], word: Str) -> Bool {
  is_one_of(names, word) and not names.any(name => name.equals_no_case_ascii(word))
}

// An address or code only looks like a word in lower case.
fn is_before_lower_case(prose: [Cell], cells: [Cell], at: Int) -> Bool {
  next = run_end(
    prose,
    at + 1,
    char => not is_alphanumeric(char) and not is_comma_or_period(char) and char != '\n',
  )
  unicode.is_lower(char_at(prose, next)) and cells[next] == prose[next]
}

pub fn ends_sentence(prose: [Cell], cells: [Cell], at: Int) -> Bool {
  if prose[at].char is not '.' | '!' | '?' { return false }
  next = char_at(prose, run_end(prose, at + 1, trails_sentence))
  if not is_blank(next) and not is_tag(next) { return false }
  if prose[at].char != '.' { return not is_before_lower_case(prose, cells, at) }
  is_reference = ends_reference(prose, at + 1) and char_at(prose, at + 2).is_digit()
  not (is_reference or is_in_ellipsis(prose, at) or ends_abbreviation(prose, cells, at))
}

fn trails_sentence(char: Char) -> Bool {
  family_of(char) is not none or char is ')' | ']' | '*' | '_'
}
