// Ways to look round a position. Beyond either end of a text, there seem to be only line breaks.
import unicode
import ./cells { Cell, text_of }

pub fn char_at(cells: [Cell], at: Int) -> Char {
  if 0 <= at < cells.size { cells[at].char } else { '\n' }
}

pub fn is_space(char: Char) -> Bool { char is ' ' | '\u{a0}' | '\u{202f}' }

pub fn is_blank(char: Char) -> Bool {
  is_space(char) or char is '\n' | '\t' | '\u{2000}'..='\u{200a}'
}

pub fn is_dash(char: Char) -> Bool { char is '-' | '–' | '—' }

// The readers see an HTML tag as a row of these brackets (see verbatim.stet).
pub const start_tag: Char = '⟨'
pub const end_tag: Char = '⟩'

pub fn is_tag(char: Char) -> Bool { char == start_tag or char == end_tag }

// What may close up to the end of a word, other than a quote or a dash.
pub fn is_end_punctuation(char: Char) -> Bool {
  char is '.' | ',' | ';' | ':' | '!' | '?' | '…' | ')' | ']' | '}' | '»' or char == end_tag
}

pub fn is_opener(char: Char) -> Bool { char is '(' | '[' | '{' | '«' or char == start_tag }

pub fn is_currency(char: Char) -> Bool { char is '$' | '£' | '€' | '¥' }

pub fn is_figure(char: Char) -> Bool { char is '0'..='9' | '¼'..='¾' | '⅓'..='⅞' }

// A combining accent counts as part of its letter.
pub fn is_letter(char: Char) -> Bool {
  if char < '\u{80}' { return char is 'a'..='z' | 'A'..='Z' }
  char is '\u{300}'..='\u{36f}' or unicode.is_letter(char)
}

pub fn is_in_word(cells: [Cell], at: Int) -> Bool {
  is_letter(char_at(cells, at - 1)) and is_letter(char_at(cells, at + 1))
}

pub fn is_alphanumeric(char: Char) -> Bool { char.is_digit() or is_letter(char) }

// Where the run of such characters that begins at `start` ends.
pub fn run_end(cells: [Cell], start: Int, belongs: fn(Char) -> Bool) -> Int {
  var at = start
  while 0 <= at < cells.size and belongs(cells[at].char) { at += 1 }
  at
}

// Where the run of such characters that stops just before `end` begins.
pub fn run_start(cells: [Cell], end: Int, belongs: fn(Char) -> Bool) -> Int {
  var at = end
  while 0 < at <= cells.size and belongs(cells[at - 1].char) { at -= 1 }
  at
}

pub fn before_tags(cells: [Cell], at: Int) -> Int { run_start(cells, at, is_tag) }

// These two are for the extent of a mark, so they also stop at anything that was set by hand.
pub fn free_end(cells: [Cell], start: Int, belongs: fn(Char) -> Bool) -> Int {
  var at = start
  while at < cells.size and cells[at].hand is none and belongs(cells[at].char) { at += 1 }
  at
}

pub fn free_start(cells: [Cell], end: Int, belongs: fn(Char) -> Bool) -> Int {
  var at = end
  while at > 0 and cells[at - 1].hand is none and belongs(cells[at - 1].char) { at -= 1 }
  at
}

pub fn text_between(cells: [Cell], start: Int, end: Int) -> Text {
  text_of(cells[start.clamp(0, cells.size)..end.clamp(0, cells.size)])
}

pub fn word_from(cells: [Cell], start: Int) -> Text {
  text_between(cells, start, run_end(cells, start, is_alphanumeric))
}

pub fn word_until(cells: [Cell], end: Int) -> Text {
  text_between(cells, run_start(cells, end, is_alphanumeric), end)
}

// What stands beside a mark. An opening bracket is a gap to what follows it.
pub type Side = gap | word | punctuation | dash

pub fn side_before(cells: [Cell], at: Int) -> Side {
  char = neighbor(cells, at, -1)
  if is_opener(char) { :gap } else { side_of(char) }
}

pub fn side_after(cells: [Cell], at: Int) -> Side { side_of(neighbor(cells, at, 1)) }

// Without a limit, each of a long row of quotes would look along all the rest.
const max_cluster = 16

pub fn neighbor(cells: [Cell], at: Int, direction: Int) -> Char {
  for distance in 1..=max_cluster {
    char = char_at(cells, at + distance * direction)
    if not is_see_through(char) { return char }
  }

  ' '
}

// Quotes, and Markdown's marks of emphasis, come in clusters that share their neighbors.
fn is_see_through(char: Char) -> Bool {
  char is '"' | '\'' | '“' | '”' | '„' | '‘' | '’' | '*' | '_'
}

fn side_of(char: Char) -> Side {
  if is_blank(char) { return :gap }
  if is_end_punctuation(char) { return :punctuation }
  if is_dash(char) or char == '/' { :dash } else { :word }
}
