// Addresses, HTML tags, comments and entities, and `code` stop working if their punctuation
// changes.
import ./cells { Cell }
import ./context {
  Side, char_at, end_tag, is_alphanumeric, is_blank, is_letter, is_end_punctuation, run_end,
  run_start, side_before, start_tag, text_between, word_from, word_until,
}
import ./tags { last_comment_close, markup_end }

// A copy in which each such stretch looks like one plain word, or a tag like a bracket, so that no
// reader finds a mark in it. Each cell still says whether it was set by hand.
pub fn disguised(cells: [Cell]) -> List<Cell> {
  claim result.size == cells.size
  claim every at, cell in result {
    cell == cells[at]
      or (cell == Cell { char: cell.char, hand: cells[at].hand } and is_mask(cell.char))
  }

  last_close = last_comment_close(cells)
  var disguise = List<Cell>()
  while disguise.size < cells.size {
    at = disguise.size
    if stretch_at(cells, at, last_close) is some((start, end)) {
      (left, right) = masks_for(cells, start, side_before(disguise, start))
      disguise.truncate(start)
      for masked in start..end {
        disguise.push(Cell {
          char: if masked < end - 1 { left } else { right },
          hand: cells[masked].hand,
        })
      }
    } else {
      disguise.push(cells[at])
    }
  }

  disguise
}

spec fn is_mask(char: Char) -> Bool { char == 'x' or context.is_tag(char) }

const inline_tags: List<Text> = ["a", "b", "em", "font", "i", "span", "strong", "sub", "sup", "u"]

// How a stretch looks from its left, and from its right. `before` is what stands before it.
fn masks_for(cells: [Cell], start: Int, before: Side) -> (Char, Char) {
  claim is_mask(result.0) and is_mask(result.1)

  if char_at(cells, start) == ';' { return (end_tag, end_tag) }
  if char_at(cells, start) != '<' { return ('x', 'x') }
  if char_at(cells, start + 1) == '/' { return (end_tag, end_tag) }

  // A line break ends one thing and begins another, and a tag that touches a word does neither.
  name = word_from(cells, start + 1).lower_ascii()
  if name == "br" { return (end_tag, start_tag) }
  (
    start_tag,
    if inline_tags.has(name) and before is :word | :punctuation { end_tag } else { start_tag },
  )
}

// The stretch that the character here gives away, which always includes that character.
fn stretch_at(cells: [Cell], at: Int, last_close: Int?) -> (Int, Int)? {
  next = char_at(cells, at + 1)
  match cells[at].char {
    '`' if char_at(cells, at - 1) != '`' => code(cells, at)
    '<' if is_letter(next) or next is '!' | '/' => (at, try markup_end(cells, at, last_close))
    ';' if ends_entity(cells, at) => (at, at + 1)
    '|' => table_rule(cells, at)
    ':' if next == '/' and char_at(cells, at + 2) == '/' => address(cells, at)
    '.' if is_alphanumeric(next) and word_until(cells, at).lower_ascii() == "www" =>
      address(cells, at)
    '.' if is_letter(next) and follows_host(cells, run_end(cells, at + 1, is_letter)) =>
      address(cells, at)
    '@' if is_alphanumeric(next) and is_alphanumeric(char_at(cells, at - 1)) => address(cells, at)
    else => none
  }
}

// It ends with as many backticks as it began with. Three or more may fence off several lines.
fn code(cells: [Cell], start: Int) -> (Int, Int)? {
  var end = run_end(cells, start, char => char == '`')
  width = end - start
  loop {
    fence = run_end(cells, end, char => char != '`' and (char != '\n' or width >= 3))
    end = run_end(cells, fence, char => char == '`')
    if end == fence { return none }
    if end - fence == width { return (start, end) }
  }
}

// Such as the semicolon of "&amp;" or of "&#8212;", but not that of "R&D;".
fn ends_entity(cells: [Cell], at: Int) -> Bool {
  name = run_start(cells, at, char => is_alphanumeric(char) or char == '#')
  at - name >= 2 and char_at(cells, name - 1) == '&'
}

// The line under the headings of a Markdown table, such as "|:--|--:|". Its first bar finds it.
fn table_rule(cells: [Cell], bar: Int) -> (Int, Int)? {
  start = run_start(cells, bar, char => char is '-' | ':' | ' ')
  if char_at(cells, start - 1) != '\n' { return none }
  end = run_end(cells, bar, char => char is '-' | ':' | ' ' | '|')
  if char_at(cells, end) == '\n' { (start, end) } else { none }
}

// Whether a path, a query, a fragment or a port begins here.
fn follows_host(cells: [Cell], at: Int) -> Bool {
  match char_at(cells, at) {
    '/' => true
    '?' | '#' => is_alphanumeric(char_at(cells, at + 1))
    ':' => char_at(cells, run_end(cells, at + 1, char => char.is_digit())) == '/'
    else => false
  }
}

// The punctuation at an address's two ends belongs to the sentence.
fn address(cells: [Cell], at: Int) -> (Int, Int) {
  left = run_start(
    cells,
    at,
    char => is_alphanumeric(char)
      or (cells[at].char != ':' and char is '-' | '.' | '\'' | '_' | '+'),
  )
  right = run_end(cells, at, is_in_address)
  start = run_end(cells, left, char => char is '-' | '.' | '\'')
  end = run_start(cells, right, char => is_end_punctuation(char) or char == '\'')
  (min(start, at), host_end(cells, at, end) else max(end, at + 1))
}

// An address with no path or query may have words run on to it, as in "jo@a.org--she's". It's given
// away at `at`, and would otherwise reach to `end`. A proper dash or apostrophe is never in one.
fn host_end(cells: [Cell], at: Int, end: Int) -> Int? {
  var last_dot: Int? = none
  for next in (if cells[at].char == ':' { at + 3 } else { at })..end {
    if cells[next].char is '/' | '?' { return none }
    if cells[next].char == '#' { break }
    if cells[next].char == '.' and is_letter(char_at(cells, next + 1)) { last_dot = next }
  }

  letters = try last_dot + 1
  stop = run_end(cells, letters, is_letter)

  // A name in another alphabet is spelled with two hyphens, as in "www.a.xn--p1ai".
  if text_between(cells, letters, stop + 2).lower_ascii() == "xn--" { return none }
  if char_at(cells, stop) == '\'' or text_between(cells, stop, stop + 2) == "--" {
    stop
  } else {
    none
  }
}

fn is_in_address(char: Char) -> Bool {
  is_letter(char) or (char < '\u{80}' and not is_blank(char) and char is not '"' | '<' | '>' | '`')
}
