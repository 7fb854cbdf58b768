// Addresses, HTML tags and `code` stop working if their punctuation changes.
import ./cells { Cell }
import ./context {
  char_at, end_tag, is_alphanumeric, is_blank, is_letter, is_stop, run_end, run_start, start_tag,
  word_from, word_until,
}

// A copy in which each such stretch looks like one plain word, or a tag like a bracket, so that no
// reader finds a mark in it.
pub fn disguised(cells: [Cell]) -> List<Cell> {
  claim result.size == cells.size
  claim every at, cell in result {
    cell == cells[at] or (cell == Cell { char: cell.char } and is_mask(cell.char))
  }

  var disguise = List<Cell>()
  while disguise.size < cells.size {
    at = disguise.size
    if stretch_at(cells, at) is some((start, end)) {
      (left, right) = masks_for(cells, start)
      disguise.truncate(start)
      disguise.grow_by(end - start - 1, Cell { char: left })
      disguise.push(Cell { char: right })
    } else {
      disguise.push(cells[at])
    }
  }

  disguise
}

spec fn is_mask(char: Char) -> Bool { char == 'x' or context.is_tag(char) }

// How a stretch looks from its left, and from its right. A line break ends one thing and begins
// another.
fn masks_for(cells: [Cell], start: Int) -> (Char, Char) {
  claim is_mask(result.0) and is_mask(result.1)

  if char_at(cells, start) != '<' { return ('x', 'x') }
  if char_at(cells, start + 1) == '/' { return (end_tag, end_tag) }
  (if word_from(cells, start + 1).lower_ascii() == "br" { end_tag } else { start_tag }, start_tag)
}

// The stretch that the character here gives away, which always includes that character.
fn stretch_at(cells: [Cell], at: Int) -> (Int, Int)? {
  next = char_at(cells, at + 1)
  match cells[at].char {
    '`' => enclosed(cells, at, '`')
    '<' if is_letter(next) or next is '!' | '/' => enclosed(cells, at, '>')
    ':' if next == '/' and char_at(cells, at + 2) == '/' => address(cells, at)
    '.' if is_alphanumeric(next) and word_until(cells, at) == "www" => address(cells, at)
    '.' if is_letter(next) and char_at(cells, run_end(cells, at + 1, is_letter)) == '/' =>
      address(cells, at)
    '@' if is_alphanumeric(next) and is_alphanumeric(char_at(cells, at - 1)) => address(cells, at)
    else => none
  }
}

fn enclosed(cells: [Cell], start: Int, closer: Char) -> (Int, Int)? {
  opener = cells[start].char
  end = run_end(cells, start + 1, char => char != closer and char != opener and char != '\n')
  if char_at(cells, end) == closer { (start, end + 1) } else { none }
}

// The punctuation at an address's two ends belongs to the sentence.
fn address(cells: [Cell], at: Int) -> (Int, Int) {
  left = run_start(
    cells,
    at,
    char => is_alphanumeric(char) or (cells[at].char != ':' and char is '-' | '.' | '\''),
  )
  right = run_end(cells, at, is_in_address)
  start = run_end(cells, left, char => char is '-' | '.' | '\'')
  end = run_start(cells, right, char => is_stop(char) or char == '\'')
  (min(start, at), max(end, at + 1))
}

fn is_in_address(char: Char) -> Bool {
  is_letter(char) or (char < '\u{80}' and not is_blank(char) and char is not '"' | '<' | '>' | '`')
}
