// Finds where an HTML tag or comment ends. Each function is given the place of its <.
import ./cells { Cell }
import ./context { char_at, is_alphanumeric, is_blank, is_letter, run_end }

// Where the text's last --> begins, if it has one. No comment is looked for beyond that.
pub fn last_comment_close(cells: [Cell]) -> Int? {
  for at in reverse 0..cells.size {
    if is_comment_close(cells, at) { return at }
  }

  none
}

fn is_comment_close(cells: [Cell], at: Int) -> Bool {
  cells[at].char == '-' and char_at(cells, at + 1) == '-' and char_at(cells, at + 2) == '>'
}

pub fn markup_end(cells: [Cell], start: Int, last_close: Int?) -> Int? {
  if context.text_between(cells, start, start + 4) == "<!--" and last_close is some(last) {
    for at in start + 4..=last {
      if is_comment_close(cells, at) { return at + 3 }
    }
  }

  well_formed_end(cells, start) else end_in_line(cells, start)
}

// Within one line, anything between a < and a > will do.
fn end_in_line(cells: [Cell], start: Int) -> Int? {
  end = run_end(cells, start + 1, char => char is not '<' | '>' | '\n')
  if char_at(cells, end) == '>' { end + 1 } else { none }
}

// A line of e-mail may begin with >, so it takes a name and attributes to cross a line end. Once
// there has been a quoted value, it's surely a tag, and only a loose quote says otherwise.
fn well_formed_end(cells: [Cell], start: Int) -> Int? {
  is_declaration = cells[start + 1].char == '!'
  name = if cells[start + 1].char is '!' | '/' { start + 2 } else { start + 1 }
  var at = try name_end(cells, name), is_sure = false
  loop {
    next = run_end(cells, at, is_blank)
    if next == cells.size or has_blank_line(cells[at..next]) { return none }
    is_value = cells[at - 1].char == '='
    at = match cells[next].char {
      '>' => return next + 1
      '"' | '\'' if is_value or is_declaration => {
        is_sure = true
        try quoted_end(cells, next)
      }
      '<' | '"' | '\'' => return none
      _ if is_value => run_end(cells, next, char => not is_blank(char) and char is not '<' | '>')
      '=' | '/' => next + 1
      else => name_end(cells, next) else if is_sure { next + 1 } else { return none }
    }
  }
}

// Such as "h1", "data-id" or "v:shape".
fn name_end(cells: [Cell], start: Int) -> Int? {
  if not is_letter(char_at(cells, start)) { return none }
  var end = run_end(cells, start, is_alphanumeric)
  while char_at(cells, end) is '-' | ':' | '_' | '.' and is_alphanumeric(char_at(cells, end + 1)) {
    end = run_end(cells, end + 1, is_alphanumeric)
  }

  end
}

fn quoted_end(cells: [Cell], start: Int) -> Int? {
  end = run_end(cells, start + 1, char => char != cells[start].char)
  if end == cells.size or has_blank_line(cells[start..end]) { none } else { end + 1 }
}

fn has_blank_line(cells: [Cell]) -> Bool {
  var is_empty = false
  for cell in cells {
    if cell.char == '\n' and is_empty { return true }
    is_empty = cell.char == '\n' or (is_empty and is_blank(cell.char))
  }

  false
}
