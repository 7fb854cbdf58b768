// Reads every mark in a text. It isn't told the style, so a switch can't change what a mark means.
import ./cells { Cell }
import ./context { char_at, free_end }
import ./dashes { read_dashes }
import ./marks { Mark, Role }
import ./nesting { Quotation, read_quotes }
import ./spaces { read_spaces }
import ./verbatim { disguised }

// Both lists are in the text's order, and no two marks overlap.
pub data Reading { marks: List<Mark>, quotations: List<Quotation> }

pub fn reading_of(cells: [Cell]) -> Reading {
  prose = disguised(cells)
  nesting = read_quotes(prose)
  found = nesting.marks
    + read_dashes(prose)
    + read_spaces(prose)
    + read_plain(prose)
    + read_by_hand(cells)
  Reading { marks: in_order(found), quotations: nesting.quotations }
}

// The last mark that starts at or before a position, or else the first. A rereading can find a
// mark where the copy had none, as at the ‘ of Hawai‘i.
pub fn Reading.mark_near(self, at: Int) -> Mark {
  @marks[max(@marks.partition_point(mark => mark.start <= at) - 1, 0)]
}

pub fn Reading.follows_opening(self, mark: Mark) -> Bool {
  before = @mark_near(mark.start - 1)
  before.end == mark.start and before.role is :opening(_) | :resuming(_)
}

// Two marks may both take in the space between them, and then the first keeps it.
fn in_order(take found: List<Mark>) -> List<Mark> {
  found.sort_by(mark => (mark.start, mark.end))
  var end = 0
  for edit mark in found {
    mark.start = max(mark.start, end)
    mark.end = max(mark.end, end)
    end = mark.end
  }

  found
}

// The marks that mean the same wherever they stand.
fn read_plain(cells: [Cell]) -> List<Mark> {
  var found = List<Mark>()
  for start, cell in cells {
    if cell.hand is not none { continue }
    role: Role = match cell.char {
      '′' => :feet
      '\u{2033}' => :inches
      '…' => :ellipsis
      '.' if starts_three_dots(cells, start) => :ellipsis
      else => continue
    }

    found.push(Mark { start, end: start + if cell.char == '.' { 3 } else { 1 }, role })
  }

  found
}

fn starts_three_dots(cells: [Cell], at: Int) -> Bool {
  char_at(cells, at - 1) != '.' and free_end(cells, at, char => char == '.') == at + 3
}

// "No space" has no cell of its own, so it's recorded on the punctuation that comes next.
fn read_by_hand(cells: [Cell]) -> List<Mark> {
  var found = List<Mark>(), end = 0
  for start, cell in cells {
    sign = cell.hand else continue
    if start < end { continue }
    limit = min(start + sign.text.char_count(), cells.size)
    end = start
    while end < limit and cells[end].hand == sign { end += 1 }
    found.push(Mark { start, end, role: :by_hand(sign) })
  }

  found
}
