// Reads every mark in a text. It isn't told the style, so a switch can't change what a mark means.
import ./cells { Cell }
import ./context { char_at, free_end }
import ./dashes { read_dashes }
import ./joining { Joined }
import ./marks { Mark, Role }
import ./nesting { Quotation, are_accounted_for, only_hands_count, read_quotes, the_rest_are_open }
import ./pairs { joined, pairs_of }
import ./spaces { read_spaces }
import ./taken { as_taken }
import ./verbatim { disguised }

// Both lists are in the text's order, and no two marks overlap.
pub data Reading { marks: List<Mark>, quotations: List<Quotation> }

pub fn reading_of(cells: [Cell]) -> Reading {
  claim are_accounted_for(result.marks, result.quotations, cells)
  claim is_balanced(result, cells)
  claim if cells.all(cell => cell.taken_as is none) { result == read_with_pairs(cells) }

  if cells.all(cell => cell.taken_as is none) { return read_with_pairs(cells) }
  text = as_taken(cells, disguised(cells))
  read_with_pairs(text.cells).traced_to(text, cells)
}

// A pair of single marks is read by reading the text that has a " in its place.
fn read_with_pairs(cells: [Cell]) -> Reading {
  claim are_accounted_for(result.marks, result.quotations, cells)
  claim is_balanced(result, cells)
  claim if has_no_singles_touching(cells) { result == read_one_by_one(cells, disguised(cells)) }

  prose = disguised(cells)
  pairs = pairs_of(prose)
  if pairs.is_empty() { return read_one_by_one(cells, prose) }
  text = joined(cells, pairs)
  read_with_pairs(text.cells).traced_to(text, cells)
}

spec fn has_no_singles_touching(cells: [Cell]) -> Bool {
  every at in 1..cells.size {
    cells[at - 1].char is not '\'' | '‘' | '’' or cells[at].char is not '\'' | '‘' | '’'
  }
}

// However the marks are paired, each opening mark that's left over is an open quotation.
spec fn is_balanced(reading: Reading, cells: [Cell]) -> Bool {
  not cells.all(cell => cell.hand is none)
    or reading.quotations.count(quotation => not quotation.is_closed)
      == reading.marks.count(mark => mark.role is :opening(_))
        - reading.marks.count(mark => mark.role is :closing(_))
}

fn Reading.traced_to(self, text: Joined, cells: [Cell]) -> Reading {
  proved require text.keeps_hands_of(cells) and are_accounted_for(@marks, @quotations, text.cells)
  claim are_accounted_for(result.marks, result.quotations, cells)
  claim is_balanced(result, cells)

  origins = text.origins
  traced = Reading {
    marks: @marks.map(mark => Mark { ..mark, start: origins[mark.start], end: origins[mark.end] }),
    quotations: @quotations.map(one => {
      Quotation { ..one, start: origins[one.start], end: origins[one.end] }
    }),
  }

  proof the_rest_are_open(traced.marks, traced.quotations, cells)
  traced
}

fn read_one_by_one(cells: [Cell], take prose: List<Cell>) -> Reading {
  proved require prose.size == cells.size
    and every at, cell in prose { cell.hand == cells[at].hand }
  claim are_accounted_for(result.marks, result.quotations, cells)
  claim is_balanced(result, cells)

  nesting = read_quotes(prose)
  proof only_hands_count(nesting.marks, nesting.quotations, prose, cells)
  close_up(edit prose, nesting.marks)
  others = read_dashes(prose, cells) + read_spaces(prose) + read_plain(prose) + read_by_hand(cells)
  prove every mark in others { mark.role is not :opening(_) | :closing(_) }
  reading = Reading { marks: in_order(nesting.marks + others), quotations: nesting.quotations }
  reading
}

// The space of "But I- " will be gone, so the other readers see more of the closing mark there.
fn close_up(edit prose: List<Cell>, marks: [Mark]) {
  for mark in marks {
    if mark.role is not :closing(_) { continue }
    for at in mark.start..mark.end - 1 { prose[at].char = prose[mark.end - 1].char }
  }
}

// The last mark that starts at or before a position, or else the first. A rereading can find a
// mark where the copy had none, as at the ‘ of Hawai‘i.
pub fn Reading.mark_near(self, at: Int) -> Mark {
  @marks[max(@marks.partition_point(mark => mark.start <= at) - 1, 0)]
}

// The mark that a quotation begins with. If the list had lost it, this would still point there.
pub fn Reading.opening_of(self, quotation: Quotation) -> Mark {
  claim result.start == quotation.start and result.start < result.end

  start = quotation.start
  found = @marks.get(@marks.partition_point(mark => mark.start <= start) - 1)
  if found is some(mark) and mark.start == start and start < mark.end { return mark }
  Mark { start, end: start + 1, role: :opening(quotation.depth) }
}

pub fn Reading.follows_opening(self, mark: Mark) -> Bool {
  before = @mark_near(mark.start - 1)
  before.end == mark.start and before.role is :opening(_) | :resuming(_)
}

// Two marks may both take in the space between them, and then the first keeps it.
fn in_order(take found: List<Mark>) -> List<Mark> {
  claim result.count(mark => mark.role is :opening(_))
    == (old found).count(mark => mark.role is :opening(_))
  claim result.count(mark => mark.role is :closing(_))
    == (old found).count(mark => mark.role is :closing(_))

  found.sort_by(mark => (mark.start, mark.end))
  var end = 0
  for edit mark in found {
    mark.start = max(mark.start, end)
    mark.end = max(mark.end, end)
    end = mark.end
  }

  found
}

// The marks that mean the same wherever they stand.
fn read_plain(cells: [Cell]) -> List<Mark> {
  claim every mark in result { mark.role.is_plain() }

  var found = List<Mark>()
  for start, cell in cells {
    if cell.hand is not none { continue }
    role: Role = match cell.char {
      '′' => :feet
      '\u{2033}' => :inches
      '…' => :ellipsis
      '.' if starts_three_dots(cells, start) => :ellipsis
      else => continue
    }

    found.push(Mark { start, end: start + if cell.char == '.' { 3 } else { 1 }, role })
  }

  found
}

fn starts_three_dots(cells: [Cell], at: Int) -> Bool {
  char_at(cells, at - 1) != '.' and free_end(cells, at, char => char == '.') == at + 3
}

// "No space" has no cell of its own, so it's recorded on the punctuation that comes next.
fn read_by_hand(cells: [Cell]) -> List<Mark> {
  claim every mark in result { mark.role is :by_hand(_) }

  var found = List<Mark>(), end = 0
  for start, cell in cells {
    sign = cell.hand else continue
    if start < end { continue }
    limit = min(start + sign.text.char_count(), cells.size)
    end = start
    while end < limit and cells[end].hand == sign and not is_doubled(cells, start, end) { end += 1 }
    found.push(Mark { start, end, role: :by_hand(sign) })
  }

  found
}

// A guillemet that's typed has no space, so the cell after it may be another.
fn is_doubled(cells: [Cell], start: Int, at: Int) -> Bool {
  at > start and cells[at].char == cells[start].char and cells[at].char is '«' | '»'
}
