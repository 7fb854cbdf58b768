// Finds the pairs of single marks that stand for one double, as in ''We won'' or 5'10''. A pair is
// known by where it starts, and lists of them are in the text's order.
import ./cells { Cell }
import ./context { side_after, side_before }
import ./leans { family_of }
import ./marks { Role }
import ./nesting { Nesting, Quotation, read_quotes }

// `prose` is disguised, so there are none in an address, a tag or code.
pub fn pairs_of(prose: [Cell]) -> List<Int> {
  touching = touching_in(prose).filter(at => not is_curled(prose, at))
  if touching.is_empty() { return [] }
  singly = Singly { prose, touching, nesting: read_quotes(prose) }
  touching.filter(at => not singly.has_two_marks(at))
}

// A text with a " in place of each pair. `origins` has the place that each cell came from, and then
// the end.
pub data Joined { cells: List<Cell> = [], origins: List<Int> = [] }

pub fn joined(cells: [Cell], pairs: [Int]) -> Joined {
  var text = Joined {}, at = 0, passed = 0
  while at < cells.size {
    text.origins.push(at)
    if pairs.get(passed) == at {
      text.cells.push(Cell { char: '"' })
      (at, passed) = (at + 2, passed + 1)
    } else {
      text.cells.push(cells[at])
      at += 1
    }
  }

  text.origins.push(at)
  text
}

fn is_free_single(cells: [Cell], at: Int) -> Bool {
  0 <= at < cells.size and family_of(cells[at].char) == :single and cells[at].hand is none
}

// Each two in a row, and the outer two of each three.
fn touching_in(prose: [Cell]) -> List<Int> {
  var touching = List<Int>(), start = 0
  while start < prose.size {
    var end = start
    while is_free_single(prose, end) { end += 1 }
    if end - start is 2 | 3 {
      opens = side_before(prose, start) == :gap or side_after(prose, end - 1) == :word
      touching.push(if opens { start } else { end - 2 })
    }

    start = end + 1
  }

  touching
}

fn is_curled(prose: [Cell], at: Int) -> Bool {
  prose[at].char != '\'' and prose[at + 1].char != '\''
}

// How the quotes are read if none is taken for a pair.
type Singly { prose: [Cell], touching: [Int], nesting: Nesting }

// Such as the two that end 'At the Joneses'' or 'It was 'a fluke.''
fn Singly.has_two_marks(self, at: Int) -> Bool {
  if is_free_single(@prose, at - 1) or is_free_single(@prose, at + 2) { return false }
  halves = [at, at + 1]
  halves.any(half => @has_lone_partner(half))
    and halves.all(half => @has_lone_partner(half) or role_at(@nesting, half) is :apostrophe(_))
}

// Whether this mark's quotation has a single mark that can't be half of a pair.
fn Singly.has_lone_partner(self, at: Int) -> Bool {
  quotation = quotation_of(@nesting, at) else return false
  ends_of(quotation).any(end => {
    family_of(@prose[end].char) == :single and not is_in_any(@touching, end)
  })
}

fn is_in_any(pairs: [Int], at: Int) -> Bool {
  pairs.get(pairs.partition_point(start => start + 1 < at)) is some(next) and next <= at
}

fn ends_of(quotation: Quotation) -> List<Int> {
  if quotation.is_closed { [quotation.start, quotation.end - 1] } else { [quotation.start] }
}

// For a quote that isn't set by hand.
fn role_at(nesting: Nesting, at: Int) -> Role? {
  mark = try nesting.marks.get(nesting.marks.partition_point(earlier => earlier.end <= at))
  if mark.start <= at { mark.role } else { none }
}

// The quotation that this quote opens, continues or closes.
fn quotation_of(nesting: Nesting, at: Int) -> Quotation? {
  :opening(depth) | :resuming(depth) | :closing(depth) = try role_at(nesting, at) else return none
  begun = nesting.quotations[..nesting.quotations.partition_point(one => one.start <= at)]
  begun.last_where(one => one.depth == depth)
}
