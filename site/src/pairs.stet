// Finds the pairs of single marks that stand for one double, as in ''We won'' or 5'10''. A pair is
// known by where it starts, and lists of them are in the text's order.
//
// Single quotes touch too, and finished text has them: a British "'Tis so" is ‘’Tis so’. A second
// cleanup has to find no pair there. So the quotes are read both ways, and the two are weighed.
import unicode
import ./cells { Cell }
import ./context { char_at, side_after, side_before, word_from }
import ./joining { Joined }
import ./leans {
  family_of, is_free_single, is_struck_twice, lean_at, looks_like_apostrophe,
  may_begin_clipped_word,
}
import ./marks { mark_over }
import ./nesting { Nesting, Quotation, read_quotes }
import ./quotes { typed_family }

// `prose` is disguised, so there are none in an address, a tag or code.
pub fn pairs_of(prose: [Cell]) -> List<Int> {
  claim every at in result { is_free_single(prose, at) and is_free_single(prose, at + 1) }
  claim every at in result { not is_in_four(prose, at) }
  claim every at in result { not is_between_letters(prose, at) }

  touching = touching_in(prose)
  if touching.is_empty() { return [] }
  singly = Singly { prose, touching, nesting: read_quotes(prose) }
  doubly = Doubly(prose, touching)
  verdicts = touching.map(at => (at, verdict_on(at, singly, doubly)))

  // Finished text has no pair at all, so one that's sure settles those that aren't.
  if not verdicts.any(((_, verdict)) => verdict == :pair) { return [] }
  verdicts.filter(((_, verdict)) => verdict != :two_marks).map(((at, _)) => at)
}

type Verdict = pair | two_marks | unsure

fn verdict_on(at: Int, singly: Singly, doubly: Doubly) -> Verdict {
  // The page itself may write any two curled marks, as in ‘Catch-22’’s, but never a straight one.
  is_curled = singly.prose[at].char != '\'' and singly.prose[at + 1].char != '\''
  has_two_marks = singly.has_two_marks(at)
  match doubly.fit_of(at) {
    :inches => :pair
    :pairs(ends) => if ends.all(end => looks_finished(singly.prose, end)) {
      :two_marks
    } else {
      :pair
    }
    :double_quote => if is_curled and has_two_marks { :two_marks } else { :pair }
    :nothing if has_two_marks => :two_marks
    :nothing => if is_curled { :unsure } else { :pair }
  }
}

spec fn are_free(cells: [Cell], pairs: [Int]) -> Bool {
  every at in pairs { is_free_single(cells, at) and is_free_single(cells, at + 1) }
}

// The text with a " in place of each pair.
pub fn joined(cells: [Cell], pairs: [Int]) -> Joined {
  claim if are_free(cells, pairs) { result.keeps_hands_of(cells) }
  claim if cells.all(cell => cell.hand is none) { result.cells.all(cell => cell.hand is none) }

  var text = Joined {}, at = 0, passed = 0
  while at < cells.size {
    text.origins.push(at)
    if pairs.get(passed) == at {
      text.cells.push(Cell { char: '"', is_answer: cells[at + 1].is_answer })
      (at, passed) = (at + 2, passed + 1)
    } else {
      text.cells.push(cells[at])
      at += 1
    }
  }

  text.origins.push(at)
  text
}

// Whether the two single marks that start here are part of a row of four or more.
spec fn is_in_four(cells: [Cell], at: Int) -> Bool {
  (is_free_single(cells, at - 2) and is_free_single(cells, at - 1))
    or (is_free_single(cells, at - 1) and is_free_single(cells, at + 2))
    or (is_free_single(cells, at + 2) and is_free_single(cells, at + 3))
}

spec fn is_between_letters(cells: [Cell], at: Int) -> Bool {
  0 < at < cells.size - 2
    and unicode.is_letter(cells[at - 1].char)
    and unicode.is_letter(cells[at + 2].char)
}

// Each two in a row that aren't inside a word, and the outer two of each three.
fn touching_in(prose: [Cell]) -> List<Int> {
  claim every at in result { is_free_single(prose, at) and is_free_single(prose, at + 1) }
  claim every at in result { not is_in_four(prose, at) }
  claim every at in result { not is_between_letters(prose, at) }

  var touching = List<Int>(), start = 0
  while start < prose.size {
    var end = start
    while is_free_single(prose, end) { end += 1 }
    if end - start is 2 | 3 and not is_struck_twice(prose, start) {
      opens = side_before(prose, start) == :gap or side_after(prose, end - 1) == :word
      touching.push(if opens { start } else { end - 2 })
    }

    start = end + 1
  }

  touching
}

// How the quotes are read if none is taken for a pair.
type Singly { prose: [Cell], touching: [Int], nesting: Nesting }

// Such as the two that end 'At the Joneses'' or 'It was 'a fluke.''
fn Singly.has_two_marks(self, at: Int) -> Bool {
  if is_free_single(@prose, at - 1) or is_free_single(@prose, at + 2) { return false }
  halves = [at, at + 1]
  halves.any(half => @has_lone_partner(half))
    and halves.all(
      half => @has_lone_partner(half) or mark_over(@nesting.marks, half)?.role is :apostrophe(_)
    )
}

// Whether this mark's quotation has a single mark that can't be half of a pair.
fn Singly.has_lone_partner(self, at: Int) -> Bool {
  quotation = quotation_of(@nesting, at) else return false
  ends_of(quotation).any(end => {
    typed_family(@prose[end]) == :single and not is_in_pair(@touching, end)
  })
}

// Such as an empty quotation, or each end of ‘’Tis the Joneses’’, but not the start of
// ‘’60 Minutes’’.
fn looks_finished(prose: [Cell], at: Int) -> Bool {
  match (prose[at].char, prose[at + 1].char) {
    ('‘', '’') if side_after(prose, at + 1) != :word => side_before(prose, at) == :gap
    ('‘', '’') =>
      may_begin_clipped_word(prose, at + 1) and word_from(prose, at + 2).to_int() is none
    ('’', '’') => looks_like_apostrophe(prose, at)
    else => false
  }
}

// How the quotes are read if all are taken for pairs. `faults` are the places of the strays, and of
// the quotations that are left open.
type Doubly {
  touching: [Int],
  text: Joined,
  nesting: Nesting,
  faults: List<Int>,
  line_ends: List<Int>,
}

fn Doubly.new(prose: [Cell], touching: [Int]) -> Doubly {
  text = joined(prose, touching)
  nesting = read_quotes(text.cells)
  strays = nesting.marks.filter(mark => mark.role is :stray(_)).map(mark => mark.start)
  left_open = nesting.quotations.filter(one => not one.is_closed).map(one => one.start)
  var line_ends: List<Int> = [-1]
  for at in 0..=text.cells.size {
    if char_at(text.cells, at) == '\n' { line_ends.push(at) }
  }

  Doubly { touching, text, nesting, faults: (strays + left_open).sorted(), line_ends }
}

// A pair may mean inches, or belong to a sound quotation whose ends are both pairs, or aren't.
type Fit = inches | pairs(ends: List<Int>) | double_quote | nothing

fn Doubly.fit_of(self, pair: Int) -> Fit {
  (cells, at) = (@text.cells, @text.origins.partition_point(origin => origin < pair))

  // A fault in its line may mean that the pair has taken what another mark needs.
  line = @line_ends.partition_point(end => end < at)
  is_line_sound = not @has_fault(@line_ends[line - 1], @line_ends[line])
  if mark_over(@nesting.marks, at)?.role == :inches and (is_line_sound or not is_glued(cells, at)) {
    return :inches
  }

  quotation = quotation_of(@nesting, at) else return :nothing
  ends = ends_of(quotation)
  if @has_fault(quotation.start, quotation.end) or ends.any(end => is_glued(cells, end)) {
    return :nothing
  }

  origins = ends.map(end => @text.origins[end])
  if origins.all(end => is_in_pair(@touching, end)) { return :pairs(origins) }
  is_sure = is_line_sound and lean_at(cells, at) != :either
  if is_sure and ends.all(end => is_double(cells[end])) { :double_quote } else { :nothing }
}

fn Doubly.has_fault(self, start: Int, end: Int) -> Bool {
  @faults.get(@faults.partition_point(place => place < start)) is some(next) and next < end
}

fn is_glued(cells: [Cell], at: Int) -> Bool {
  side_before(cells, at) == :word and side_after(cells, at) == :word
}

// Finished text doesn't say what a hand-set quote replaced, and its partner may be in any style.
fn is_double(cell: Cell) -> Bool {
  if cell.hand is none { family_of(cell.char) != :single } else { cell.replaced is not none }
}

fn is_in_pair(pairs: [Int], at: Int) -> Bool {
  pairs.get(pairs.partition_point(start => start + 1 < at)) is some(next) and next <= at
}

fn ends_of(quotation: Quotation) -> List<Int> {
  if quotation.is_closed { [quotation.start, quotation.end - 1] } else { [quotation.start] }
}

// The quotation that this quote opens, continues or closes, unless it's set by hand.
fn quotation_of(nesting: Nesting, at: Int) -> Quotation? {
  mark = try mark_over(nesting.marks, at)
  :opening(depth) | :resuming(depth) | :closing(depth) = mark.role else return none
  begun = nesting.quotations[..nesting.quotations.partition_point(one => one.start <= at)]
  begun.last_where(one => one.depth == depth)
}
