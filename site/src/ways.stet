// One way to take the quotes of a passage, and how well it fits what the editor saw before her
// edit.
import ./cells { Cell, Sight }
import ./cleanup { is_tangled }
import ./context { is_space, run_end }
import ./leans { is_free_single, looks_like_closer }
import ./marks { Mark, Role }
import ./nesting { Quotation }
import ./reading { reading_of }
import ./sights { may_be_quote }
import ./styles { Style }

// `marks` are just those that may be quotes.
pub data Way { cells: List<Cell>, marks: List<Mark>, quotations: List<Quotation> }

pub fn Way.new(take cells: List<Cell>) -> Way {
  reading = reading_of(cells)
  marks = reading.marks.filter(mark => may_be_quote(mark.role))
  Way { cells, marks, quotations: reading.quotations }
}

pub fn Way.is_read_like(self, other: Way) -> Bool {
  @quotations == other.quotations and @without_guesses() == other.without_guesses()
}

fn Way.without_guesses(self) -> List<Mark> { @marks.map(mark => Mark { ..mark, is_guess: false }) }

pub fn Way.roles(self, before: Int = Int.max_value()) -> List<Role> {
  @marks.filter(mark => mark.start < before).map(mark => mark.role)
}

// It's none for a mark that she has typed since.
fn Way.sight_of(self, mark: Mark) -> Sight? { @cells[run_end(@cells, mark.start, is_space)].sight }

// How much is wrong with it, after an edit that began at this place.
pub fn Way.cost(self, edited_at: Int, style: Style) -> Int {
  odd_apostrophes = @marks.count(mark => {
    mark.role == :apostrophe(:trailing)
      and looks_like_closer(@cells, mark.start)
      and @sight_of(mark)?.role != mark.role
  })

  // These two are worse than a fault that's listed. An apostrophe should stay one, unless she has
  // cut the quotation back to it. And an unset passage would go back to the quotes that it came in.
  unasked = @promoted().count(mark => mark.end != edited_at)
  unset = if is_tangled(@cells, style) { 1 } else { 0 }
  @fault_count() + @lost_count() + odd_apostrophes + 2 * (unasked + unset)
}

pub fn Way.fault_count(self) -> Int {
  @quotations.count(one => not one.is_closed) + @marks.count(mark => mark.role is :stray(_))
}

// How many of the paired quotes that she saw are no longer quotes. Any other may have been a slip,
// as in "don 't", which she's now mending.
fn Way.lost_count(self) -> Int {
  seen = @cells.filter_map(cell => cell.sight)
  seen.count(sight => sight.is_paired and sight.sign != :no_space)
    - @marks.count(mark => mark.role.is_quote() and @sight_of(mark)?.is_paired == true)
}

// The apostrophes and primes that have become quotes, though she has typed none for them to match.
pub fn Way.promoted(self) -> List<Mark> {
  quotes = @marks.filter(mark => mark.role.is_quote())
  if quotes.any(mark => @sight_of(mark) is none) { return [] }
  quotes.filter(mark => @sight_of(mark)?.role.is_quote() == false)
}

// The single marks that she has typed, and that close a quotation that she saw opened.
pub fn Way.typed_closers(self) -> List<Int> {
  @quotations
    .filter(one => one.is_closed and @cells[one.start].sight is not none)
    .map(one => one.end - 1)
    .filter(at => @cells[at].sight is none and is_free_single(@cells, at))
}

pub fn Way.changed_count(self) -> Int {
  @marks.count(mark => @sight_of(mark) is some(sight) and sight.role != mark.role)
}

pub fn Way.new_guess_count(self) -> Int {
  @marks.count(mark => mark.is_guess and @sight_of(mark)?.is_guess != true)
}
