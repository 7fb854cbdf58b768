// Pairs quotation marks, and follows nested quotations from one paragraph to the next.
import ./cells { Cell, is_free }
import ./context { free_end, free_start, is_space }
import ./doubts { are_no_pair, is_doubtful, may_not_close }
import ./leans {
  Family, Grip, Lean, Unpaired, is_before_placed_stop, is_between_words, is_struck_twice,
  lean_by_context, looks_like_apostrophe, looks_like_length, reads_as_clipped, surely_closes,
}
import ./marks { Mark, Role }
import ./quotes {
  Outlook, Paragraph, Quote, as_closer, closes_later, closes_later_inside, closes_two, count_unsure,
  outlook, paragraphs_of,
}
import ./wrapping { closer_of_open, is_wrapped, rival_in_later }

// `start` is its opening mark. `end` is just past its closing mark, or else its last paragraph.
pub data Quotation { start: Int, end: Int, depth: Int, is_closed: Bool }

pub type Nesting {
  pub readonly marks: List<Mark> = [],
  pub readonly quotations: List<Quotation> = [],
  open: List<Quote> = [],
  // Where a quotation has been run on to, if that was a guess.
  guessed_closer: Int? = none,
}

// What follows a quote: the quotes up to the end of its paragraph, those up to the end of the text,
// and the later paragraphs.
type Ahead { quotes: [Quote], all_quotes: [Quote], later: [Paragraph] }

// There's a quotation for each opening mark, and a closing mark for each quotation that's called
// closed. A quote that's set by hand has no mark of either kind.
pub spec fn are_accounted_for(marks: [Mark], quotations: [Quotation], cells: [Cell]) -> Bool {
  marks.count(mark => mark.role is :opening(_))
      == quotations.count(one => is_free(cells, one.start))
    and marks.count(mark => mark.role is :closing(_))
      == quotations.count(one => one.is_closed and is_free(cells, one.end - 1))
}

pub proof fn the_rest_are_open(marks: [Mark], quotations: [Quotation], cells: [Cell]) {
  require are_accounted_for(marks, quotations, cells)
  claim if cells.all(cell => cell.hand is none) {
    quotations.count(quotation => not quotation.is_closed)
      == marks.count(mark => mark.role is :opening(_))
        - marks.count(mark => mark.role is :closing(_))
  }
}

pub proof fn only_hands_count(
  marks: [Mark],
  quotations: [Quotation],
  these: [Cell],
  those: [Cell],
) {
  require these.size == those.size and every at, cell in these { cell.hand == those[at].hand }
  claim are_accounted_for(marks, quotations, these) == are_accounted_for(marks, quotations, those)
}

// The marks are accounted for, while some quotations are still open.
spec fn Nesting.adds_up(self, cells: [Cell]) -> Bool {
  @marks.count(mark => mark.role is :opening(_))
      == @quotations.count(one => is_free(cells, one.start))
        + @open.count(quote => is_free(cells, quote.at))
    and @marks.count(mark => mark.role is :closing(_))
      == @quotations.count(one => one.is_closed and is_free(cells, one.end - 1))
}

pub fn read_quotes(cells: [Cell]) -> Nesting {
  claim are_accounted_for(result.marks, result.quotations, cells)

  paragraphs = paragraphs_of(cells)
  all_quotes = paragraphs.flat_map(paragraph => paragraph.quotes)
  var nesting = Nesting {}, passed = 0
  for index, paragraph in paragraphs {
    invariant nesting.adds_up(cells) and (index < paragraphs.size or nesting.open.is_empty())

    later = paragraphs[index + 1..]
    nesting.read_paragraph(cells, paragraph.quotes, all_quotes[passed..], later)
    passed += paragraph.quotes.size
    ahead = Ahead { quotes: [], all_quotes: all_quotes[passed..], later }
    nesting.end_paragraph(cells, paragraph.end, ahead)
  }

  nesting.quotations.sort_by(quotation => quotation.start)
  nesting
}

fn can_resume(quote: Quote) -> Bool {
  quote.is_leading and quote.lean is :opens | :either | :may_open(_)
}

fn first_quotes(paragraphs: [Paragraph]) -> [Quote] {
  if paragraphs.is_empty() { [] } else { paragraphs[0].quotes }
}

// How many of the open quotations a paragraph takes up by repeating their opening marks.
fn Nesting.resumed_by(self, quotes: [Quote]) -> Int {
  for depth, opening in @open {
    quote = quotes.get(depth) else return depth
    if quote.family != opening.family or not can_resume(quote) { return depth }
  }

  @open.size
}

fn Nesting.read_paragraph(
  edit self,
  cells: [Cell],
  quotes: [Quote],
  all_quotes: [Quote],
  later: [Paragraph],
) {
  claim if (old self).adds_up(cells) { @adds_up(cells) }

  resumed = @resumed_by(quotes)
  for index, quote in quotes {
    if index < resumed {
      @mark(cells, quote, :resuming(index))
    } else {
      ahead = Ahead { quotes: quotes[index + 1..], all_quotes: all_quotes[index + 1..], later }
      meant = Quote { ..quote, lean: @lean_meant(cells, quote) }
      family = @family_meant(cells, meant, ahead)
      is_doubted = cells[quote.at].is_doubted
        or (family != quote.family and looks_like_apostrophe(cells, quote.at))
      is_guess = is_doubted and @may_end_elsewhere(meant, ahead)
      @read_quote(cells, Quote { ..meant, family, is_guess }, ahead)
    }
  }
}

// A quotation that nothing resumes or closes ends here, so that one forgotten mark doesn't turn
// the rest of the text inside out.
fn Nesting.end_paragraph(edit self, cells: [Cell], end: Int, ahead: Ahead) {
  claim if (old self).adds_up(cells) { @adds_up(cells) }
  claim if ahead.later.is_empty() { @open.is_empty() }

  resumed = @resumed_by(first_quotes(ahead.later))
  while @open.size > resumed and not @innermost_closes_in(ahead.later) {
    opening = @open[@open.size - 1]
    if not ahead.later.is_empty()
        and closer_of_open(cells, opening, end, ahead.all_quotes) is some((closer, is_guess)) {
      if is_guess { @guessed_closer = closer }
      return
    }

    @end_innermost(end)
  }
}

fn Nesting.innermost_closes_in(self, later: [Paragraph]) -> Bool {
  family = @open[@open.size - 1].family
  closes_later(later, family)
    or (@open.get(@open.size - 2) is some(outer)
      and closes_later_inside(later, family, outer.family))
}

// A mark that has been typed in front of a placed stop may have nothing to close.
fn Nesting.lean_meant(self, cells: [Cell], quote: Quote) -> Lean {
  is_spare = is_before_placed_stop(cells, quote.at)
    and not cells[quote.at].is_answer
    and not @open.any(opening => opening.family == quote.family)
  if is_spare { lean_by_context(cells, quote.at) } else { quote.lean }
}

// A key that could mean two things is a guess for as long as its quotation could end elsewhere.
fn Nesting.may_end_elsewhere(self, quote: Quote, ahead: Ahead) -> Bool {
  if quote.lean is not :may_close(_, _) { return false }
  innermost = @open.last() else return false

  // The next paragraph may still have the marks that it was typed with, so any kind will do.
  may_run_on = first_quotes(ahead.later).first() is some(next)
    and can_resume(next)
    and not ahead.quotes.any(later => later.lean == :opens)
  may_run_on or outlook(ahead.quotes, innermost.family).closer != :missing
}

// The wrong kind of closing mark still closes a quotation that has no other.
fn Nesting.family_meant(self, cells: [Cell], quote: Quote, ahead: Ahead) -> Family {
  innermost = @open.last() else return quote.family
  is_surely_quote = quote.lean == :closes and quote.family != :single
  is_spare = is_surely_quote and not @open.any(opening => opening.family == quote.family)
  is_answer = cells[quote.at].is_answer and as_closer(quote.lean) == :likely
  if not is_spare and not is_answer { return quote.family }
  is_needed = outlook(ahead.quotes, innermost.family).closer != :likely
  if is_needed { innermost.family } else { quote.family }
}

// A mark's lean says what it usually is, and each guard is the one exception to the arm below it.
// A mark is awaited if it's of the kind that opened the innermost quotation.
fn Nesting.read_quote(edit self, cells: [Cell], quote: Quote, ahead: Ahead) {
  claim if (old self).adds_up(cells) { @adds_up(cells) }

  is_awaited = @open.last()?.family == quote.family
  is_curled_open = cells[quote.at].char is '“' | '‘'
  match quote.lean {
    :opens => @begin(cells, quote, ahead)
    :closes if not is_awaited and is_curled_open and finds_closer(cells, quote, ahead) =>
      @begin(cells, quote, ahead)
    :closes => @close(cells, quote)
    :either if is_awaited => @close(cells, quote)
    :either => @begin(cells, quote, ahead)
    :may_open(_) if not is_awaited and finds_closer(cells, quote, ahead) =>
      @begin(cells, quote, ahead)
    :may_open(otherwise) => if otherwise is some(role) {
      @mark(cells, quote, role, is_guess: not is_awaited and could_open(cells, quote, ahead))
    }
    :may_close(otherwise, _) if not is_awaited => @mark(cells, quote, otherwise)
    :may_close(otherwise, grip) => {
      Ruling { closes, is_guess } = @ruling_on(cells, quote, ahead, otherwise, grip)
      if closes {
        @close(cells, quote, is_guess: is_guess)
      } else {
        @mark(cells, quote, otherwise, is_guess: is_guess)
      }
    }
    :settled(role) => @mark(cells, quote, role, is_guess: is_struck_twice(cells, quote.at - 1))
  }
}

// A mark that may close the innermost quotation does so, or is passed over as an apostrophe or a
// prime.
type Ruling { closes: Bool, is_guess: Bool }

// The later paragraphs are asked first. A quotation that runs on into one can't end here, whatever
// this paragraph suggests, and three hints of that leave nothing to list.
fn Nesting.ruling_on(
  self,
  cells: [Cell],
  quote: Quote,
  ahead: Ahead,
  otherwise: Unpaired,
  grip: Grip,
) -> Ruling {
  hints = @hints_of_running_on(cells, quote, ahead)
  if hints >= 2 { return Ruling { closes: false, is_guess: hints == 2 } }
  match grip {
    :firm => @ruling_on_firm(cells, quote, ahead)
    :yielding => @ruling_on_yielding(cells, quote, ahead, otherwise)
  }
}

// A doubled mark comes first, since it's sure, and `would_leave_stray` would make a guess of it.
// The next three all lead to the same guess, so their order doesn't matter.
fn Nesting.ruling_on_firm(self, cells: [Cell], quote: Quote, ahead: Ahead) -> Ruling {
  if @is_doubled(quote, ahead) { return Ruling { closes: false, is_guess: false } }
  has_better_end = @holds_another(cells, quote, ahead)
    or @would_leave_stray(cells, quote, ahead)
    or is_outranked(cells, quote, ahead)
  if has_better_end { return Ruling { closes: false, is_guess: true } }
  @ruling_on_last(cells, quote, ahead)
}

// This decides the middle mark of 'the boys' club' or of "a 12" pizza". A figure that outranks the
// later mark comes first, since it would otherwise yield to that. Yielding comes before being
// outranked, since it needn't be a guess.
fn Nesting.ruling_on_yielding(
  self,
  cells: [Cell],
  quote: Quote,
  ahead: Ahead,
  otherwise: Unpaired,
) -> Ruling {
  rest = outlook(ahead.quotes, quote.family)
  is_resumed = @resumed_by(first_quotes(ahead.later)) == @open.size
  may_end_later = rest.closer == :possible or is_resumed
  will_end_later = rest.closer == :likely or (is_resumed and @open.size > 1)
  if rest.last_closer is some(rival) and outranks(cells, quote, rival) and not rest.passes_another {
    Ruling { closes: true, is_guess: true }
  } else if will_end_later or (may_end_later and rest.passes_another) {
    is_length = otherwise is not :apostrophe(_) and looks_like_length(cells, quote.at)
    is_guess = not is_length and rest.last_closer is some(rival) and may_not_close(cells, rival)
    Ruling { closes: false, is_guess }
  } else if is_outranked(cells, quote, ahead) {
    Ruling { closes: false, is_guess: true }
  } else {
    @ruling_on_last(cells, quote, ahead, is_guess: may_end_later or rest.meets_title)
  }
}

// Nothing else in the paragraph closes the quotation, but an e-mail may have cut that short.
fn Nesting.ruling_on_last(
  self,
  cells: [Cell],
  quote: Quote,
  ahead: Ahead,
  is_guess: Bool = false,
) -> Ruling {
  opening = @open[@open.size - 1]
  match rival_in_later(cells, opening, quote, ahead.all_quotes, ahead.quotes.size) {
    :likely => Ruling { closes: false, is_guess: true }
    :possible => Ruling { closes: true, is_guess: true }
    :missing => Ruling { closes: true, is_guess }
  }
}

// A mark that's already curled as an opening one needs less convincing than a straight one.
fn finds_closer(cells: [Cell], quote: Quote, ahead: Ahead) -> Bool {
  rest = outlook(ahead.quotes, quote.family)
  if rest.last_closer is some(last) and are_no_pair(cells, quote, last) { return false }
  rest.closer == :likely or (rest.closer == :possible and cells[quote.at].char == '‘')
}

// Such as the first mark of '12 Days', which is taken for an apostrophe.
fn could_open(cells: [Cell], quote: Quote, ahead: Ahead) -> Bool {
  not reads_as_clipped(cells, quote.at)
    and outlook(ahead.quotes, quote.family).last_closer is not none
}

// Of the two marks that end 'at the Joneses'', only the second has a quotation to close.
fn Nesting.is_doubled(self, quote: Quote, ahead: Ahead) -> Bool {
  next = ahead.quotes.first() else return false
  next.at == quote.at + 1
    and (next.family, next.lean) == (quote.family, :closes)
    and @open.get(@open.size - 2)?.family != quote.family
}

// Whether a mark is still to come that would be a stray if this possessive closed the quotation, as
// in 'We saw the Joneses', and left,' she said.
fn Nesting.would_leave_stray(self, cells: [Cell], quote: Quote, ahead: Ahead) -> Bool {
  next = ahead.quotes.get(count_unsure(ahead.quotes)) else return false
  (next.family, next.lean) == (quote.family, :closes)
    and looks_like_apostrophe(cells, quote.at)
    and @open.get(@open.size - 2)?.family != quote.family
}

// Whether a curled quotation goes on past this mark and round an inner one, as it does in
// ‘At the Joneses’, we read “Emma” aloud’.
fn Nesting.holds_another(self, cells: [Cell], quote: Quote, ahead: Ahead) -> Bool {
  if cells[quote.at].char != '’' { return false }
  rest = outlook(ahead.quotes[count_unsure(ahead.quotes)..], quote.family)
  may_end_later = rest.closer == :possible or @resumed_by(first_quotes(ahead.later)) == @open.size
  rest.passes_another
    and (rest.closer == :likely or (may_end_later and looks_like_apostrophe(cells, quote.at)))
}

// How many hints say that a quotation goes on past this mark, and closes in a later paragraph. If
// it ended here, that later mark would be an apostrophe, or someone else's slip.
fn Nesting.hints_of_running_on(self, cells: [Cell], quote: Quote, ahead: Ahead) -> Int {
  if not looks_like_apostrophe(cells, quote.at) { return 0 }
  if @open.get(@open.size - 2) is some(outer) {
    closer = closer_in_later(outlook(ahead.all_quotes, quote.family), quote, ahead) else return 0
    if not closes_later(ahead.later, outer.family) { return 0 }
    hints = [not looks_like_apostrophe(cells, closer), is_wrapped(cells, quote.at, closer)]
    return hints.count(holds => holds)
  }

  rest = outlook(ahead.all_quotes[count_unsure(ahead.all_quotes)..], quote.family)
  if not rest.passes_another { return 0 }
  closer = closer_in_later(rest, quote, ahead) else return 0
  if cells[closer].char != cells[quote.at].char or is_between_words(cells, closer) { return 0 }
  passed = ahead.all_quotes.partition_point(later => later.at < closer)
  are_curled = ahead.all_quotes[..=passed].all(later => cells[later.at].char is not '"' | '\'')

  // The first likely mark may be one more possessive, with the real one just behind it.
  last_marks = ahead.all_quotes[passed..]
  is_sure = last_marks[..min(count_unsure(last_marks) + 1, last_marks.size)].any(
    later => later.family == quote.family and surely_closes(cells, later.at)
  )
  hints = [are_curled, is_sure, is_wrapped(cells, quote.at, closer)]
  hints.count(holds => holds)
}

// Where the likely closing mark is, if it's in a later paragraph.
fn closer_in_later(rest: Outlook, quote: Quote, ahead: Ahead) -> Int? {
  closer = try rest.last_closer
  is_later = closer.at > (ahead.quotes.last()?.at else quote.at)
  if rest.closer == :likely and is_later and closes_later(ahead.later, quote.family) {
    closer.at
  } else {
    none
  }
}

// Where a quotation could end after a figure or after a word, it ends after the figure. One hint of
// feet isn't enough to change that, since finished text such as ‘Keb’ Mo’ 2027’ can have one too.
fn outranks(cells: [Cell], quote: Quote, rival: Quote) -> Bool {
  if quote.lean is not :may_close(:feet, _) or rival.lean is not :may_close(:apostrophe(_), _) {
    return false
  }

  hints_of_feet = [
    cells[quote.at].char == '\'',
    looks_like_length(cells, quote.at),
    not looks_like_apostrophe(cells, rival.at),
  ]
  hints_of_feet.count(holds => holds) < 2
}

fn is_outranked(cells: [Cell], quote: Quote, ahead: Ahead) -> Bool {
  quote.family == :single
    and ahead.quotes[..count_unsure(ahead.quotes)].any(later => outranks(cells, later, quote))
}

fn Nesting.begin(edit self, cells: [Cell], quote: Quote, ahead: Ahead) {
  claim if (old self).adds_up(cells) { @adds_up(cells) }

  // The same mark twice means that the first was never closed, unless both are closed later. For
  // a finished ‘, apostrophes make that count too unsure.
  if @open.last()?.family == quote.family {
    is_nested = cells[quote.at].char != '‘' and closes_two(ahead.quotes, quote.family)
    if not is_nested { @end_innermost(quote.at) }
  }

  @mark(cells, quote, :opening(@open.size))
  @open.push(quote)
}

fn Nesting.close(edit self, cells: [Cell], quote: Quote, is_guess: Bool = false) {
  claim if (old self).adds_up(cells) { @adds_up(cells) }

  depth = @open.find_last_where(opening => opening.family == quote.family) else {
    @mark(cells, quote, stray(quote.family))
    return
  }

  is_unsure = quote.at == @guessed_closer
    or (is_doubtful(cells, @open[depth], quote, depth == 0) and not @has_guess_in(@open[depth]))
  while @open.size > depth + 1 { @end_innermost(quote.at) }
  @end_innermost(quote.at + 1, is_closed: true)
  @mark(cells, quote, :closing(depth), is_guess: is_guess or is_unsure)
}

fn Nesting.has_guess_in(self, opening: Quote) -> Bool {
  @marks.last_where(mark => mark.is_guess) is some(latest) and latest.start > opening.at
}

// A mark that closes nothing has no depth to go by, so it keeps its family.
table stray(family: Family) -> Role {
  :single => :stray(:close_single)
  :double => :stray(:close_double)
  :angle  => :stray(:close_angle)
}

fn Nesting.end_innermost(edit self, end: Int, is_closed: Bool = false) {
  opening = @open.pop() else panic("a quotation is open")
  @quotations.push(Quotation { start: opening.at, end, depth: @open.size, is_closed })
}

// A quotation mark takes in the spaces on its inner side, since each style has its own.
fn Nesting.mark(edit self, cells: [Cell], quote: Quote, role: Role, is_guess: Bool = false) {
  if cells[quote.at].hand is not none { return }
  var mark = Mark { start: quote.at, end: quote.at + 1, role, is_guess: is_guess or quote.is_guess }
  if role is :opening(_) | :resuming(_) { mark.end = free_end(cells, mark.end, is_space) }
  if role is :closing(_) | :stray(:close_angle) {
    mark.start = free_start(cells, quote.at, is_space)
  }

  @marks.push(mark)
}
