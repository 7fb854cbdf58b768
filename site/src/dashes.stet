// Decides whether each run of hyphens or dashes is a hyphen, a range, a minus or a dash.
import ./amounts { are_measures, are_rising_amounts }
import ./cells { Cell }
import ./context { char_at, free_end, free_start, is_dash, is_space, side_after, side_before }
import ./dates { are_days }
import ./line_ends { breaks_sentence, ends_word }
import ./marks { Mark, Role }
import ./numbers { ends_negative_number, ends_number, is_minus, starts_number }
import ./ranges { are_sure_ends, is_closed_up_range, is_spaced_range, is_subtraction }
import ./sums { are_falling_sums, are_sums_of_one_currency }
import ./times { are_hour_and_noon, are_hour_and_time, are_twelve_hour_times, ends_in_minutes }

// The dashes are from `start` up to `end`, and with the spaces round them, from `left` to `right`.
type Run { left: Int, start: Int, end: Int, right: Int, stands_for_hyphen: Bool }

// `cells` are the disguised prose of `copy_cells`.
pub fn read_dashes(cells: [Cell], copy_cells: [Cell]) -> List<Mark> {
  claim every mark in result { mark.role.is_plain() }

  var marks = List<Mark>(), end = 0
  for start, cell in cells {
    if start < end or cell.hand is not none { continue }
    if cell.char == '−' { marks.push(Mark { start, end: start + 1, role: :minus }) }
    if not is_dash(cell.char) { continue }

    end = free_end(cells, start, is_dash)
    if end == start + 2 and is_dash_and_minus(cells, start) { end -= 1 }
    run = Run {
      left: free_start(cells, start, is_space),
      start,
      end,
      right: free_end(cells, end, is_space),
      stands_for_hyphen: stands_for_hyphen(cells, start),
    }

    if breaks_sentence(cells, copy_cells, run.right) and read_last(cells, run) is some(mark) {
      marks.push(mark)
    } else if read_run(cells, run) is some(mark) {
      marks.push(mark)
    }
  }

  marks
}

// Such as the two of "cold—-5".
fn is_dash_and_minus(cells: [Cell], at: Int) -> Bool {
  cells[at].char != '-' and cells[at + 1].char == '-' and starts_number(cells, at + 2)
}

fn Run.bare(self, role: Role) -> Mark { Mark { start: @start, end: @end, role } }

fn Run.with_spaces(self, role: Role) -> Mark { Mark { start: @left, end: @right, role } }

// For the last thing in a line, if its sentence goes on in the next.
fn read_last(cells: [Cell], run: Run) -> Mark? {
  dashes = context.text_between(cells, run.start, run.end)
  is_pause = dashes is "--" | "—" or (dashes is "-" | "–" and run.left < run.start)
  if not is_pause or not ends_word(cells, run.left) { return none }
  Mark { ..run.with_spaces(:line_end_pause), is_guess: dashes == "-" }
}

fn read_run(cells: [Cell], run: Run) -> Mark? {
  if is_drawing(cells, run) { return none }
  if run.end - run.start > 1 or cells[run.start].char == '—' { return read_long(cells, run) }
  is_spaced = run.right > run.end and side_before(cells, run.start) == :gap
  mark = try read_short(cells, run, is_spaced)
  follows_number = run.left < run.start and ends_number(cells, run.left)
  if mark.role == :minus and not is_spaced and follows_number {
    range_or_minus(cells, run)
  } else {
    mark
  }
}

// For the hyphen of "5 -12", which may be a range that has lost one of its spaces.
fn range_or_minus(cells: [Cell], run: Run) -> Mark {
  // Such ends would have made a range, so this is a subtraction, as in "17h -9h = 8h".
  if read_by_ends(cells, run) is not none { return run.bare(:minus) }

  spaced = Run {
    ..run,
    stands_for_hyphen: run.stands_for_hyphen or cells[run.start - 1].char == ' ',
  }

  means_to = read_short(cells, spaced, true)?.role == :range
    and not are_falling_sums(cells, run.left, run.right)
  mark = if means_to { run.with_spaces(:range) } else { run.bare(:minus) }
  Mark { ..mark, is_guess: true }
}

// For one hyphen or en dash.
fn read_short(cells: [Cell], run: Run, is_spaced: Bool) -> Mark? {
  if run.stands_for_hyphen and are_twelve_hour_times(cells, run.left, run.right) {
    return run.with_spaces(:range)
  }

  mark = if is_spaced {
    try read_spaced(cells, run)
  } else {
    run.bare(read_tight(cells, run.start))
  }

  is_settled =
    mark.role == :range or (mark.role == :minus and is_subtraction(cells, run.left, run.right))
  if is_settled { mark } else { read_by_ends(cells, run) else mark }
}

// Some ends make a range however the hyphen between them is spaced.
fn read_by_ends(cells: [Cell], run: Run) -> Mark? {
  if not run.stands_for_hyphen { return none }
  range = run.with_spaces(:range)
  if are_sure_ends(cells, run.left, run.right) { return range }
  if not are_rising_amounts(cells, run.left, run.right) { return none }
  Mark { ..range, is_guess: run.right - run.left > 1 }
}

// Rules, arrows and the borders of tables are drawn with hyphens too.
fn is_drawing(cells: [Cell], run: Run) -> Bool {
  fills_line =
    char_at(cells, run.left - 1) is '\n' | '|' and char_at(cells, run.right) is '\n' | '|'
  is_arrow = char_at(cells, run.start - 1) == '<' or char_at(cells, run.end) == '>'
  run.end - run.start > 3 or fills_line or is_arrow
}

fn read_long(cells: [Cell], run: Run) -> Mark? {
  if run.end - run.start == 2 and starts_number(cells, run.end) {
    // The second hyphen of -5--10 may be a minus, which mustn't be lost.
    if ends_negative_number(cells, run.start) { return none }
    if char_at(cells, run.start - 1).is_digit() and char_at(cells, run.end).is_digit() {
      return run.bare(:range)
    }
  }

  if side_before(cells, run.left) == :gap { return run.bare(:lead_in) }
  between_clauses(cells, run)
}

fn read_spaced(cells: [Cell], run: Run) -> Mark? {
  // With nothing before it, it's the bullet of a list.
  if side_before(cells, run.left) == :gap { return none }
  if not run.stands_for_hyphen { return between_clauses(cells, run) }
  if is_subtraction(cells, run.left, run.right) { return run.bare(:minus) }

  range = run.with_spaces(:range)
  if is_spaced_range(cells, run.left, run.right)
      or are_sums_of_one_currency(cells, run.left, run.right) {
    return range
  }

  if are_days(cells, run.left, run.right) { return Mark { ..range, is_guess: true } }
  if are_hour_and_time(cells, run.left, run.right) {
    return Mark { ..range, is_guess: not ends_in_minutes(cells, run.left) }
  }

  figure = if char_at(cells, run.right) is '-' | '−' { run.right + 1 } else { run.right }
  is_guess = char_at(cells, run.left - 1).is_digit() and starts_number(cells, figure)
  Mark { ..between_clauses(cells, run), is_guess }
}

// Word processors make a spaced one an en dash. The page's own British pause has an unbreakable
// space.
fn stands_for_hyphen(cells: [Cell], at: Int) -> Bool {
  cells[at].char == '-' or context.text_between(cells, at - 1, at + 2) == " – "
}

fn between_clauses(cells: [Cell], run: Run) -> Mark {
  // Closing up the spaces would run this dash into the one beside it, unless that's a minus.
  is_before_dash = is_dash(char_at(cells, run.right)) and not will_be_minus(cells, run.right)
  if is_dash(char_at(cells, run.left - 1)) or is_before_dash { return run.bare(:lead_in) }

  is_last =
    char_at(cells, run.right) == '»' or (run.right == run.end and ends_speech(cells, run.end - 1))
  run.with_spaces(if is_last { :broken_off } else { :pause })
}

fn will_be_minus(cells: [Cell], at: Int) -> Bool {
  cells[at].char != '—' and cells[at].hand is none and starts_number(cells, at + 1)
}

// Another dash may follow the closing quote, as in "But I--"--she stopped.
fn ends_speech(cells: [Cell], at: Int) -> Bool {
  side = side_after(cells, at)
  side is :gap | :punctuation or (side == :dash and may_close(char_at(cells, at + 1)))
}

fn may_close(char: Char) -> Bool { char is '"' | '”' | '\'' | '’' }

fn read_tight(cells: [Cell], at: Int) -> Role {
  if is_minus(cells, at) { return :minus }
  if cells[at].char == '–' {
    // A range may be left open, as "1990–" is, or go on with a point, as ".2 l–.5 l" does.
    is_in_range = char_at(cells, at - 1).is_digit() or are_rising_amounts(cells, at, at + 1)
    return if ends_speech(cells, at) and not is_in_range { :broken_off } else { :range }
  }

  if is_closed_up_range(cells, at)
      or are_hour_and_noon(cells, at, at + 1)
      or are_measures(cells, at) {
    return :range
  }

  is_last = may_close(char_at(cells, at + 1))
    or char_at(cells, free_end(cells, at + 1, is_space)) == '»'
    or was_brought_inside(cells, at + 1)
  is_cut_short = is_last and ends_speech(cells, at) and not is_quoted_prefix(cells, at)
  if is_cut_short { :broken_off } else { :hyphen }
}

// Whether this is a stop that was typed after the closing quote, and has been placed before it.
fn was_brought_inside(cells: [Cell], at: Int) -> Bool {
  cells.get(at) is some(cell) and cell.hand == :stop_inside and (cell.replaced else "") != ""
}

// One word alone in quotes, as in "un-", is a prefix and not an interruption.
fn is_quoted_prefix(cells: [Cell], at: Int) -> Bool {
  start = context.run_start(cells, at, context.is_letter)
  if char_at(cells, context.run_start(cells, start, is_space) - 1) == '«' { return true }
  if follows_prefix(cells, start) { return true }
  before = char_at(cells, start - 1)
  not (is_space(before) or before == '—' or context.text_between(cells, start - 2, start) == "--")
}

// Such as the second word of "pre- and post-" or of "pre-, post-", but not that of "I- I-".
fn follows_prefix(cells: [Cell], start: Int) -> Bool {
  link = context.word_until(cells, start - 1)
  next = if link is "and" | "or" | "to" { start - link.size - 1 } else { start }
  hyphen = context.run_start(cells, next, char => char is ' ' | ',') - 1
  is_suspended = char_at(cells, hyphen) == '-' and context.is_letter(char_at(cells, hyphen - 1))
  is_suspended and char_at(cells, hyphen + 1) is ' ' | ',' and start - hyphen > 2
}
