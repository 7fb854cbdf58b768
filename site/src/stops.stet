// Finds the stops in a cleanup's finished text, and says where its style would have each of them.
import ./cells { Cell }
import ./cleanup { Cleanup }
import ./context { char_at, is_alphanumeric, is_space, is_tag, run_start }
import ./leans { family_of }
import ./marks { Placement }
import ./passages { is_in_passage }
import ./periods { ends_abbreviation, is_in_ellipsis, meets_dots }
import ./rows { Closing, Row, closings_of, is_comma_or_period, rows_of }
import ./run_ins { begins_with_capital, run_ins_of }
import ./styles { Style }
import ./verbatim { disguised }

// It's `at` one place, and should go `to` another, or else to the same.
pub data Stop { at: Int, to: Int, placement: Placement, is_guess: Bool = false }

// They're in the text's order. One that's set by hand isn't among them. `cleanup` is that of
// `source`.
pub fn stops_of(source: [Cell], cleanup: Cleanup, style: Style) -> List<Stop> {
  cells = cleanup.setting.cells
  (prose, rows) = (disguised(cells), rows_of(cells, finished_closings(cleanup)))
  run_ins = if style == :american { Set<Int>() } else { run_ins_of(prose, cells, rows) }
  var stops = List<Stop>()
  for row in rows {
    found = row.touched(prose).filter(at => is_stop(prose, cells, row, at))
    for at in found.filter(place => cells[place].hand is none) {
      reason: Placement? = if is_in_passage(cleanup.unset, cleanup.setting.origins[at]) {
        :unset
      } else if found.size > 1 or is_comma_or_period(char_at(prose, at + 1)) {
        :crowded
      } else {
        reason_in_words(prose, row, at)
      }

      stop =
        reason.map(placement => staying(at, placement)) else placed(prose, row, at, style, run_ins)
      is_risky = stop.to < at and may_be_apostrophe(source, cleanup, stop.to)
      stops.push(if is_risky { staying(at, :misread) } else { stop })
    }
  }

  stops
}

fn staying(at: Int, placement: Placement) -> Stop { Stop { at, to: at, placement } }

// The American “We saw ‘Cats’ at the Joneses’.” is read as closing at its last ’, by a guess. It
// may have been set from copy that left no doubt that this is an apostrophe, and a second cleanup
// mustn't then move the period across it.
fn may_be_apostrophe(source: [Cell], cleanup: Cleanup, shown_at: Int) -> Bool {
  (at, marks) = (cleanup.setting.origins[shown_at], cleanup.reading.marks)
  if cleanup.setting.cells[shown_at].char != '’' or source[at].char != '’' { return false }
  passed = marks[..marks.partition_point(mark => mark.start < at)]
  last = passed.last_where(mark => mark.is_guess and mark.role is :apostrophe(_)) else return false
  cleanup.reading.quotations.any(around => around.end == at + 1 and around.start < last.start)
}

fn finished_closings(cleanup: Cleanup) -> List<Closing> {
  setting = cleanup.setting
  closings_of(cleanup.reading)
    .map(closing => {
      Closing {
        ..closing,
        start: setting.position_of(closing.start),
        end: setting.position_of(closing.end),
        opening: setting.position_of(closing.opening),
      }
    })
    .filter(closing => closing.start < closing.end)
}

// One that's inside the row would have a letter after it once it was outside.
fn is_stop(prose: [Cell], cells: [Cell], row: Row, at: Int) -> Bool {
  not is_alphanumeric(char_at(prose, max(at + 1, row.end())))
    and not is_in_ellipsis(prose, at)
    and not ends_abbreviation(prose, cells, at)
}

// Why the quoted words keep a stop where it is, if they do.
fn reason_in_words(prose: [Cell], row: Row, at: Int) -> Placement? {
  words = prose[row.closings[0].opening + 1..min(at, row.start())]
  if words.all(cell => is_space(cell.char)) { return :no_words }
  end = run_start(words, words.size, may_trail_words)
  last = char_at(words, end - 1)
  is_dash = last is '–' | '—' or (last == '-' and char_at(words, end - 2) == '-')
  is_ended = is_dash or last is '?' | '!' | '…' or is_in_ellipsis(words, end - 1)
  if is_ended { :after_ending } else { none }
}

fn may_trail_words(char: Char) -> Bool {
  is_space(char) or is_tag(char) or family_of(char) is not none or char is '*' | '_'
}

fn placed(prose: [Cell], row: Row, at: Int, style: Style, run_ins: Set<Int>) -> Stop {
  (count, is_period) = (row.count_before(at), prose[at].char == '.')
  (wanted, placement) = wanted_count(row, count, is_period, style, run_ins)
  reached = reached_count(row, count, wanted)
  if reached == count {
    return staying(at, if wanted == count { placement } else { :hand_quote })
  }

  to = row.place_for(at, reached)
  if is_period and meets_dots(prose, to, if to < at { -1 } else { 1 }) {
    return staying(at, :crowded)
  }

  is_guess = is_period
    and count < reached
    and row.closings[count..reached].any(closing => begins_with_capital(prose, closing))
  Stop { at, to, placement, is_guess }
}

// How many of the row's quotes the style would have before a stop that has `count` before it now.
fn wanted_count(
  row: Row,
  count: Int,
  is_period: Bool,
  style: Style,
  run_ins: Set<Int>,
) -> (Int, Placement) {
  require 0 <= count <= row.closings.size
  claim if style == :american {
    result.0 == 0
  } else if style == :french and not is_period {
    result.0 == row.closings.size
  } else {
    count <= result.0 <= row.closings.size
      and (every closing in row.closings[count..result.0] { run_ins.has(closing.opening) })
      and (result.0 == row.closings.size or not run_ins.has(row.closings[result.0].opening))
  }

  if style == :american { return (0, :american) }
  if style == :french and not is_period { return (row.closings.size, :french_comma) }
  if count == row.closings.size { return (count, :outside) }
  var wanted = count
  while row.closings.get(wanted) is some(next) and run_ins.has(next.opening) { wanted += 1 }
  (wanted, if wanted == count { :not_run_in } else { :run_in })
}

// It goes no further than a quote that's set by hand.
fn reached_count(row: Row, count: Int, wanted: Int) -> Int {
  var reached = count
  while reached < wanted and not row.closings[reached].is_by_hand { reached += 1 }
  while reached > wanted and not row.closings[reached - 1].is_by_hand { reached -= 1 }
  reached
}
