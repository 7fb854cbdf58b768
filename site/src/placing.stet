// Places a stop by hand. That moves it in the copy itself, where it's kept like any hand-set mark.
import ./cells { Cell, text_of }
import ./cleanup { clean }
import ./draft { Draft }
import ./marks { Mark }
import ./rows { Row, closings_of, is_comma_or_period, rows_of }
import ./signs { Sign }
import ./styles { Style }

// A draft, and where the stop is in its source.
pub data Placed { draft: Draft, at: Int }

pub fn is_stop_mark(mark: Mark) -> Bool {
  mark.role is :stop(_, _) | :by_hand(:stop_inside | :stop_outside)
}

// An edit may have parted a stop that was placed by hand from its quotes.
pub fn row_of(draft: Draft, stop: Mark) -> Row? {
  rows_of(draft.source, closings_of(draft.cleanup.reading))
    .first_where(row => row.touched(draft.source).has(stop.start))
}

// It's none if that would change some other mark, or leave a passage unset, in any style.
pub fn placed_by_hand(draft: Draft, stop: Mark, side: Sign) -> Placed? {
  require side is :stop_inside | :stop_outside
  claim if result is some(placed) { placed.moves_one(draft, stop, side) }

  (row, cell) = (try row_of(draft, stop), draft.source[stop.start])
  passed =
    row.closings[..row.count_before(stop.start)].map(closing => draft.source[closing.end - 1])
  at = row.place_for(stop.start, if side == :stop_inside { 0 } else { row.closings.size })
  placed = Cell { char: cell.char, hand: side, replaced: cell.replaced else text_of(passed) }
  source = relocated(draft.source, stop.start, at, placed)
  if Style.all.any(style => upsets(draft.source, source, style)) { return none }
  Placed { draft: draft.with_source(source), at }
}

// Puts a stop that was placed by hand back after as many quotes as it was typed after.
pub fn given_back(draft: Draft, stop: Mark) -> Placed {
  claim result.moves_one(draft, stop, none)

  cell = draft.source[stop.start]
  at = if row_of(draft, stop) is some(row) and cell.replaced is some(passed) {
    row.place_for(stop.start, min(passed.char_count(), row.closings.size))
  } else {
    stop.start
  }

  source = relocated(draft.source, stop.start, at, Cell { char: cell.char })
  Placed { draft: draft.with_source(source), at }
}

// Whether the stop now has this `hand`, and all the rest of the copy is as it was.
spec fn Placed.moves_one(self, before: Draft, stop: Mark, hand: Sign?) -> Bool {
  (was, now) = (before.source, @draft.source)
  0 <= stop.start < was.size
    and 0 <= @at < now.size
    and now[@at].char == was[stop.start].char
    and now[@at].hand == hand
    and now[..@at] + now[@at + 1..] == was[..stop.start] + was[stop.start + 1..]
}

fn relocated(take cells: List<Cell>, from: Int, to: Int, cell: Cell) -> List<Cell> {
  _ = cells.remove(from)
  cells.insert(to, cell)
  cells
}

// Setting a passage that was unset is no harm.
fn upsets(before: [Cell], after: [Cell], style: Style) -> Bool {
  (was, now) = (clean(before, style), clean(after, style))
  if now.unset.size != was.unset.size { return now.unset.size > was.unset.size }
  without_stops(now.setting.cells) != without_stops(was.setting.cells)
}

fn without_stops(cells: [Cell]) -> Text {
  text_of(cells.filter(cell => not is_comma_or_period(cell.char)))
}
