// Moves commas and periods. The rules only propose moves, and this is the one place that makes
// them, so no mistake of theirs can reach anything but a stop and the quotes beside it.
import ./cells { Cell, finished, is_protected }
import ./context { run_end }
import ./rows { is_comma_or_period }

// The cell that was at `from` is then at `to`. Lists of moves are in order, and don't overlap.
pub data Move { from: Int, to: Int }

pub fn Move.start(self) -> Int { min(@from, @to) }

pub fn Move.end(self) -> Int { max(@from, @to) + 1 }

// Whether a place is between the stop and a quote that it crossed, or between two of those.
pub fn Move.is_split_at(self, at: Int) -> Bool { @start() < at < @end() }

// The move that this cell takes part in.
pub fn move_of(moves: [Move], at: Int) -> Move? {
  move = try moves.get(moves.partition_point(earlier => earlier.end() <= at))
  if move.start() <= at { move } else { none }
}

// Where a cell is after the moves.
pub fn cell_after(moves: [Move], at: Int) -> Int {
  move = move_of(moves, at) else return at
  if at == move.from { move.to } else if move.to < move.from { at + 1 } else { at - 1 }
}

// Where a caret is after the moves. It's still after all the cells that it was after.
pub fn caret_after(moves: [Move], at: Int) -> Int {
  move = move_of(moves, at) else return at
  if not move.is_split_at(at) { at } else if move.to < move.from { at + 1 } else { move.end() }
}

// The place that had the same quotes before it, before the moves.
pub fn place_before(moves: [Move], at: Int) -> Int {
  move = move_of(moves, at) else return at
  if not move.is_split_at(at) { at } else if move.to < move.from { at - 1 } else { at + 1 }
}

pub fn is_movable(cell: Cell) -> Bool { cell.hand is none and is_comma_or_period(cell.char) }

// A closing quote in some style, or the space of a guillemet.
pub fn is_crossable(cell: Cell) -> Bool {
  cell.hand is none and cell.char is '”' | '’' | '»' | '\u{a0}'
}

// Leave out the commas and periods, and two texts are the same. Leave out the closing quotes
// instead, and they are too. So each stop is between the same words, and the wording and the
// hand-set marks are in the same order.
pub spec fn differ_in_stops_alone(before: [Cell], after: [Cell]) -> Bool {
  after.size == before.size
    and after.filter(cell => not is_movable(cell)) == before.filter(cell => not is_movable(cell))
    and after.filter(cell => not is_crossable(cell))
      == before.filter(cell => not is_crossable(cell))
    and after.map(finished).filter(is_protected) == before.map(finished).filter(is_protected)
}

pub fn with_moves(cells: [Cell], moves: [Move]) -> List<Cell> {
  claim differ_in_stops_alone(cells, result)

  var moved = List<Cell>()
  for move in moves {
    invariant moved.size <= cells.size and differ_in_stops_alone(cells[..moved.size], moved)

    (done, start, end) = (moved.size, move.start(), move.end())
    if not (done <= start and end <= cells.size) { continue }
    proof parts_join(cells, start, moved, cells[done..start])
    moved.extend(cells[done..start])
    row = turned(cells[start..end])

    // The row is added just as the text before it was.
    proof parts_join(cells, end, moved, row)
    moved.extend(row)
  }

  proof parts_join(cells, cells.size, moved, cells[moved.size..])
  moved.extend(cells[moved.size..])
  moved
}

proof fn parts_join(cells: [Cell], end: Int, head: [Cell], tail: [Cell]) {
  require head.size <= end <= cells.size
  require differ_in_stops_alone(cells[..head.size], head)
  require differ_in_stops_alone(cells[head.size..end], tail)
  claim differ_in_stops_alone(cells[..end], head + tail)

  prove cells[..end] == cells[..head.size] + cells[head.size..end]
}

// If these are a stop and some quotes, the stop goes to their other side.
fn turned(cells: [Cell]) -> List<Cell> {
  claim differ_in_stops_alone(cells, result)

  last = cells.size - 1
  if is_movable(cells[0]) and cells[1..].all(is_crossable) { return cells[1..] + cells[..1] }
  if is_movable(cells[last]) and cells[..last].all(is_crossable) {
    return cells[last..] + cells[..last]
  }

  cells
}

// The moves that made one text of another.
pub fn moves_between(before: [Cell], after: [Cell]) -> List<Move> {
  claim if result.is_empty() and after.size == before.size { after == before }

  var moves = List<Move>(), at = 0
  while at < before.size {
    if before[at] == after[at] {
      at += 1
      continue
    }

    move = if is_movable(before[at]) {
      Move { from: at, to: run_end(after, at, char => not is_comma_or_period(char)) }
    } else {
      Move { from: run_end(before, at, char => not is_comma_or_period(char)), to: at }
    }

    moves.push(move)
    at = move.end()
  }

  moves
}
