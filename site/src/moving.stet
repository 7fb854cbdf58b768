// Puts the stops of a cleanup's finished text where its style would have them.
//
// A move can change how a mark is read: the last quote of ‘the 80s.’ has to close something, and
// that of ‘the 80s’. may be an apostrophe. So moves are only kept if every mark is read back as it
// was, and as in the cleanup, the result is reread until nothing changes.
import ./cells { Cell }
import ./cleanup { Cleanup, clean, twice_is_the_same_as_once }
import ./marks { Mark, Placement, Role }
import ./moves { Move, cell_after, differ_in_stops_alone, moves_between, with_moves }
import ./reading { reading_of }
import ./spans { between }
import ./stops { Stop, stops_of }
import ./styles { Style }

// The finished text with its stops moved, and the reading's marks with one added for each stop.
pub data Moving { cells: List<Cell>, moves: List<Move>, marks: List<Mark> }

pub fn moving_of(source: [Cell], cleanup: Cleanup, style: Style) -> Moving {
  proved require is_cleanup_of(cleanup, source, style)
  claim with_stops_moved(source, cleanup, style) returns _
    and result.cells == with_stops_moved(source, cleanup, style)
  claim differ_in_stops_alone(cleanup.setting.cells, result.cells)
  claim if result.moves.is_empty() { result.cells == cleanup.setting.cells }

  setting = cleanup.setting
  cells = with_stops_moved(source, cleanup, style)
  moves = moves_between(setting.cells, cells)
  stops = stops_of(source, cleanup, style)

  // Finished text can say less than its copy, so a rereading may want a move that the copy didn't.
  wanted = Set.of(stops.filter(stop => stop.to != stop.at).map(stop => stop.at))
  unforeseen = moves
    .filter(move => not wanted.has(move.from))
    .map(move => Stop { at: move.from, to: move.to, placement: :reread, is_guess: true })
  foreseen = stops.filter(stop => wanted.has(stop.at) or cell_after(moves, stop.at) == stop.at)
  marks = (foreseen + unforeseen).map(stop => mark_for(stop, setting.origins[stop.at], moves))

  // They're in the order that they're shown.
  in_order = (marks + cleanup.reading.marks).sorted_by(
    mark => cell_after(moves, setting.position_of(mark.start))
  )
  Moving { cells, moves, marks: in_order }
}

fn mark_for(stop: Stop, start: Int, moves: [Move]) -> Mark {
  is_moved = cell_after(moves, stop.at) != stop.at
  placement: Placement = if stop.to != stop.at and not is_moved { :misread } else { stop.placement }
  role: Role = :stop(placement, is_moved)
  Mark { start, end: start + 1, role, is_guess: is_moved and stop.is_guess }
}

pub fn with_stops_moved(cells: [Cell], cleanup: Cleanup, style: Style) -> List<Cell> {
  proved require is_cleanup_of(cleanup, cells, style)
  claim differ_in_stops_alone(cleanup.setting.cells, result)
  claim moved_once(cells, cleanup, style) returns _
    and (moved_once(cells, cleanup, style).setting.cells != cells or result == cells)
  claim if clean(result, style) returns again {
    if moved_once(result, again, style) returns next { next.setting.cells == result }
  }

  var latest = moved_once(cells, cleanup, style)
  if latest.setting.cells == cells { return cells }

  // In each style stops only go one way, so this ends.
  loop {
    next = moved_once(latest.setting.cells, latest, style)
    if next.setting.cells == latest.setting.cells { return latest.setting.cells }
    latest = next
  }
}

// Moving the stops of the result's own cleanup changes nothing.
pub proof fn moving_twice_is_the_same_as_once(cells: [Cell], cleanup: Cleanup, style: Style) {
  require is_cleanup_of(cleanup, cells, style)
  claim if with_stops_moved(cells, cleanup, style) returns once {
    if clean(once, style) returns again {
      if with_stops_moved(once, again, style) returns twice { twice == once }
    }
  }
}

pub spec fn is_cleanup_of(cleanup: Cleanup, cells: [Cell], style: Style) -> Bool {
  clean(cells, style) returns _ and cleanup == clean(cells, style)
}

// The cleanup of the finished text, once the harmless moves have been made in that.
fn moved_once(cells: [Cell], cleanup: Cleanup, style: Style) -> Cleanup {
  proved require is_cleanup_of(cleanup, cells, style)
  claim is_cleanup_of(result, result.setting.cells, style)
  claim differ_in_stops_alone(cleanup.setting.cells, result.setting.cells)

  proof twice_is_the_same_as_once(cells, style)
  shown = cleanup.setting.cells
  moves = harmless_in_pieces(cells, cleanup, style)
  if moves.is_empty() {
    return if shown == cells { cleanup } else { clean(shown, style) }
  }

  if read_back(with_moves(shown, moves), cleanup, style) is some(moved) { return moved }

  // Finished text may be read another way than its copy, and have other rows. Then the next round
  // starts from that, so that all the moves are made in the same rows.
  if shown != cells { return clean(shown, style) }
  kept = sifted(moves, tried => read_back(with_moves(shown, tried), cleanup, style) is not none)
  read_back(with_moves(shown, kept), cleanup, style) else cleanup
}

// The cleanup of these cells, if it changes nothing, and reads them as the other did its own.
fn read_back(cells: [Cell], other: Cleanup, style: Style) -> Cleanup? {
  claim if result is some(again) {
    again == clean(cells, style) and again.setting.cells == cells
  }

  again = clean(cells, style)
  is_alike = roles_of(again.reading.marks) == roles_of(other.reading.marks)
    and again.unset.size <= other.unset.size
  if is_alike and again.setting.cells == cells { again } else { none }
}

fn roles_of(marks: [Mark]) -> List<Role> { marks.map(mark => mark.role) }

// A move seldom upsets anything but its own piece of the text, which is much quicker to reread.
// That's from the outermost quotation that it's in, up to the next.
fn harmless_in_pieces(cells: [Cell], cleanup: Cleanup, style: Style) -> List<Move> {
  (setting, marks) = (cleanup.setting, cleanup.reading.marks)
  stops = stops_of(cells, cleanup, style).filter(stop => stop.to != stop.at)
  starts = cleanup.reading.quotations.filter(one => one.depth == 0).map(one => one.start)
  var harmless = List<Move>()
  for index, from in starts {
    until = starts.get(index + 1) else cells.size
    (start, end) = (setting.position_of(from), setting.position_of(until))
    moves = between(stops, start, end, stop => stop.at)
      .map(stop => Move { from: stop.at - start, to: stop.to - start })
    if moves.is_empty() { continue }
    meant = roles_of(between(marks, from, until, mark => mark.start))
    for move in harmless_alone(setting.cells[start..end], meant, moves) {
      harmless.push(Move { from: move.from + start, to: move.to + start })
    }
  }

  harmless
}

// `meant` is what the piece's marks were read as in the copy.
fn harmless_alone(piece: [Cell], meant: [Role], moves: [Move]) -> List<Move> {
  if roles_after(piece, moves) == meant { return moves }
  unmoved = roles_after(piece, [])
  sifted(moves, tried => {
    roles = roles_after(piece, tried)
    roles == meant or roles == unmoved
  })
}

fn roles_after(piece: [Cell], moves: [Move]) -> List<Role> {
  roles_of(reading_of(with_moves(piece, moves)).marks)
}

// Tries the moves all together, and halves any batch that doesn't pass.
fn sifted(moves: [Move], pass: fn([Move]) -> Bool) -> List<Move> {
  var kept = List<Move>(), batches: List<(Int, Int)> = [(0, moves.size)]
  while batches.pop() is some((start, end)) {
    if pass(copy kept + moves[start..end]) {
      kept.extend(moves[start..end])
    } else if end - start > 1 {
      middle = (start + end) / 2
      batches.extend([(middle, end), (start, middle)])
    }
  }

  kept
}
