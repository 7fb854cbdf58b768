// An edit may go by the quotes that were shown, and not by those that were typed. The copy keeps
// its characters, and each such quote says what it's taken as (see weighing.stet).
import ./cells { Cell }
import ./context { is_space }
import ./leans { is_free_single }
import ./pairs { Joined, joined }

// The text that has each quote as it's taken. `prose` is its disguise, so none in an address, a tag
// or code is changed.
pub fn as_taken(cells: [Cell], prose: [Cell]) -> Joined {
  claim result.keeps_hands_of(cells)

  var pairs = List<Int>()
  for at in 1..cells.size {
    is_pair =
      prose[at].taken_as == :no_space and prose[at - 1].taken_as is some(sign) and sign != :no_space
    if is_pair and is_free_single(cells, at - 1) and is_free_single(cells, at) {
      pairs.push(at - 1)
    }
  }

  text = joined(cells, pairs)
  taken = List.filled_by(text.cells.size, at => taken_cell(text.cells[at], prose[text.origins[at]]))
  Joined { cells: taken, origins: text.origins }
}

fn taken_cell(cell: Cell, in_prose: Cell) -> Cell {
  if in_prose.taken_as?.text.char_list().first_where(char => not is_space(char)) is some(char) {
    Cell { char, hand: cell.hand }
  } else {
    Cell { ..cell, taken_as: none }
  }
}
