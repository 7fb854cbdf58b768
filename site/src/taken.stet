// An edit may go by the quotes that were shown, and not by those that were typed. The copy keeps
// its characters, and each such quote says what it's taken as (see weighing.stet).
import ./cells { Cell }
import ./context { is_space }
import ./joining { Joined }

// The text that has each quote as it's taken, in one cell. `prose` is its disguise, so none in an
// address, a tag or code is changed.
pub fn as_taken(cells: [Cell], prose: [Cell]) -> Joined {
  claim result.keeps_hands_of(cells)

  var text = Joined {}, at = 0
  while at < cells.size {
    var end = at + 1
    while end < cells.size
        and prose[end].taken_as == :no_space
        and cells[end].hand == cells[at].hand {
      end += 1
    }

    text.origins.push(at)
    if quote_for(prose[at..end]) is some(char) {
      text.cells.push(Cell { char, hand: cells[at].hand, is_doubted: cells[at].is_doubted })
      at = end
    } else {
      text.cells.push(cells[at])
      at += 1
    }
  }

  text.origins.push(at)
  text
}

// For the cells of one mark. An edit may have left nothing of that but its space.
fn quote_for(mark: [Cell]) -> Char? {
  sign = try mark[0].taken_as
  if mark.all(cell => is_space(cell.char)) { return none }
  sign.text.char_list().first_where(char => not is_space(char))
}
