// A text in which the several cells of one mark have been joined, to be read as one. pairs.stet
// makes one for pairs of single marks, and taken.stet for quotes that are taken as they were shown.
import ./cells { Cell, is_free }

// `origins` has the place that each cell came from, and then the end.
pub data Joined { cells: List<Cell> = [], origins: List<Int> = [] }

// Whether each cell is set by hand just if the first and the last that it came from are.
pub spec fn Joined.keeps_hands_of(self, cells: [Cell]) -> Bool {
  @origins.size == @cells.size + 1
    and @origins[0] == 0
    and @origins[@cells.size] == cells.size
    and every at, cell in @cells {
      is_free(cells, @origins[at]) == (cell.hand is none)
        and is_free(cells, @origins[at + 1] - 1) == (cell.hand is none)
    }
}
