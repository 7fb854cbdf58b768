// Writes marks in a style. The readers only propose marks, and this is the one place that changes a
// text, so no mistake of theirs can reach a letter, a digit or a mark that was set by hand.
import ./cells { Cell, are_finished, cells_of, is_protected }
import ./context { text_between }
import ./marks { Mark }
import ./signs { Sign }
import ./styles { Style }

// `origins` has, for each cell, the position that it came from. The cells of one sign share theirs.
pub data Setting { cells: List<Cell> = [], origins: List<Int> = [] }

pub fn set_marks(cells: [Cell], marks: [Mark], style: Style) -> Setting {
  claim result.cells.filter(is_protected) == cells.filter(is_protected)
  claim if are_finished(cells) { are_finished(result.cells) }

  var setting = Setting {}, done = 0
  for mark in marks {
    invariant setting.cells.filter(is_protected) == cells[..done].filter(is_protected)

    if not (done <= mark.start <= mark.end <= cells.size) { continue }
    sign = cells_of(style.sign_for(mark.role).text)
    if cells[mark.start..mark.end].any(is_protected) or sign.any(is_protected) { continue }

    setting.keep(cells, done, mark.start)
    setting.cells.extend(sign)
    setting.origins.grow_by(sign.size, mark.start)
    done = mark.end
  }

  setting.keep(cells, done, cells.size)
  setting
}

fn Setting.keep(edit self, cells: [Cell], start: Int, end: Int) {
  @cells.extend(cells[start..end])
  for origin in start..end { @origins.push(origin) }
}

// Where the cell that was at `origin` is now. If it has gone, that's where the next one is.
pub fn Setting.position_of(self, origin: Int) -> Int {
  @origins.partition_point(earlier => earlier < origin)
}

pub fn Setting.has_sign(self, origin: Int, sign: Sign) -> Bool {
  start = @position_of(origin)
  text_between(@cells, start, start + sign.text.char_count()) == sign.text
}
