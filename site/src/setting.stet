// Writes marks in a style. The readers only propose marks, and this is the one place that changes a
// text, so no mistake of theirs can reach a letter, a digit or a mark that was set by hand.
import ./cells { Cell, are_finished, cells_of, finished, is_protected }
import ./context { text_between }
import ./marks { Mark }
import ./signs { Sign }
import ./styles { Style }

// `origins` has, for each cell, the position that it came from. The cells of one sign share theirs.
pub data Setting { cells: List<Cell> = [], origins: List<Int> = [] }

// Whether the origins are true to this source.
pub spec fn Setting.tracks(self, source: [Cell]) -> Bool {
  opaque
  @tracks_so_far(source) and @cells.count(is_protected) == source.count(is_protected)
}

// Each cell has as many protected cells before it as its origin had, so it stands between the same
// letters. And a protected cell came from one.
spec fn Setting.tracks_so_far(self, source: [Cell]) -> Bool {
  @origins.size == @cells.size
    and (every later in 0..@origins.size {
      every earlier in 0..later { @origins[earlier] <= @origins[later] }
    })
    and every at, origin in @origins {
      0 <= origin <= source.size
        and @cells[..at].count(is_protected) == source[..origin].count(is_protected)
        and (not is_protected(@cells[at])
          or (origin < source.size and is_protected(source[origin])))
    }
}

pub fn set_marks(cells: [Cell], marks: [Mark], style: Style) -> Setting {
  claim result.cells.filter(is_protected) == cells.filter(is_protected)
  claim if are_finished(cells) { are_finished(result.cells) }
  claim result.tracks(cells)

  var setting = Setting {}, done = 0
  for mark in marks {
    invariant setting.cells.filter(is_protected) == cells[..done].filter(is_protected)

    // This is what `keep` and `write` each need, and hand on.
    invariant setting.has_reached(cells, done)

    if not (done <= mark.start <= mark.end <= cells.size) { continue }
    sign = cells_of(style.sign_for(mark.role).text)
    if cells[mark.start..mark.end].any(is_protected) or sign.any(is_protected) { continue }

    setting.keep(cells, done, mark.start)
    prove setting.cells.filter(is_protected) == cells[..mark.start].filter(is_protected)
    setting.write(cells, sign, mark.start)
    prove cells[mark.start..mark.end].count(is_protected) == 0 and sign.count(is_protected) == 0
    prove cells[..mark.end] == cells[..mark.start] + cells[mark.start..mark.end]
    prove cells[mark.start..mark.end].filter(is_protected) == [] and sign.filter(is_protected) == []
    done = mark.end
  }

  setting.keep(cells, done, cells.size)
  setting
}

fn Setting.keep(edit self, cells: [Cell], start: Int, end: Int) {
  proved require 0 <= start <= end <= cells.size and @has_reached(cells, start)
  claim @has_reached(cells, end)
  claim @cells == old @cells + cells[start..end]

  spec before = self
  @cells.extend(cells[start..end])
  for origin in start..end {
    invariant @origins == before.origins + range_list(start, origin)

    @origins.push(origin)
  }

  prove every at in 0..before.cells.size { @cells[..at] == before.cells[..at] }
  prove every at in before.cells.size..@cells.size {
    @cells[..at].count(is_protected) == cells[..@origins[at]].count(is_protected)
  } by {
    prove @cells[..at] == before.cells + cells[start..@origins[at]]
  }
}

fn Setting.write(edit self, cells: [Cell], sign: [Cell], origin: Int) {
  proved require @has_reached(cells, origin) and not sign.any(is_protected)
  claim @has_reached(cells, origin)
  claim @cells == old @cells + sign

  @cells.extend(sign)
  @origins.grow_by(sign.size, origin)
}

spec fn Setting.has_reached(self, source: [Cell], done: Int) -> Bool {
  0 <= done <= source.size
    and @tracks_so_far(source)
    and @cells.count(is_protected) == source[..done].count(is_protected)
    and every origin in @origins { origin <= done }
}

// A text in which nothing has been set.
pub fn as_it_came(cells: [Cell]) -> Setting {
  claim result.cells == cells and result.tracks(cells)

  Setting { cells, origins: List.filled_by(cells.size, at => at) }
}

// `next` sets the cells of `first` again, and `both` follows its origins back to the source.
pub proof fn tracking_carries_on(source: [Cell], first: Setting, next: Setting, both: Setting) {
  require first.tracks(source) and next.tracks(first.cells)
  require both.cells == next.cells and both.origins.size == next.origins.size
  require every at, origin in next.origins { first.origins.get(origin) == both.origins[at] }
  claim both.tracks(source)
}

pub proof fn tracking_ignores_finishing(setting: Setting, source: [Cell], other: [Cell]) {
  require setting.tracks(source) and source.map(finished) == other.map(finished)
  claim setting.tracks(other)

  prove every at in 0..source.size { is_protected(source[at]) == is_protected(other[at]) }
}

// Where the cell that was at `origin` is now. If it has gone, that's where the next one is.
pub fn Setting.position_of(self, origin: Int) -> Int {
  @origins.partition_point(earlier => earlier < origin)
}

// All that a mark has become. A space that was missing shares its origin with the cell after it.
pub fn Setting.text_for(self, mark: Mark) -> Text {
  end = if mark.start < mark.end { @position_of(mark.end) } else { @position_of(mark.end + 1) - 1 }
  start = @position_of(mark.start)
  text_between(@cells, start, max(start, end))
}

pub fn Setting.has_sign(self, origin: Int, sign: Sign) -> Bool {
  start = @position_of(origin)
  text_between(@cells, start, start + sign.text.char_count()) == sign.text
}

// A position is followed to one that has the same number of protected cells before it.
pub proof fn positions_are_tracked(setting: Setting, source: [Cell], origin: Int) {
  require setting.tracks(source) and 0 <= origin <= source.size
  claim setting.cells[..setting.position_of(origin)].count(is_protected)
    == source[..origin].count(is_protected)
}
