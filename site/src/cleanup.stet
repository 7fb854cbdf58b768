// The cleanup, and the rules that it keeps.
//
// Finished text says less than the copy did: in ‘the boys’ club’, the apostrophe and the closing
// mark look alike. So it might be read another way, and change, if it were cleaned again. To rule
// that out, the cleanup rereads its own work until nothing changes, which is usually at once.
import ./cells { Cell, are_finished, finished, is_protected }
import ./context { char_at }
import ./marks { Mark }
import ./reading { Reading, reading_of }
import ./setting { Setting, set_marks }
import ./styles { Style }

// The reading's positions, and the setting's origins, are in the copy that was given. If no setting
// keeps every rule, the setting is just that copy, and `tangle` says where the trouble is.
pub data Cleanup { reading: Reading, setting: Setting, tangle: Int? = none }

const max_rereadings = 12

pub fn clean(cells: [Cell], style: Style) -> Cleanup {
  claim if result.tangle is not none { result.setting.cells == cells }

  // Wording, and the marks that were set by hand, come out as they went in and in the same order.
  claim if result.tangle is none {
    result.setting.cells.filter(is_protected) == cells.map(finished).filter(is_protected)
  }

  // What comes out has nothing left to set.
  claim if result.tangle is none {
    result.setting.cells.map(finished) == result.setting.cells
      and reread(result.setting.cells, style).cells == result.setting.cells
  }

  // The apostrophes are the same marks in every style, and each comes out as one.
  claim result.reading == reading_of(cells)
  claim every mark in result.reading.marks {
    if result.tangle is none and mark.role is :apostrophe(_) {
      char_at(result.setting.cells, result.setting.position_of(mark.start)) == '’'
    }
  }

  // A mark that opens, continues or closes a quotation comes out as the style's mark for that.
  claim every mark in result.reading.marks {
    if result.tangle is none and is_paired_quote(result.reading, mark) {
      result.setting.has_sign(mark.start, style.sign_for(mark.role))
    }
  }

  reading = reading_of(cells)
  settled = settle(set_marks(cells.map(finished), reading.marks, style), style)
    else return withheld(cells, reading, reading.marks.first()?.start else 0)
  if reading.marks.first_where(mark => not keeps_apostrophe(settled, mark)) is some(lost) {
    return withheld(cells, reading, lost.start)
  }

  misset = reading.marks.first_where(mark => {
    not settled.has_sign(mark.start, style.sign_for(mark.role)) and is_paired_quote(reading, mark)
  })

  if misset is some(quote) { return withheld(cells, reading, quote.start) }

  Cleanup { reading, setting: settled }
}

fn withheld(cells: [Cell], reading: Reading, tangle: Int) -> Cleanup {
  Cleanup {
    reading,
    setting: Setting { cells, origins: List.filled_by(cells.size, at => at) },
    tangle,
  }
}

pub proof fn twice_is_the_same_as_once(cells: [Cell], style: Style) {
  claim if clean(cells, style) returns once {
    if clean(once.setting.cells, style) returns twice { twice.setting.cells == once.setting.cells }
  }
}

fn keeps_apostrophe(setting: Setting, mark: Mark) -> Bool {
  mark.role is not :apostrophe(_) or char_at(setting.cells, setting.position_of(mark.start)) == '’'
}

// A quotation that's never closed is left out, with all that's in it. Every quotation is one while
// it's being typed, and it can't always be read back: a British ‘em with no partner is ’em.
fn is_paired_quote(reading: Reading, mark: Mark) -> Bool {
  mark.role is :opening(_) | :resuming(_) | :closing(_) and reading.quotations.all(around => {
    around.is_closed or not (around.start <= mark.start < around.end)
  })
}

fn reread(cells: [Cell], style: Style) -> Setting {
  set_marks(cells, reading_of(cells).marks, style)
}

fn settle(take first: Setting, style: Style) -> Setting? {
  proved require are_finished(first.cells)
  claim if result is some(settled) { are_finished(settled.cells) }
  claim if result is some(settled) { reread(settled.cells, style).cells == settled.cells }
  claim if result is some(settled) {
    settled.cells.filter(is_protected) == first.cells.filter(is_protected)
  }

  claim if reread(first.cells, style).cells == first.cells { result == first }

  var latest = first
  for _ in 0..max_rereadings {
    next = reread(latest.cells, style)
    if next.cells == latest.cells { return latest }
    latest = Setting { cells: next.cells, origins: next.origins.map(at => latest.origins[at]) }
  }

  none
}
