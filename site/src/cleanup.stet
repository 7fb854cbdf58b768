// The cleanup, and the rules that it keeps.
//
// Finished text says less than the copy did: in ‘the boys’ club’, the apostrophe and the closing
// mark look alike. So it might be read another way, and change, if it were cleaned again. To rule
// that out, the cleanup rereads its own work until nothing changes, which is usually at once. A
// passage where that turns a mark into something else is left as it came, and the rest is set.
import ./cells { Cell, are_finished, finished, finishing_keeps_protected, is_protected }
import ./checking { is_miswritten, is_paired_quote, is_reshaped_dash }
import ./context { char_at }
import ./marks { Mark }
import ./nesting { Quotation }
import ./passages { Passage, are_narrow, is_in_passage, merged, passages_of, runs_into_any }
import ./reading { Reading, reading_of }
import ./setting {
  Setting, as_it_came, positions_are_tracked, set_marks, tracking_carries_on,
  tracking_ignores_finishing,
}
import ./styles { Style }

// Every position here, and each of the setting's origins, is in the copy that was given.
pub data Cleanup {
  reading: Reading,
  setting: Setting,
  unset: List<Passage>,
  // The quotations that are found when the setting is read back.
  read_back: List<Quotation>,
  // The trouble couldn't be kept to its passages, so the one that's unset is the whole text.
  is_withheld: Bool = false,
}

const max_rounds = 12

pub fn clean(cells: [Cell], style: Style) -> Cleanup {
  // What's left unset is exactly as it came.
  claim if result.is_withheld {
    result.setting.cells == cells and not result.unset.is_empty()
  } else {
    result.keeps_unset(cells)
  }

  // Nothing is left unset, unless simply writing each mark would break one of the other rules.
  claim if is_straightforward(cells, style) { result.is_plainly_set(cells, style) }

  // If it's enough to leave the passages that can't be set even alone, all the others are set.
  claim if around_slips(cells, style) is some(rest) and stays(rest, style) {
    result == rest or set_marks(cells, result.reading.marks, style).cells == cells
  }

  // Short of the whole text, what's left is no more than the passage that its trouble stands in.
  claim result.is_withheld or are_narrow(result.unset, cells, result.reading.quotations)

  // Wording, and the marks that were set by hand, come out as they went in and in the same order.
  claim result.setting.cells.map(finished).filter(is_protected)
    == cells.map(finished).filter(is_protected)

  // The claims below look a mark up by its origin, so that has to be right.
  claim result.setting.tracks(cells)

  // Unless a passage is left, what comes out has nothing left to set.
  claim if result.unset.is_empty() { is_set(result.setting.cells, style) }

  // The apostrophes are the same marks in every style, and each comes out as one.
  claim result.reading == reading_of(cells)
  claim every mark in result.reading.marks {
    if result.sets(mark) and mark.role is :apostrophe(_) {
      char_at(result.setting.cells, result.setting.position_of(mark.start)) == '’'
    }
  }

  // A mark that opens, continues or closes a quotation comes out as the style's mark for that.
  claim every mark in result.reading.marks {
    if result.sets(mark) and is_paired_quote(result.reading, mark) {
      result.setting.has_sign(mark.start, style.sign_for(mark.role))
    }
  }

  // So does each prime, dash, ellipsis and space, with nothing left over, whatever else is unset.
  claim every mark in result.reading.marks {
    if result.sets(mark) and mark.role.is_plain() {
      result.setting.text_for(mark) == style.sign_for(mark.role).text
        or is_reshaped_dash(cells, result.reading, result.setting, mark, style)
    }
  }

  once = set_apart(cells, style)
  first = once.unset.first() else return once
  shown = once.setting.cells
  if shown == cells { return once }

  // Nothing in the text says which passages were left, so a second cleanup has to find them again.
  // And a text with nothing left to set may be an earlier cleanup's result, so it mustn't change.
  is_final = set_marks(cells, once.reading.marks, style).cells != cells
    and set_apart(shown, style).setting.cells == shown
  if is_final { once } else { withheld(cells, once.reading, first.trouble) }
}

pub proof fn twice_is_the_same_as_once(cells: [Cell], style: Style) {
  claim if clean(cells, style) returns once {
    if clean(once.setting.cells, style) returns twice { twice.setting.cells == once.setting.cells }
  }
}

// Any place in the copy lands after the very same wording and hand-set marks.
pub proof fn each_place_lands_between_the_same_letters(cells: [Cell], style: Style, at: Int) {
  require 0 <= at <= cells.size
  claim if clean(cells, style) returns cleanup {
    cleanup.setting.cells[..cleanup.setting.position_of(at)].map(finished).filter(is_protected)
      == cells[..at].map(finished).filter(is_protected)
  }

  if clean(cells, style) returns cleanup { positions_are_tracked(cleanup.setting, cells, at) }
}

// Each mark is written once, with no rereading and no check.
spec fn plainly_set(cells: [Cell], style: Style) -> Cleanup {
  reading = reading_of(cells)
  setting = set_marks(cells.map(finished), reading.marks, style)
  Cleanup { reading, setting, unset: [], read_back: [] }
}

spec fn Cleanup.is_plainly_set(self, cells: [Cell], style: Style) -> Bool {
  @unset.is_empty() and @setting == plainly_set(cells, style).setting
}

spec fn is_straightforward(cells: [Cell], style: Style) -> Bool {
  plain = plainly_set(cells, style)
  is_set(plain.setting.cells, style)
    and every mark in plain.reading.marks { not plain.miswrites(cells, mark, style) }
}

// The passages in which a mark is miswritten, and would be even if they stood alone.
fn slips_in(cells: [Cell], style: Style) -> List<Passage> {
  reading = reading_of(cells)
  :settled(whole) = settle(cells, reading, style, []) else return []
  troubled = passages_of(cells, reading.quotations, whole.miswritten(cells, style))
  tangled_among(cells, troubled, style)
}

// All is set but the slips. It's none if there aren't any, or if that miswrites a mark. Only claims
// call it, but as a spec function it wouldn't tell them that `settle` returns.
fn around_slips(cells: [Cell], style: Style) -> Cleanup? {
  slips = slips_in(cells, style)
  if slips.is_empty() { return none }
  :settled(rest) = settle(cells, reading_of(cells), style, merged([], slips)) else return none
  if rest.miswritten(cells, style).is_empty() and rest.keeps_unset(cells) { rest } else { none }
}

// Doing that again gives the same text.
spec fn stays(rest: Cleanup, style: Style) -> Bool {
  around_slips(rest.setting.cells, style) is some(again)
    and again.setting.cells == rest.setting.cells
}

// What each step of the search keeps true, whichever passages it chooses to leave.
spec fn Cleanup.is_sound(self, cells: [Cell], style: Style) -> Bool {
  is_left = if @is_withheld {
    @setting.cells == cells and not @unset.is_empty()
  } else {
    @keeps_unset(cells) and are_narrow(@unset, cells, @reading.quotations)
  }

  is_left and @is_settled(cells, style) and every mark in @reading.marks {
    @miswrites(cells, mark, style) returns _ and not @miswrites(cells, mark, style)
  }
}

spec fn Cleanup.is_settled(self, cells: [Cell], style: Style) -> Bool {
  shown = @setting.cells
  shown.map(finished).filter(is_protected) == cells.map(finished).filter(is_protected)
    and @setting.tracks(cells)
    and (not @unset.is_empty()
      or (is_set(shown, style) and (shown == cells or not is_set(cells, style))))
}

spec fn is_set(cells: [Cell], style: Style) -> Bool {
  are_finished(cells) and set_marks(cells, reading_of(cells).marks, style).cells == cells
}

// A quotation that's never closed gets the style's mark, which a stray in an unset passage may then
// seem to close. If a second cleanup would set the two as one, that quotation is left too.
fn set_apart(cells: [Cell], style: Style) -> Cleanup {
  claim result.reading == reading_of(cells) and result.is_sound(cells, style)
  claim if is_straightforward(cells, style) { result.is_plainly_set(cells, style) }
  claim if around_slips(cells, style) is some(rest) and stays(rest, style) { result == rest }

  var latest = set_around(cells, style, [])
  for _ in 0..max_rounds {
    invariant latest.reading == reading_of(cells) and latest.is_sound(cells, style)

    if latest.unset.is_empty() or latest.is_withheld { break }
    openers = latest.openers_of(cells, latest.unset)
    shown = latest.setting.cells
    if openers.is_empty() or set_around(shown, style, []).setting.cells == shown { break }
    latest = set_around(cells, style, merged(latest.unset, openers))
  }

  latest
}

// Sets all but these passages, and any others in which a mark would be miswritten.
fn set_around(cells: [Cell], style: Style, take unset: List<Passage>) -> Cleanup {
  proved require are_narrow(unset, cells, reading_of(cells).quotations)
  claim result.reading == reading_of(cells) and result.is_sound(cells, style)
  claim if (old unset).is_empty() and is_straightforward(cells, style) {
    result.is_plainly_set(cells, style)
  }

  claim if (old unset).is_empty() and around_slips(cells, style) is some(rest) { result == rest }

  reading = reading_of(cells)
  for round in 0..max_rounds {
    invariant are_narrow(unset, cells, reading.quotations)
    invariant if (old unset).is_empty() and is_straightforward(cells, style) {
      round == 0 and unset.is_empty()
    }

    invariant if (old unset).is_empty() and around_slips(cells, style) is not none {
      (round == 0 and unset.is_empty())
        or (round == 1 and unset == merged([], slips_in(cells, style)))
    }

    tried = match settle(cells, reading, style, unset) {
      :settled(cleanup) => cleanup
      :still_changing(at) => {
        unset = merged(unset, passages_of(cells, reading.quotations, [reading.mark_near(at)]))
        continue
      }
    }

    miswritten = tried.miswritten(cells, style)

    // Without this step, the proof needs the long search.
    prove if unset.is_empty() and is_straightforward(cells, style) {
      every mark in miswritten {
        is_miswritten(cells, reading, plainly_set(cells, style).setting, mark, style)
      }
    }

    if miswritten.is_empty() and tried.keeps_unset(cells) { return tried }
    troubled = passages_of(cells, reading.quotations, miswritten)

    // Nor would the proof find, without the long search, that the first culprits are the slips.
    prove if unset.is_empty() and around_slips(cells, style) is not none {
      tried.culprits(cells, troubled, style) == slips_in(cells, style)
    }

    unset = merged(unset, tried.culprits(cells, troubled, style))
  }

  withheld(cells, reading, unset[0].trouble)
}

// A sound passage is miswritten if an earlier quotation seems to run on into it. So it's only left
// once the likelier causes have been.
fn Cleanup.culprits(self, cells: [Cell], troubled: [Passage], style: Style) -> List<Passage> {
  proved require are_narrow(troubled, cells, @reading.quotations)
  claim are_narrow(result, cells, @reading.quotations)

  tangled = tangled_among(cells, troubled, style)
  if not tangled.is_empty() { return tangled }
  openers = @openers_of(cells, troubled)
  if openers.is_empty() { troubled } else { openers }
}

fn tangled_among(cells: [Cell], troubled: [Passage], style: Style) -> List<Passage> {
  troubled.filter(passage => is_tangled(cells[passage.start..passage.end], style))
}

pub fn is_tangled(cells: [Cell], style: Style) -> Bool {
  :settled(alone) = settle(cells, reading_of(cells), style, []) else return true
  alone.reading.marks.any(mark => alone.miswrites(cells, mark, style))
}

// The passages that are set, and have a quotation that's read back as running on into these.
fn Cleanup.openers_of(self, cells: [Cell], reached: [Passage]) -> List<Passage> {
  marks = @read_back
    .filter(around => runs_into_any(reached, around))
    .map(around => @reading.mark_near(around.start))
  passages_of(cells, @reading.quotations, marks.filter(mark => @sets(mark)))
}

fn withheld(cells: [Cell], reading: Reading, trouble: Mark) -> Cleanup {
  Cleanup {
    reading,
    setting: as_it_came(cells),
    unset: [Passage { start: 0, end: cells.size, trouble }],
    read_back: reading.quotations,
    is_withheld: true,
  }
}

pub fn Cleanup.sets(self, mark: Mark) -> Bool {
  not @is_withheld and not is_in_passage(@unset, mark.start)
}

fn Cleanup.keeps_unset(self, cells: [Cell]) -> Bool {
  @unset.all(passage => {
    shown = @setting.cells[@setting.position_of(passage.start)..@setting.position_of(passage.end)]
    shown == cells[passage.start..passage.end]
  })
}

fn Cleanup.miswritten(self, cells: [Cell], style: Style) -> List<Mark> {
  @reading.marks.filter(mark => @miswrites(cells, mark, style))
}

fn Cleanup.miswrites(self, cells: [Cell], mark: Mark, style: Style) -> Bool {
  @sets(mark) and is_miswritten(cells, @reading, @setting, mark, style)
}

type Outcome = settled(Cleanup) | still_changing(at: Int)

// Sets all but these passages, and rereads that until nothing changes.
fn settle(cells: [Cell], reading: Reading, style: Style, unset: [Passage]) -> Outcome {
  proved require reading == reading_of(cells)
  claim if result is :settled(cleanup) {
    cleanup.reading == reading
      and not cleanup.is_withheld
      and cleanup.is_settled(cells, style)
      and cleanup.unset == unset
  }

  claim if unset.is_empty() and is_straightforward(cells, style) {
    result is :settled(cleanup) and cleanup.is_plainly_set(cells, style)
  }

  marks = reading.marks.filter(mark => not is_in_passage(unset, mark.start))
  start = finished_around(cells, unset)
  var latest = set_marks(start, marks, style), changed = 0
  proof tracking_ignores_finishing(latest, start, cells)
  prove if unset.is_empty() { marks == reading.marks }
  for round in 0..max_rounds {
    invariant latest.tracks(cells)
    invariant if unset.is_empty() and is_straightforward(cells, style) {
      round == 0 and latest == plainly_set(cells, style).setting
    }

    invariant latest.cells.filter(is_protected) == start.filter(is_protected)
    invariant if unset.is_empty() { are_finished(latest.cells) }
    invariant if unset.is_empty() and is_set(cells, style) { latest.cells == cells }

    (rereading, origins) = (reading_of(latest.cells), latest.origins)
    found = rereading.marks.filter(mark => not is_in_passage(unset, origins[mark.start]))
    next = set_marks(latest.cells, found, style)
    prove if unset.is_empty() { found == rereading.marks }
    if next.cells == latest.cells {
      proof finishing_keeps_protected(latest.cells)
      proof finishing_keeps_protected(start)
      read_back = rereading.quotations.map(quotation => {
        Quotation {
          ..quotation,
          start: origins[quotation.start],
          end: origins[quotation.end - 1] + 1,
        }
      })

      return :settled(Cleanup { reading, setting: latest, unset, read_back })
    }

    changed = origins[first_change(latest.cells, next.cells)]
    spec before = latest
    spec step = next
    latest = Setting { cells: next.cells, origins: next.origins.map(at => origins[at]) }
    proof tracking_carries_on(cells, before, step, latest)
  }

  :still_changing(changed)
}

fn first_change(before: [Cell], after: [Cell]) -> Int {
  var at = 0
  while at < before.size - 1 and after.get(at) == before[at] { at += 1 }
  at
}

// An unset passage remembers how it was typed, so that it's read the same way again.
fn finished_around(cells: [Cell], unset: [Passage]) -> List<Cell> {
  claim result.map(finished) == cells.map(finished)
  claim if unset.is_empty() { are_finished(result) and result == cells.map(finished) }
  claim if are_finished(cells) { result == cells }

  List.filled_by(cells.size, at => {
    cell = finished(cells[at])
    if cell != cells[at] and is_in_passage(unset, at) { cells[at] } else { cell }
  })
}
