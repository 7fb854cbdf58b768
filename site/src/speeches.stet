// After an interruption, the rest of a speech is weighed as a correction is, so that she can finish
// it with the quotes that she sees. But what's shown of half a speech may be no guide: in British,
// "We saw the girls' looks closed. So whenever its keys make a sound speech, it's read by those.
import ./cells { Cell, Sight }
import ./context { char_at, is_blank, is_in_word, is_letter, run_start }
import ./doubts { looks_like_sentence_end }
import ./draft { Draft }
import ./edges { keys_until }
import ./keeping { at_rest }
import ./leans { family_in, family_of, is_free_single, looks_like_apostrophe, looks_like_closer }
import ./marks { mark_over }
import ./nesting { Quotation }
import ./passages { is_in_passage, paragraphs_and_next }
import ./reading { Reading, reading_of }
import ./sights { with_sights }
import ./spans { Span, grown }
import ./styles { Style }
import ./ways { Way }
import ./weighing { retaken, weighed }

// `edited` has just had this span of its source put in, which may itself interrupt a speech.
pub fn as_meant(take edited: Draft, added: Span, is_interruption: Bool) -> Draft {
  claim result.source.map(at_rest) == (old edited).source.map(at_rest)

  unweighed = copy edited.cleanup.reading
  draft = weighed(edited, added)
  if speech_to_reread(draft, unweighed, added, is_interruption) is some(speech)
      and speech.reread() is some(best)
      and best != speech.cells {
    return retaken(draft, speech.offset, best)
  }

  draft
}

// The speech that this edit goes on with, if it has been interrupted, and the edit may change how
// it's best read. Rereading is slow, so the cheap tests come first.
fn speech_to_reread(
  draft: Draft,
  unweighed: Reading,
  added: Span,
  is_interruption: Bool,
) -> Speech? {
  keys = try interrupted_keys(draft.source, added)
  latest = latest_quotes(draft.source, added)
  last_quote = latest.end - 1

  // Most keys are too far from a quote to bear on it.
  is_retaken = draft.cleanup.reading != unweighed
  is_near = draft.source[latest.start..added.start].count(cell => is_blank(cell.char)) <= 2
  if not (is_near or is_retaken or is_interruption) { return none }

  // A quotation that she has corrected is still copy.
  quoted = quoted_span(draft, keys, latest)
  if quoted.start < keys.start and draft.source[keys.start].follows_speech { return none }

  // The key after a quote settles it. And a letter that she broke off to mend may be all that was
  // wrong with the speech.
  speech = Speech(draft, keys, quoted, added, is_interruption)
  is_due = keys.start <= quoted.start < last_quote
    and (last_quote + 1 == added.start
      or (is_interruption
        and (speech.is_in_doubt() or is_in_passage(draft.cleanup.unset, last_quote))))
  if is_due or is_retaken or speech.is_changed_by_key() { speech } else { none }
}

// All that she has typed here, up to the end of `added`. It's none unless that was interrupted.
fn interrupted_keys(cells: [Cell], added: Span) -> Span? {
  keys = try keys_until(cells, added.end)
  if added.start < added.end and is_interrupted(cells, keys) { keys } else { none }
}

fn is_interrupted(cells: [Cell], span: Span) -> Bool {
  cells[span.start..span.end].any(cell => cell.is_interrupted)
}

// What was just added, up to its last quote. If it has none, it's the last quote before that.
fn latest_quotes(cells: [Cell], added: Span) -> Span {
  last = cells[..added.end].find_last_where(cell => family_of(cell.char) is not none)
    else panic("only a quote is noted as interrupted")
  Span { start: min(last, added.start), end: last + 1 }
}

// It takes in the quotations that her latest quotes belong with, as they're read now or by her
// keys.
fn quoted_span(draft: Draft, keys: Span, latest: Span) -> Span {
  keyed = reading_of(as_pasted(draft.source, keys)).quotations
  grown(latest, (draft.cleanup.reading.quotations + keyed).sorted_by(one => one.start))
}

fn as_pasted(take cells: List<Cell>, span: Span) -> List<Cell> {
  for edit cell in cells[span.start..span.end] {
    cell = Cell { ..cell, is_answer: false, taken_as: none, is_doubted: false, sight: none }
  }

  cells
}

// `span` is the speech so far, and ends with what was just `added`. Both are among `cells`, which
// are the paragraphs round it, and begin at `offset` in the copy.
type Speech {
  cells: [Cell],
  offset: Int,
  span: Span,
  added: Span,
  is_interruption: Bool,
  style: Style,
}

// It's the part of her `keys` from where `quoted` begins.
fn Speech.new(
  draft: Draft,
  keys: Span,
  quoted: Span,
  added: Span,
  is_interruption: Bool,
) -> Speech {
  Span { start, end } =
    paragraphs_and_next(draft.source, Span { start: quoted.start, end: max(quoted.end, keys.end) })
  Speech {
    cells: draft.source[start..end],
    offset: start,
    span: Span { start: max(quoted.start, keys.start), end: keys.end }.counted_from(start),
    added: added.counted_from(start),
    is_interruption,
    style: draft.style,
  }
}

// Whether it looks wrong as it's read now, or has a key that a paste would read another way.
fn Speech.is_in_doubt(self) -> Bool {
  current = Way(@cells)
  @has_fault(current)
    or oddities(current) > 0
    or @cells[@span.start..@span.end].any(cell => cell.is_answer)
}

fn Speech.is_changed_by_key(self) -> Bool {
  pasted = as_pasted(@cells, @span)
  Way(pasted).roles() != Way(pasted[..@added.start] + pasted[@added.end..]).roles()
}

// Its cells with the speech read by its keys, or none if it's better as it is.
fn Speech.reread(self) -> List<Cell>? {
  if not is_interrupted(@cells, @span) { return none }
  (current, pasted) = (Way(@cells), @in_place(as_pasted(@cells, @span)))
  fault = @faults_in(pasted).max() else return @preferred(pasted, current)
  answered = @in_place(@as_answered(pasted))
  is_finished = answered.quotations.any(one => one.end >= @added.start and @surely_closes(one))
  if is_finished and not @has_fault(answered) { return @preferred(answered, current) }

  // The fault may be in an earlier speech, which she finished with the quotes that she saw.
  next = try current.quotations.first_where(one => one.depth == 0 and fault < one.start < @span.end)
  Speech { ..self, span: Span { start: next.start, end: @span.end } }.reread()
}

// Typed in one go, a quotation that has no other end is closed by the mark that's shown for it.
fn Speech.as_answered(self, pasted: Way) -> List<Cell> {
  var answered = as_pasted(@cells, @span)
  for at in @span.start..@span.end { answered[at].is_answer = @cells[at].is_answer }
  for one in pasted.quotations {
    if one.is_closed or one.start < @span.start { continue }
    shown = family_in(@style.sign_for(:opening(one.depth)).text)
    for at in one.start + 1..min(one.end + 1, @span.end) {
      if family_of(@cells[at].char) == shown { answered[at].is_answer = true }
    }
  }

  answered
}

// What pasting this version of the speech here would give. The copy round it may have been taken as
// it is only because the speech was open, and is then better read afresh.
fn Speech.in_place(self, version: [Cell]) -> Way {
  around = (@cells[..@span.start] + @cells[@span.end..]).map(cell => Cell { ..cell, sight: none })
  afresh = as_pasted(around, Span { start: 0, end: around.size })
  way = @pasted_into(around, version)
  if afresh == around or @flaws(way) == (0, 0) { return way }
  other = @pasted_into(afresh, version)
  if @flaws(other) < @flaws(way) { other } else { way }
}

fn Speech.pasted_into(self, around: [Cell], version: [Cell]) -> Way {
  noted = with_sights(Draft(around, @style))
  cells = noted[..@span.start] + version[@span.start..@span.end] + noted[@span.start..]
  Way(weighed(Draft(cells, @style), @span).source)
}

// The places of its strays, of its quotes that close the copy's quotations, and of those that it
// leaves open. One that was only just opened begins another speech.
fn Speech.faults_in(self, way: Way) -> List<Int> {
  var places = way.marks.filter(mark => mark.role is :stray(_)).map(mark => mark.start)
  for one in way.quotations {
    if one.is_closed and one.start < @span.start { places.push(one.end - 1) }
    if not one.is_closed and one.start < @added.start { places.push(one.start) }
  }

  places.filter(at => @span.start <= at < @span.end)
}

fn Speech.has_fault(self, way: Way) -> Bool { not @faults_in(way).is_empty() }

fn Speech.flaws(self, way: Way) -> (Int, Int) { (way.fault_count(), @faults_in(way).size) }

fn Speech.surely_closes(self, one: Quotation) -> Bool {
  one.is_closed and one.end <= @span.end and not looks_like_apostrophe(@cells, one.end - 1)
}

fn Speech.preferred(self, keyed: Way, current: Way) -> List<Cell>? {
  if keyed.is_read_like(current) {
    is_surer = @guess_count(keyed) < @guess_count(current)
    return @with_sights_kept(if is_surer { keyed } else { current })
  }

  is_better = if @flaws(keyed) != @flaws(current) {
    @flaws(keyed) < @flaws(current)
  } else {
    not (@may_be_correction(keyed, current)
      or @upsets_copy(keyed, current)
      or keeps_possessive(current, keyed))
  }

  if is_better { @with_sights_kept(keyed) } else { none }
}

fn Speech.guess_count(self, way: Way) -> Int {
  way.marks.count(mark => mark.is_guess and @span.start <= mark.start < @span.end)
}

// A ' after the last word of the text may be a possessive that she came back to add, or a closing
// quote that she has typed again. Any further key shows that the speech goes on.
fn Speech.may_be_correction(self, keyed: Way, current: Way) -> Bool {
  is_possessive = @is_interruption
    and @added.start == @span.end - 1
    and looks_like_apostrophe(@cells, @span.end - 1)
  @may_end_in_word() and (is_possessive or oddities(keyed) > oddities(current))
}

fn Speech.may_end_in_word(self) -> Bool {
  family_of(@cells[@span.end - 1].char) == :single and is_letter(char_at(@cells, @span.end - 2))
}

// Whether it changes a mark before the speech, or runs on past it a quotation that she has closed.
fn Speech.upsets_copy(self, keyed: Way, current: Way) -> Bool {
  keyed.roles(before: @span.start) != current.roles(before: @span.start)
    or current.quotations.any(closed => {
      @surely_closes(closed)
        and keyed.quotations.any(one => one.start == closed.start and one.end > @span.end)
    })
}

// What she saw of a mark that has now changed mustn't bring it back at her next edit, unless her
// last key turns out to be the apostrophe of "it's".
fn Speech.with_sights_kept(self, way: Way) -> List<Cell> {
  var cells = way.cells
  for at in @span.start..@span.end {
    sight = @cells[at].sight else continue
    cells[at].sight = if mark_over(way.marks, at)?.role == sight.role {
      sight
    } else if @may_end_in_word() {
      Sight { ..sight, is_paired: false }
    } else {
      none
    }
  }

  cells
}

// Its quotes in the middle of a word, and its apostrophes that look like closing quotes.
fn oddities(way: Way) -> Int {
  way.marks.count(mark => {
    if mark.role.is_quote() { return is_in_word(way.cells, mark.start) }
    mark.role == :apostrophe(:trailing) and looks_like_closer(way.cells, mark.start)
  })
}

// Whether this way keeps a ' after an s an apostrophe where the other doesn't, and loses no mark by
// that. If each keeps one, a quotation isn't drawn out past the end of a sentence.
fn keeps_possessive(way: Way, other: Way) -> Bool {
  (kept, lost) = (possessives_kept(way, other), possessives_kept(other, way))
  way.marks.size >= other.marks.size
    and oddities(way) <= oddities(other)
    and (kept > lost or (kept == lost > 0 and quoted_sentences(way) < quoted_sentences(other)))
}

// How many of the other way's quotations this one doesn't close at their ' after an s. One that she
// opened with a pair is meant to end with one.
fn possessives_kept(way: Way, other: Way) -> Int {
  other.quotations.count(one => {
    at = run_start(way.cells, one.end, char => family_of(char) == :single)
    one.is_closed
      and char_at(way.cells, at - 1) is 's' | 'S'
      and mark_over(way.marks, at)?.role == :apostrophe(:trailing)
      and way.quotations.any(same => same.start == one.start)
      and not (is_free_single(way.cells, one.start) and is_free_single(way.cells, one.start + 1))
  })
}

fn quoted_sentences(way: Way) -> Int {
  var count = 0
  for one in way.quotations {
    for at in one.start..one.end {
      if looks_like_sentence_end(way.cells, at) { count += 1 }
    }
  }

  count
}
