// The text that's being edited.
//
// A draft keeps the copy as it was typed or pasted, and shows its cleanup. An edit to what's shown
// is traced back and made in the copy. So a mark is read afresh as the words round it change, and
// switching styles loses nothing. Nor does moving stops, which is done to the cleanup's result.
import ./cells { Cell, cells_of, finished, is_protected, text_of }
import ./cleanup { Cleanup, clean, twice_is_the_same_as_once }
import ./context { char_at, is_space }
import ./marks { Mark }
import ./moves { Move, caret_after, cell_after, differ_in_stops_alone, place_before }
import ./moving { Moving, is_cleanup_of, moving_of, moving_twice_is_the_same_as_once }
import ./reading { reading_of }
import ./setting { positions_are_tracked }
import ./signs { Sign }
import ./spans { Span }
import ./styles { Style }

pub type Draft {
  pub readonly source: List<Cell>,
  pub readonly style: Style,
  pub readonly cleanup: Cleanup,
  // It's none while "Move commas and periods" is off.
  pub readonly moving: Moving?,
}
  claim is_cleanup_of(@cleanup, @source, @style)
  claim @cleanup.reading == reading_of(@source)
  claim @cleanup.setting.tracks(@source)
  claim @cleanup.setting.cells.map(finished).filter(is_protected)
    == @source.map(finished).filter(is_protected)
  claim if @moving is some(moving) {
    is_cleanup_of(@cleanup, @source, @style)
      and moving_of(@source, @cleanup, @style) returns _
      and moving == moving_of(@source, @cleanup, @style)
      and differ_in_stops_alone(@cleanup.setting.cells, moving.cells)
      and (not moving.moves.is_empty() or moving.cells == @cleanup.setting.cells)
  }

pub fn Draft.new(take source: List<Cell>, style: Style, moves_stops: Bool = false) -> Draft {
  cleanup = clean(source, style)
  moving = if moves_stops { moving_of(source, cleanup, style) } else { none }
  Draft { source, style, cleanup, moving }
}

pub fn Draft.moves_stops(self) -> Bool { @moving is not none }

// Other copy, to be set in the same way.
pub fn Draft.with_source(self, take source: List<Cell>) -> Draft {
  Draft(source, @style, moves_stops: @moves_stops())
}

pub fn Draft.shown(self) -> [Cell] {
  if @moving is some(moving) { moving.cells } else { @unmoved() }
}

// What's shown, but with each stop where it was typed.
pub fn Draft.unmoved(self) -> [Cell] { @cleanup.setting.cells }

pub fn Draft.moves(self) -> [Move] {
  if @moving is some(moving) { moving.moves } else { [] }
}

pub fn Draft.text(self) -> Text { text_of(@shown()) }

pub fn Draft.marks(self) -> [Mark] {
  if @moving is some(moving) { moving.marks } else { @cleanup.reading.marks }
}

pub fn Draft.in_style(self, style: Style) -> Draft {
  claim result.style == style and result.source == @source
  claim result.cleanup.reading == @cleanup.reading and result.moves_stops() == @moves_stops()

  Draft(@source, style, moves_stops: @moves_stops())
}

pub fn Draft.moving_stops(self, is_on: Bool) -> Draft {
  claim result.moves_stops() == is_on and result.source == @source and result.style == @style
  claim differ_in_stops_alone(clean(@source, @style).setting.cells, result.shown())
  claim is_on or result.shown() == clean(@source, @style).setting.cells

  moving = if is_on { moving_of(@source, @cleanup, @style) } else { none }
  Draft { source: @source, style: @style, cleanup: @cleanup, moving }
}

// That's so with the switch on or off.
pub proof fn cleaning_what_is_shown_changes_nothing(draft: Draft) {
  claim if draft.with_source(draft.shown()) returns again { again.shown() == draft.shown() }

  twice_is_the_same_as_once(draft.source, draft.style)

  // That's enough with the switch off, and this is for when it's on.
  moving_twice_is_the_same_as_once(draft.source, draft.cleanup, draft.style)
}

// A place between a stop and a quote that have changed places is shown after both.
pub fn Draft.shown_at(self, source_at: Int) -> Int { caret_after(@moves(), @unmoved_at(source_at)) }

pub fn Draft.unmoved_at(self, source_at: Int) -> Int { @cleanup.setting.position_of(source_at) }

// From where the first of these cells of the source is shown, to just past the last.
pub fn Draft.shown_between(self, source_start: Int, source_end: Int) -> Span {
  (start, end) = (@unmoved_at(source_start), @unmoved_at(source_end))
  if start == end { return Span { start, end } }
  Span { start: cell_after(@moves(), start), end: cell_after(@moves(), end - 1) + 1 }
}

// "No space" is shown by the punctuation after it, so that there's something to click.
pub fn Draft.shown_span(self, mark: Mark) -> Span {
  span = @shown_between(mark.start, mark.end)
  start = span.start

  // The dash of "I –" may have taken the place of the space before it.
  if mark.role == :broken_off and start == span.end { return Span { start: start - 1, end: start } }

  is_added_space = mark.start == mark.end and is_space(char_at(@shown(), start))
  is_one_cell = is_added_space or mark.role == :by_hand(:no_space)
  if is_one_cell { Span { start, end: start + 1 } } else { span }
}

pub fn Draft.is_visible(self, mark: Mark) -> Bool {
  span = @shown_span(mark)
  span.start < span.end and mark.role != :by_hand(:pending_space)
}

// The mark that a selection lies in. A caret between two marks is in the first.
pub fn Draft.mark_at(self, selected: Span) -> Mark? {
  @marks().first_where(mark => {
    span = @shown_span(mark)
    span.start <= selected.start and selected.end <= span.end and @is_visible(mark)
  })
}

// The mark after or before the chosen one, or else the caret. It wraps round at the ends.
pub fn Draft.mark_beside(self, chosen: Mark?, caret: Int, step: Int) -> Mark? {
  visible = @marks().filter(mark => @is_visible(mark))
  if visible.is_empty() { return none }
  passed = visible.count(mark => @shown_between(mark.start, mark.end).start < caret)
  from = visible.find_where(mark => mark == chosen) else if step > 0 { passed - 1 } else { passed }
  visible[(from + step).floor_mod(visible.size)]
}

// The source of a span of what's shown. A stop that was moved may be on the wrong side of one end.
pub fn Draft.source_span(self, shown: Span) -> Span {
  claim if @moves().is_empty() {
    @is_level(result.start, shown.start) and @is_level(result.end, shown.end)
  }

  @source_of_unmoved(place_before(@moves(), shown.start), place_before(@moves(), shown.end))
}

// A sign can't be split, so part of one stands for it all.
fn Draft.source_of_unmoved(self, shown_start: Int, shown_end: Int) -> Span {
  require 0 <= shown_start <= shown_end <= @unmoved().size
  claim @is_level(result.start, shown_start) and @is_level(result.end, shown_end)

  end = @source_at(@sign_end(shown_end))
  if shown_start < shown_end {
    return Span { start: @source_at(@gap_start(shown_start)), end }
  }

  // A caret in a sign goes to the side of it that it seems to be on.
  is_before = is_space(char_at(@unmoved(), shown_start - 1))
  at = @speech_end(shown_start) else if is_before { @source_at(shown_start) } else { end }
  Span { start: at, end: at }
}

// A sign may have taken in the space after a speech, and the speech still goes on before that.
fn Draft.speech_end(self, shown_at: Int) -> Int? {
  proved require 0 <= shown_at <= @unmoved().size
  claim if result is some(at) { @is_level(at, shown_at) }

  for at, cell in @source {
    if cell.follows_speech and is_space(cell.char) and @unmoved_at(at) == shown_at {
      proof positions_are_tracked(@cleanup.setting, @source, at)
      return at
    }
  }

  none
}

// Whether these two places have as many letters and hand-set marks before them.
pub spec fn Draft.is_level(self, source_at: Int, shown_at: Int) -> Bool {
  0 <= source_at <= @source.size
    and 0 <= shown_at <= @unmoved().size
    and @source[..source_at].count(is_protected) == @unmoved()[..shown_at].count(is_protected)
}

fn Draft.sign_end(self, shown_at: Int) -> Int {
  proved require 0 <= shown_at <= @unmoved().size
  claim shown_at <= result <= @unmoved().size
  claim @unmoved()[..result].count(is_protected) == @unmoved()[..shown_at].count(is_protected)

  (shown, origins) = (@unmoved(), @cleanup.setting.origins)
  var end = shown_at
  while 0 < end < shown.size and not is_protected(shown[end]) and origins[end] == origins[end - 1] {
    end += 1
  }

  end
}

// The gap before a ? goes with it.
fn Draft.gap_start(self, shown_at: Int) -> Int {
  proved require 0 <= shown_at < @unmoved().size
  claim 0 <= result <= shown_at
  claim @unmoved()[..result].count(is_protected) == @unmoved()[..shown_at].count(is_protected)

  (shown, origin) = (@unmoved(), @cleanup.setting.origins[shown_at])
  gap = @cleanup.reading.marks.first_where(mark => mark.role.is_gap() and mark.end == origin)
  limit = @unmoved_at(gap?.start else return shown_at)
  var start = shown_at
  while start > max(limit, 0) and not is_protected(shown[start - 1]) { start -= 1 }
  start
}

// Where a space before punctuation is hidden, the position is the one next to the word.
fn Draft.source_at(self, shown_at: Int) -> Int {
  proved require 0 <= shown_at <= @unmoved().size
  claim @is_level(result, shown_at)

  origin = @cleanup.setting.origins.get(shown_at) else @source.size
  hidden = @cleanup.reading.marks.first_where(mark => {
    mark.role.is_gap() and mark.end == origin and @unmoved_at(mark.start) == shown_at
  })

  start = hidden?.start else return origin
  if not (0 <= start <= @source.size) { panic("a mark is outside its text") }
  proof positions_are_tracked(@cleanup.setting, @source, start)
  start
}

pub fn Draft.spliced(self, span: Span, cells: [Cell]) -> Draft {
  claim result.source == @source[..span.start] + cells + @source[span.end..]

  @with_source(@source[..span.start] + cells + @source[span.end..])
}

pub fn Draft.set_by_hand(self, mark: Mark, sign: Sign) -> Draft {
  require mark.start <= mark.end
  claim result.source.get(mark.start)?.hand == sign
  claim every at, char in sign.text.char_list() {
    result.source.get(mark.start + at) is some(cell) and cell.char == char and cell.hand == sign
  }

  claim @keeps_around(mark, sign == :no_space, result)

  (span, typed, next) = @take_apart(mark, sign == :no_space)
  var chosen = cells_of(sign.text, hand: sign) + next
  chosen[0].hand = sign
  chosen[0].replaced = typed
  @spliced(span, chosen)
}

// Gives a mark that was set by hand back to the cleanup.
pub fn Draft.released(self, mark: Mark) -> Draft {
  require mark.start <= mark.end
  claim @keeps_around(mark, false, result)

  (span, typed, next) = @take_apart(mark, false)
  @spliced(span, cells_of(typed) + next)
}

// Whether the copy on each side of a mark is unchanged, but for a cell that records "no space."
spec fn Draft.keeps_around(self, mark: Mark, needs_next: Bool, after: Draft) -> Bool {
  end = if needs_next or mark.role == :by_hand(:no_space) { mark.end + 1 } else { mark.end }
  moved = end + after.source.size - @source.size
  0 <= mark.start <= end <= @source.size
    and mark.start <= moved
    and after.source[..mark.start] == @source[..mark.start]
    and after.source[moved..] == @source[end..]
}

pub fn Draft.as_shown(self, mark: Mark) -> Text {
  span = @shown_span(mark)
  text_of(@shown()[span.start..span.end])
}

// What a mark was when it was typed or pasted, or else what an edit has since taken it as.
pub fn Draft.as_typed(self, mark: Mark) -> Text {
  taken = @source[mark.start..mark.end].filter_map(cell => cell.taken_as)
  if taken.first() is some(sign) { return sign.text }
  if mark.role is :by_hand(_) and @source[mark.start].replaced is some(typed) { return typed }
  text_of(@source[mark.start..mark.end])
}

// "No space" is recorded on the cell after it, so then the span takes in that cell too, and it's
// returned to be put back.
fn Draft.take_apart(self, mark: Mark, needs_next: Bool) -> (Span, Text, List<Cell>) {
  end = if needs_next or mark.role == :by_hand(:no_space) { mark.end + 1 } else { mark.end }
  (Span { start: mark.start, end }, @as_typed(mark), cells_of(text_of(@source[mark.end..end])))
}
