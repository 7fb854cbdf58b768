// The text that's being edited.
//
// A draft keeps the copy as it was typed or pasted, and shows its cleanup. An edit to what's shown
// is traced back and made in the copy. So a mark is read afresh as the words round it change, and
// switching styles loses nothing.
import ./cells { Cell, cells_of, finished, is_protected, text_of }
import ./cleanup { Cleanup, clean }
import ./marks { Mark }
import ./reading { reading_of }
import ./setting { positions_are_tracked }
import ./signs { Sign }
import ./styles { Style }
import ./context { char_at, is_space }

pub type Draft {
  pub readonly source: List<Cell>,
  pub readonly style: Style,
  pub readonly cleanup: Cleanup,
}
  claim @cleanup == clean(@source, @style)
  claim @cleanup.reading == reading_of(@source)
  claim @cleanup.setting.tracks(@source)
  claim @cleanup.setting.cells.map(finished).filter(is_protected)
    == @source.map(finished).filter(is_protected)

pub fn Draft.new(take source: List<Cell>, style: Style) -> Draft {
  cleanup = clean(source, style)
  Draft { source, style, cleanup }
}

pub fn Draft.shown(self) -> [Cell] { @cleanup.setting.cells }

pub fn Draft.text(self) -> Text { text_of(@shown()) }

pub fn Draft.marks(self) -> [Mark] { @cleanup.reading.marks }

pub fn Draft.in_style(self, style: Style) -> Draft {
  claim result.style == style and result.source == @source
  claim result.cleanup.reading == @cleanup.reading

  Draft(@source, style)
}

// A range of cells, in the source or in what's shown.
pub data Span { start: Int, end: Int }

pub fn Draft.shown_at(self, source_at: Int) -> Int { @cleanup.setting.position_of(source_at) }

// "No space" is shown by the punctuation after it, so that there's something to click.
pub fn Draft.shown_span(self, mark: Mark) -> Span {
  start = @shown_at(mark.start)

  // The dash of "I –" may have taken the place of the space before it.
  if mark.role == :broken_off and start == @shown_at(mark.end) {
    return Span { start: start - 1, end: start }
  }

  is_added_space = mark.start == mark.end and is_space(char_at(@shown(), start))
  is_one_cell = is_added_space or mark.role == :by_hand(:no_space)
  Span { start, end: if is_one_cell { start + 1 } else { @shown_at(mark.end) } }
}

pub fn Draft.is_visible(self, mark: Mark) -> Bool {
  span = @shown_span(mark)
  span.start < span.end and mark.role != :by_hand(:pending_space)
}

// The mark that a selection lies in. A caret between two marks is in the first.
pub fn Draft.mark_at(self, selected: Span) -> Mark? {
  @marks().first_where(mark => {
    span = @shown_span(mark)
    span.start <= selected.start and selected.end <= span.end and @is_visible(mark)
  })
}

// The mark after or before the chosen one, or else the caret. It wraps round at the ends.
pub fn Draft.mark_beside(self, chosen: Mark?, caret: Int, step: Int) -> Mark? {
  visible = @marks().filter(mark => @is_visible(mark))
  if visible.is_empty() { return none }
  passed = visible.count(mark => @shown_at(mark.start) < caret)
  from = visible.find_where(mark => mark == chosen) else if step > 0 { passed - 1 } else { passed }
  visible[(from + step).floor_mod(visible.size)]
}

// The source of a span of what's shown. A sign can't be split, so part of one stands for it all.
pub fn Draft.source_span(self, shown: Span) -> Span {
  require 0 <= shown.start <= shown.end <= @shown().size
  claim @is_level(result.start, shown.start) and @is_level(result.end, shown.end)

  end = @source_at(@sign_end(shown.end))
  if shown.start < shown.end { return Span { start: @source_at(shown.start), end } }

  // A caret in a sign goes to the side of it that it seems to be on.
  is_before = is_space(char_at(@shown(), shown.start - 1))
  at = if is_before { @source_at(shown.start) } else { end }
  Span { start: at, end: at }
}

// Whether these two places have as many letters and hand-set marks before them.
pub spec fn Draft.is_level(self, source_at: Int, shown_at: Int) -> Bool {
  0 <= source_at <= @source.size
    and 0 <= shown_at <= @shown().size
    and @source[..source_at].count(is_protected) == @shown()[..shown_at].count(is_protected)
}

fn Draft.sign_end(self, shown_at: Int) -> Int {
  proved require 0 <= shown_at <= @shown().size
  claim shown_at <= result <= @shown().size
  claim @shown()[..result].count(is_protected) == @shown()[..shown_at].count(is_protected)

  (shown, origins) = (@shown(), @cleanup.setting.origins)
  var end = shown_at
  while 0 < end < shown.size and not is_protected(shown[end]) and origins[end] == origins[end - 1] {
    end += 1
  }

  end
}

// Where a space before punctuation is hidden, the position is the one next to the word.
fn Draft.source_at(self, shown_at: Int) -> Int {
  proved require 0 <= shown_at <= @shown().size
  claim @is_level(result, shown_at)

  origin = @cleanup.setting.origins.get(shown_at) else @source.size
  hidden = @marks().first_where(mark => {
    mark.role is :thin_gap | :colon_gap and mark.end == origin and @shown_at(mark.start) == shown_at
  })

  start = hidden?.start else return origin
  if not (0 <= start <= @source.size) { panic("a mark is outside its text") }
  proof positions_are_tracked(@cleanup.setting, @source, start)
  start
}

pub fn Draft.spliced(self, span: Span, cells: [Cell]) -> Draft {
  claim result.source == @source[..span.start] + cells + @source[span.end..]

  Draft(@source[..span.start] + cells + @source[span.end..], @style)
}

pub fn Draft.set_by_hand(self, mark: Mark, sign: Sign) -> Draft {
  require mark.start <= mark.end
  claim result.source.get(mark.start)?.hand == sign
  claim every at, char in sign.text.char_list() {
    result.source.get(mark.start + at) is some(cell) and cell.char == char and cell.hand == sign
  }

  claim @keeps_around(mark, sign == :no_space, result)

  (span, typed, next) = @take_apart(mark, sign == :no_space)
  var chosen = cells_of(sign.text, hand: sign) + next
  chosen[0].hand = sign
  chosen[0].replaced = typed
  @spliced(span, chosen)
}

// Gives a mark that was set by hand back to the cleanup.
pub fn Draft.released(self, mark: Mark) -> Draft {
  require mark.start <= mark.end
  claim @keeps_around(mark, false, result)

  (span, typed, next) = @take_apart(mark, false)
  @spliced(span, cells_of(typed) + next)
}

// Whether the copy on each side of a mark is unchanged, but for a cell that records "no space."
spec fn Draft.keeps_around(self, mark: Mark, needs_next: Bool, after: Draft) -> Bool {
  end = if needs_next or mark.role == :by_hand(:no_space) { mark.end + 1 } else { mark.end }
  moved = end + after.source.size - @source.size
  0 <= mark.start <= end <= @source.size
    and mark.start <= moved
    and after.source[..mark.start] == @source[..mark.start]
    and after.source[moved..] == @source[end..]
}

pub fn Draft.as_shown(self, mark: Mark) -> Text {
  span = @shown_span(mark)
  text_of(@shown()[span.start..span.end])
}

// What a mark was when it was typed or pasted.
pub fn Draft.as_typed(self, mark: Mark) -> Text {
  if mark.role is :by_hand(_) and @source[mark.start].replaced is some(typed) { return typed }
  text_of(@source[mark.start..mark.end])
}

// "No space" is recorded on the cell after it, so then the span takes in that cell too, and it's
// returned to be put back.
fn Draft.take_apart(self, mark: Mark, needs_next: Bool) -> (Span, Text, List<Cell>) {
  end = if needs_next or mark.role == :by_hand(:no_space) { mark.end + 1 } else { mark.end }
  (Span { start: mark.start, end }, @as_typed(mark), cells_of(text_of(@source[mark.end..end])))
}
