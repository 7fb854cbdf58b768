// The page's state: the draft, its history, and what's selected in it.
import storage
import extra/undo
import widgets/toasts
import ./aiming { aimed }
import ./cells { Cell, as_saved, cells_of, is_pending, text_of }
import ./changes { Change, change_between }
import ./clips { Clip, clip_of, dragged }
import ./draft { Draft }
import ./edits { Edited, put, put_at_held_space }
import ./held_spaces { without_pending }
import ./marks { Mark }
import ./placing { given_back, is_stop_mark, placed_by_hand }
import ./queries { queries_of }
import ./sample { sample }
import ./signs { Sign }
import ./snapshot { Snapshot, snapshot_of }
import ./spans { Span }
import ./styles { Style }
import ./typing { joins_hyphens, paste_in, type_in, typed_sign }

pub const field_id = "copy"

live saved = storage.slot("draft", Snapshot { text: sample }, on.outside_change: follow_other_tab())

pub var current: Draft = @saved.value.restored()
pub live text = @current.text()
pub live all_queries = queries_of(@current)

pub var selected = Span { start: 0, end: 0 }

// Where the typing stands, which can be more than the caret shows. It's idle once the caret moves.
type Typing =
  | idle
  // The last edit ended here in the source. If it typed a key or a word, the next is in one go.
  | after_edit(source_at: Int, was_typed: Bool)
  // She has left the text, and a space that was held here in the source has been let go.
  | at_held_space(source_at: Int)

fn Typing.edit_end(self) -> Int? {
  if self is :after_edit(source_at, _) { source_at } else { none }
}

fn Typing.is_in_one_go(self) -> Bool { self is :after_edit(_, was_typed) and was_typed }

var typing = Typing.idle

// The chosen mark is known by where it starts in the source, which is the same in every style.
var chosen_start: Int? = none

pub live chosen: Mark? = @current.marks()
  .first_where(mark => { mark.start == @chosen_start and @current.is_visible(mark) })

data Version { snapshot: Snapshot, caret: Int }

var history = undo.History<Version>.new(max_steps: 200)
pub live can_undo = @history.can_undo()
pub live can_redo = @history.can_redo()

// Keys that follow each other within this time, in one place, are undone together.
const burst_gap = 1s
var last_key_at: Moment? = none
pub live is_typing = @last_key_at is not none

var clip: Clip? = none

// The field now holds `typed`, and has its caret after this many characters.
pub fn take_input(typed: Str, caret: Int, is_paste: Bool) {
  change = Change {
    ..change_between(@text, @selected, typed, caret),
    is_in_one_go: @typing.is_in_one_go(),
  }

  // A clip or a proper mark may look just like what it replaces, and still be set by hand.
  if is_paste and @clip is some(clip) and clip.is_pasted_as(change.text) {
    show(put_at(change.span, clip.source))
    return
  }

  if typed == @text and typed_sign(change.text) is none { return }
  is_key = change.text.char_count() + change.span.end - change.span.start == 1
    or joins_hyphens(@current, @selected, change)
  edited = aimed(@current, @selected, @typing.edit_end(), change, (draft, selection, made) => {
    if is_paste { paste_in(draft, made) } else { type_in(draft, selection, made) }
  })

  show(edited, is_key: is_key, was_typed: not is_paste and not change.text.trim().has(' '))
}

fn put_at(span: Span, cells: [Cell]) -> Edited {
  change = Change { span, text: text_of(cells) }
  aimed(
    @current,
    @selected,
    @typing.edit_end(),
    change,
    (draft, _, made) => put(draft, made.span, cells),
  )
}

// The field now holds `typed`, since a copy of this span was dropped just before the caret.
pub fn take_drop(span: Span, typed: Str, caret: Int) {
  show(dragged(@current, span, change_between(@text, @selected, typed, caret).span.end))
}

pub fn clip_selection() {
  if @selected.start < @selected.end { @clip = clip_of(@current, @selected) }
}

pub fn insert(sign: Sign) {
  cells = cells_of(sign.text, hand: sign)
  if @typing is :at_held_space(source_at) {
    show(put_at_held_space(@current, source_at, cells))
  } else {
    show(put_at(@selected, cells))
  }

  Window.focus(field_id)
}

// A textarea can't hold a carriage return.
pub fn start_over(copy_text: Str) {
  source = cells_of(copy_text.replace("\r\n", "\n").replace("\r", "\n"))
  show(Edited { draft: @current.with_source(source), caret: 0 })
  choose_nothing()
}

pub fn select(span: Span) {
  if span == @selected { return }
  note_selection(span)
  @last_key_at = none
  choose_at_caret()
}

// A click or an arrow key means the place that's shown, even if the caret is there already.
pub fn take_caret_as_shown() {
  if @typing is :after_edit(_, _) { @typing = :idle }
}

pub fn choose_at_caret() { @chosen_start = @current.mark_at(@selected)?.start }

// Lets the cleanup have a space that was held for the caret's sake.
pub fn finish_typing() {
  pending = @current.source.find_where(is_pending) else return
  span = @current.source_span(@selected)
  @current = @current.with_source(without_pending(@current.source))

  // The mark takes the space in, so a caret that was just after the space stays before the mark.
  start = if span.start == pending + 1 { pending } else { span.start }
  end = if span.end == pending + 1 { pending } else { span.end }
  note_selection(Span { start: @current.shown_at(start), end: @current.shown_at(end) })
  if span.start == span.end { @typing = :at_held_space(span.end) }
}

pub fn switch_style(style: Style) { switch_to(@current.in_style(style)) }

pub fn switch_moving(is_on: Bool) { switch_to(@current.moving_stops(is_on)) }

fn switch_to(take switched: Draft) {
  caret = @current.source_span(@selected).end
  keep(switched)
  rest_caret(caret)
}

fn choose(mark: Mark) {
  @chosen_start = mark.start
  Window.scroll_into_view("chosen")
}

pub fn go_to(mark: Mark) {
  place_caret(@current.shown_span(mark).end)
  Window.focus(field_id)
  choose(mark)
}

pub fn choose_nothing() { @chosen_start = none }

pub fn step_by(step: Int) {
  if @current.mark_beside(@chosen, @selected.end, step) is some(mark) { choose(mark) }
}

pub fn set_by_hand(sign: Sign) {
  mark = @chosen else return
  if not is_stop_mark(mark) {
    revise(@current.set_by_hand(mark, sign), mark.start)
  } else if placed_by_hand(@current, mark, sign) is some(placed) {
    revise(placed.draft, placed.at)
  } else {
    toasts.show(
      "Putting it there would upset another mark, in some style. Set that one by hand first.",
      kind: :error,
    )
  }
}

pub fn release() {
  mark = @chosen else return
  if is_stop_mark(mark) {
    placed = given_back(@current, mark)
    revise(placed.draft, placed.at)
  } else {
    revise(@current.released(mark), mark.start)
  }
}

// A mark that's read again may take in more or fewer of the spaces round it.
fn revise(take revised: Draft, start: Int) {
  keep(revised)
  rest_caret(start)
  near = @current.marks().filter(mark => (mark.start - start).abs() <= 1)
  @chosen_start = near.min_by(mark => (mark.start - start).abs())?.start
}

fn show(take edited: Edited, is_key: Bool = false, was_typed: Bool = false) {
  keep(edited.draft, is_key: is_key)
  place_caret(edited.caret)
  if edited.source_caret is some(source_at) { @typing = :after_edit(source_at, was_typed) }
  choose_at_caret()
}

// Notes where the caret is in the source, without taking the focus back to the text.
fn rest_caret(source_at: Int) {
  at = @current.shown_at(source_at)
  note_selection(Span { start: at, end: at })
}

fn note_selection(span: Span) {
  @selected = span
  @typing = :idle
}

fn place_caret(at: Int) {
  note_selection(Span { start: at, end: at })
  Window.place_caret(field_id, @text.first_chars(at))
}

fn keep(take changed: Draft, is_key: Bool = false) {
  is_set_alike = changed.style == @current.style and changed.moves_stops() == @current.moves_stops()
  is_same = is_set_alike
    and changed.source.size == @current.source.size
    and changed.source.map(as_saved) == @current.source.map(as_saved)
  if is_same {
    @current = changed
    return
  }

  is_in_burst = is_key and @last_key_at is some(then) and Clock.now() - then < burst_gap
  if not is_in_burst { @history.record(this_version()) }
  @last_key_at = if is_key { Clock.now() } else { none }
  @current = changed
  @saved.set(snapshot_of(@current))
}

fn this_version() -> Version {
  Version { snapshot: snapshot_of(@current), caret: @selected.end }
}

pub fn go_back() {
  var version = this_version()
  if @history.undo(edit version) { restore(version) }
}

pub fn go_forward() {
  var version = this_version()
  if @history.redo(edit version) { restore(version) }
}

fn restore(version: Version) {
  @current = version.snapshot.restored()
  @last_key_at = none
  @saved.set(version.snapshot)
  place_caret(min(version.caret, @current.shown().size))
  choose_at_caret()
}

// An Undo here would erase what the other tab did.
fn follow_other_tab() {
  @history.clear()
  @last_key_at = none
  @current = @saved.value.restored()
  note_selection(Span { start: 0, end: 0 })
  choose_nothing()
}
