// The page's state: the draft, and what's selected in it.
import storage
import ./draft { Draft, Span }
import ./marks { Mark }
import ./queries { queries_of }
import ./sample { sample }
import ./signs { Sign }
import ./snapshot { Snapshot, snapshot_of }
import ./styles { Style }
import ./typing { Edited, change_between, is_pending, type_in, without_pending }

pub const field_id = "copy"

live saved = storage.slot("draft", Snapshot { text: sample }, on.outside_change: follow_other_tab())

pub var current: Draft = @saved.value.restored()
pub live text = @current.text()
pub live all_queries = queries_of(@current)

var selected = Span { start: 0, end: 0 }

// The chosen mark is known by where it starts in the source, which is the same in every style.
var chosen_start: Int? = none

pub live chosen: Mark? = @current.marks()
  .first_where(mark => { mark.start == @chosen_start and @current.is_visible(mark) })

// The field now holds `typed`, and has its caret after this many characters.
pub fn take_input(typed: Str, caret: Int) {
  change = change_between(@text, @selected, typed, caret)
  show(type_in(@current, change))
}

pub fn select(span: Span) {
  if span == @selected { return }
  @selected = span
  choose_at_caret()
}

pub fn choose_at_caret() { @chosen_start = @current.mark_at(@selected)?.start }

// Lets the cleanup have a space that was held for the caret's sake.
pub fn finish_typing() {
  if @current.source.any(is_pending) {
    @current = Draft(without_pending(@current.source), @current.style)
  }
}

pub fn switch_style(style: Style) { keep(@current.in_style(style)) }

fn choose(mark: Mark) {
  @chosen_start = mark.start
  Window.scroll_into_view("chosen")
}

pub fn go_to(mark: Mark) {
  place_caret(@current.shown_span(mark).end)
  Window.focus(field_id)
  choose(mark)
}

pub fn choose_nothing() { @chosen_start = none }

pub fn step_by(step: Int) {
  if @current.mark_beside(@chosen, @selected.end, step) is some(mark) { choose(mark) }
}

pub fn set_by_hand(sign: Sign) {
  if @chosen is some(mark) { revise(@current.set_by_hand(mark, sign), mark) }
}

pub fn release() {
  if @chosen is some(mark) { revise(@current.released(mark), mark) }
}

// A mark that's read again may take in more or fewer of the spaces round it.
fn revise(take revised: Draft, was: Mark) {
  keep(revised)
  near = @current.marks().filter(mark => (mark.start - was.start).abs() <= 1)
  @chosen_start = near.min_by(mark => (mark.start - was.start).abs())?.start
}

fn show(take edited: Edited) {
  keep(edited.draft)
  place_caret(edited.caret)
  choose_at_caret()
}

fn place_caret(at: Int) {
  @selected = Span { start: at, end: at }
  Window.place_caret(field_id, @text.first_chars(at))
}

fn keep(take changed: Draft) {
  @current = changed
  @saved.set(snapshot_of(@current))
}

fn follow_other_tab() {
  @current = @saved.value.restored()
  @selected = Span { start: 0, end: 0 }
  choose_nothing()
}
