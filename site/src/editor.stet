// The page's state: the draft, and what's selected in it.
import ./cells { cells_of }
import ./draft { Draft, Span }
import ./sample { sample }
import ./styles { Style }
import ./typing { Edited, change_between, is_pending, type_in, without_pending }

pub const field_id = "copy"

pub var current = Draft(cells_of(sample), :american)
pub live text = @current.text()

var selected = Span { start: 0, end: 0 }

// The field now holds `typed`, and has its caret after this many characters.
pub fn take_input(typed: Str, caret: Int) {
  change = change_between(@text, @selected, typed, caret)
  show(type_in(@current, change))
}

pub fn select(span: Span) {
  if span == @selected { return }
  @selected = span
}

// Lets the cleanup have a space that was held for the caret's sake.
pub fn finish_typing() {
  if @current.source.any(is_pending) {
    @current = Draft(without_pending(@current.source), @current.style)
  }
}

pub fn switch_style(style: Style) { @current = @current.in_style(style) }

fn show(take edited: Edited) {
  @selected = Span { start: edited.caret, end: edited.caret }
  @current = edited.draft
  Window.place_caret(field_id, @text.first_chars(@selected.end))
}
