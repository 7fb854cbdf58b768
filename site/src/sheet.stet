// The text itself, which is an ordinary textarea.
import browser
import ./draft { Span }
import ./editor

pub view Sheet() {
  // While an accent or an input method is at work, the field's text is left to the browser.
  var composing: Text? = none

  fn read_input(is_composing: Bool) {
    field = find_field() else return
    @composing = if is_composing { field.value } else { none }
    if not is_composing { editor.take_input(field.value, selection_in(field).end) }
  }

  fn read_selection() {
    field = find_field() else return
    if field.value == editor.text { editor.select(selection_in(field)) }
  }

  <div class="sheet">
    <textarea
      id={editor.field_id}
      aria-label="Text"
      placeholder="Type or paste your copy here."
      spellcheck="false"
      value={@composing else editor.text}
      on.mount={document.on_selectionchange(_ => read_selection())}
      on.beforeinput={read_selection()}
      on.input={read_input(is_mid_composition(event.handle))}
      on.compositionend={read_input(false)}
      on.blur={editor.finish_typing()}
    ></textarea>
  </div>
}

fn is_mid_composition(handle: EventHandle) -> Bool {
  browser.event_of(handle)?.as<InputEvent>()?.is_composing else false
}

fn find_field() -> HTMLTextAreaElement? {
  document.get_element_by_id(editor.field_id)?.as<HTMLTextAreaElement>()
}

// The browser counts UTF-16 units, and a draft counts characters.
fn selection_in(field: HTMLTextAreaElement) -> Span {
  text = field.value
  Span {
    start: String.slice(text, 0, field.selection_start).char_count(),
    end: String.slice(text, 0, field.selection_end).char_count(),
  }
}
