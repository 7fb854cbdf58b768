// The text itself, which is an ordinary textarea with highlights drawn behind it.
import browser
import ./editor
import ./galley { Run, lines_of }
import ./spans { Span }

pub view Sheet(shows_highlights: Bool) {
  // While an accent or an input method is at work, the field's text is left to the browser.
  var composing: Text? = none

  // What's being moved by a drag. It's left in the field until it has been dropped, since setting
  // the text in between would lose the place where it was to go.
  var dragged: Span? = none

  fn read_input(input: InputEvent?) {
    field = find_field() else return
    @composing = if input?.is_composing == true { field.value } else { none }
    (kind, caret) = (input?.input_type else "", selection_in(field).end)
    if kind == "insertFromDrop" and @dragged is some(dragged) {
      editor.take_drop(dragged, field.value, caret)
    } else if @composing is none {
      is_paste = kind is "insertFromPaste" | "insertFromDrop" | "insertFromYank"
      editor.take_input(field.value, caret, is_paste)
    }

    @dragged = none
  }

  fn read_clip() {
    read_selection()
    editor.clip_selection()
  }

  fn read_selection() {
    field = find_field() else return
    if field.matches(":focus") and field.value == editor.text { editor.select(selection_in(field)) }
  }

  // The browser's own history knows nothing of the draft, so its Edit menu gets ours.
  fn before_input(handle: EventHandle) {
    input = input_event(handle) else return

    // A keyboard may select what it's about to replace, and that isn't the editor's selection.
    if input.input_type != "insertReplacementText" { read_selection() }
    match input.input_type {
      "historyUndo" => editor.go_back()
      "historyRedo" => editor.go_forward()
      "deleteByDrag" => @dragged = editor.selected
      else => return
    }

    input.prevent_default()
  }

  // The browser puts the caret at the end if the text is set while the field doesn't have the
  // focus.
  fn restore_selection() {
    field = find_field() else return
    if field.value == editor.text and selection_in(field) != editor.selected {
      select_in(field, editor.selected)
    }
  }

  // A click chooses a mark even if the caret was already there.
  fn read_click() {
    read_selection()
    editor.take_caret_as_shown()
    editor.choose_at_caret()
  }

  fn read_key(key: Str) {
    if key is "ArrowRight" | "ArrowDown" | "End" | "PageDown" { editor.take_caret_as_shown() }
  }

  <div class="sheet">
    <div class="galley" class.is-off={not shows_highlights} aria-hidden="true">
      if @composing is some(unfinished) { {unfinished} } else { <Galley/> }
    </div>
    <textarea
      id={editor.field_id}
      aria-label="Text"
      placeholder="Type or paste your copy here."
      spellcheck="false"
      value={@composing else editor.text}
      on.mount={document.on_selectionchange(_ => read_selection())}
      on.beforeinput={before_input(event.handle)}
      on.input={read_input(input_event(event.handle))}
      on.compositionend={read_input(none)}
      on.copy={read_clip()}
      on.cut={read_clip()}
      on.dragstart={read_clip()}
      on.dragend={@dragged = none}
      on.keydown={read_key(event.key)}
      on.pointerup={read_click()}
      on.focus={restore_selection()}
      on.blur={editor.finish_typing()}
    ></textarea>
  </div>
}

view Galley() {
  live lines = lines_of(editor.current, editor.all_queries, editor.chosen)

  for index, runs in @lines key index { <Line runs={runs}/> }
}

view Line(runs: [Run]) {
  <div class="line">
    for index, run in runs key index {
      look = run.look
      <span
        id={if look.is_chosen { "chosen" } else { none }}
        data-ink={look.ink?.name}
        class.quoted={look.depth == 1}
        class.nested={look.depth > 1}
        data-flag={look.flag}
        class.fault={look.is_fault}
        class.left-open={look.is_left_open}
        class.chosen={look.is_chosen}
      >
        {run.text}
      </span>
    }
  </div>
}

fn input_event(handle: EventHandle) -> InputEvent? { browser.event_of(handle)?.as<InputEvent>() }

fn find_field() -> HTMLTextAreaElement? {
  document.get_element_by_id(editor.field_id)?.as<HTMLTextAreaElement>()
}

// The browser counts UTF-16 units, and a draft counts characters.
fn selection_in(field: HTMLTextAreaElement) -> Span {
  text = field.value
  Span {
    start: String.slice(text, 0, field.selection_start).char_count(),
    end: String.slice(text, 0, field.selection_end).char_count(),
  }
}

fn select_in(field: HTMLTextAreaElement, span: Span) {
  text = field.value
  field.set_selection_range(
    String.length(text.first_chars(span.start)),
    String.length(text.first_chars(span.end)),
  )
}
