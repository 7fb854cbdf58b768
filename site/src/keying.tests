// Helpers that edit a draft as the page would, with no browser.
import ./aiming { aimed }
import ./changes { Change, change_between }
import ./draft { Draft }
import ./edits { Edited }
import ./held_spaces { without_pending }
import ./spans { Span }
import ./typing { paste_in, type_in }

// Types one character, or pastes several. That's in one go with any edit that `edited` came from.
fn entered(edited: Edited, selected: Span, reported: Change) -> Edited {
  change = Change { ..reported, is_in_one_go: edited.source_caret is not none }
  aimed(edited.draft, selected, edited.source_caret, change, (draft, selection, made) => {
    if made.text.char_count() > 1 { paste_in(draft, made) } else { type_in(draft, selection, made) }
  })
}

// She selects this span, or puts the caret there, and enters the text.
pub fn entered_over(draft: Draft, span: Span, text: Str) -> Edited {
  entered(Edited { draft, caret: span.end }, span, Change { span, text })
}

// Presses keys at the caret as a field would report them, where < is Backspace, > is Delete, and =
// is a hyphen on a keyboard that makes a dash of two.
pub fn keyed(take edited: Edited, keys: Str) -> Edited {
  for key in keys.chars {
    before = edited.draft.text()
    passed = before.first_chars(edited.caret)
    head = match key {
      '<' => "{before.first_chars(edited.caret - 1)}"
      '>' => "{passed}"
      '=' => if passed.strip_suffix("-") is some(rest) { "{rest}—" } else { "{passed}-" }
      else => "{passed}{key}"
    }

    after = head + before[before.first_chars(edited.caret + if key == '>' { 1 } else { 0 }).size..]
    selected = Span { start: edited.caret, end: edited.caret }
    edited = entered(edited, selected, change_between(before, selected, after, head.char_count()))
  }

  edited
}

// She leaves the text, so any held space is let go.
pub fn left_alone(draft: Draft) -> Draft { draft.with_source(without_pending(draft.source)) }
