// Works out what was done in a text field, from its old text and its new.
import ./spans { Span }

// `text` takes the place of a span of what's shown. It's in one go with the last key, unless the
// caret has been moved or something else has been done since.
pub data Change { span: Span, text: Text, is_in_one_go: Bool = false }

// A field only reports its new text. Where several changes could explain that, the caret and what
// was selected beforehand say which it was. Positions count characters.
pub fn change_between(before: Str, selected: Span, after: Str, caret: Int) -> Change {
  rest = after[after.first_chars(caret).size..]
  tail = before.common_suffix(rest).size
  (removed, added) = (before[..before.size - tail], after[..after.size - tail])
  end = removed.char_count()
  shared = removed.common_prefix(added).char_count()
  was_selected = selected.start < selected.end and selected.end == end
  start = if was_selected { min(shared, selected.start) } else { shared }
  Change { span: Span { start, end }, text: added[added.first_chars(start).size..] }
}
