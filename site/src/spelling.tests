// The tests' own table of the marks that each style or keyboard has. It's kept apart from
// styles.stet, so that one slip can't change both.
import ./styles { Style }

pub data MarkSet { outer: (Str, Str), inner: (Str, Str), apostrophe: Str, inches: Str }

pub fn MarkSet.opening(self, depth: Int) -> Str {
  if depth % 2 == 0 { @outer.0 } else { @inner.0 }
}

pub fn MarkSet.closing(self, depth: Int) -> Str {
  if depth % 2 == 0 { @outer.1 } else { @inner.1 }
}

pub const american_marks = MarkSet {
  outer: ("“", "”"),
  inner: ("‘", "’"),
  apostrophe: "’",
  inches: "\u{2033}",
}

pub const british_marks = MarkSet { ..american_marks, outer: ("‘", "’"), inner: ("“", "”") }
pub const french_marks = MarkSet { ..british_marks, outer: ("«\u{a0}", "\u{a0}»") }

pub const double_keys = MarkSet {
  outer: ("\"", "\""),
  inner: ("'", "'"),
  apostrophe: "'",
  inches: "\"",
}

pub const single_keys = MarkSet { ..double_keys, outer: ("'", "'"), inner: ("\"", "\"") }
pub const pair_keys = MarkSet { ..double_keys, outer: ("''", "''"), inches: "''" }

// How a text would be typed, and then how each style writes it.
pub const typed_and_set = [double_keys, american_marks, british_marks, french_marks]

// What copy may come in. Its guillemets have ordinary spaces.
pub const unpaired_sets = [
  double_keys,
  single_keys,
  american_marks,
  british_marks,
  MarkSet { ..french_marks, outer: ("« ", " »") },
]

pub const copy_sets: List<MarkSet> = unpaired_sets[..] + [pair_keys]

// The plain keys for the marks that a style shows.
pub table seen_keys(style: Style) -> MarkSet {
  :american => double_keys
  :british  => single_keys
  :french   => MarkSet { ..double_keys, inner: ("\"", "\"") }
}

// In `meant`, < and > are outer quotes, ( and ) are inner ones, # is an inch mark, and every ' is
// an apostrophe. It goes on to the next of these sets after each outer quotation.
pub fn spelled(meant: Str, sets: [MarkSet]) -> Text {
  var text = "", closed = 0
  for char in meant.chars {
    marks = sets[closed % sets.size]
    match char {
      '<' => text.add(marks.outer.0)
      '>' => text.add(marks.outer.1)
      '(' => text.add(marks.inner.0)
      ')' => text.add(marks.inner.1)
      '\'' => text.add(marks.apostrophe)
      '#' => text.add(marks.inches)
      else => text.push_char(char)
    }

    if char == '>' { closed += 1 }
  }

  text
}
