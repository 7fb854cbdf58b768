// The signs are all that the page ever writes into a text.
import json { Json }
import unicode

// A `pending_space` is only held while someone types beside it (see held_spaces.stet). A `last_`
// sign is for the end of a line, so it has no space after it. A `stop_` sign is never written, and
// only says where a comma or period was placed (see placing.stet).
pub table Sign    | text: Str  | caption: Str | label: Str {
  open_double     | "“"        | "open"       | "Opening double quote"
  close_double    | "”"        | "close"      | "Closing double quote"
  open_single     | "‘"        | "open"       | "Opening single quote"
  close_single    | "’"        | "close"      | "Closing single quote"
  open_angle      | "«\u{a0}"  | "open"       | "Opening guillemet"
  close_angle     | "\u{a0}»"  | "close"      | "Closing guillemet"
  apostrophe      | "’"        | "apos."      | "Apostrophe"
  prime           | "′"        | "feet"       | "Prime"
  double_prime    | "\u{2033}" | "inches"     | "Double prime"
  straight_single | "'"        | "straight"   | "Straight single quote"
  straight_double | "\""       | "straight"   | "Straight double quote"
  hyphen          | "-"        | "hyphen"     | "Hyphen"
  minus           | "−"        | "minus"      | "Minus sign"
  en_dash         | "–"        | "en"         | "En dash"
  em_dash         | "—"        | "em"         | "Em dash"
  spaced_hyphen   | " - "      | "spaced"     | "Spaced hyphen"
  spaced_en_dash  | "\u{a0}– " | "spaced"     | "Spaced en dash"
  spaced_em_dash  | "\u{a0}— " | "spaced"     | "Spaced em dash"
  last_hyphen     | " -"       | "spaced"     | "Spaced hyphen"
  last_en_dash    | "\u{a0}–"  | "spaced"     | "Spaced en dash"
  last_em_dash    | "\u{a0}—"  | "spaced"     | "Spaced em dash"
  ellipsis        | "…"        | "ellipsis"   | "Ellipsis"
  three_dots      | "..."      | "dots"       | "Three dots"
  space           | " "        | "plain"      | "Ordinary space"
  no_break_space  | "\u{a0}"   | "no-break"   | "Unbreakable space"
  thin_space      | "\u{202f}" | "thin"       | "Thin unbreakable space"
  no_space        | ""         | "none"       | "No space"
  pending_space   | " "        | "plain"      | "Space"
  stop_inside     | "."        | "Inside"     | "Inside"
  stop_outside    | "."        | "Outside"    | "Outside"
}

pub Sign is Json

// Whether the cleanup may add or remove this character. Every other one is wording.
pub fn is_settable(char: Char) -> Bool {
  match char {
    '"' | '\'' | '“' | '”' | '„' | '‘' | '’' | '«' | '»' | '′' | '\u{2033}' => true
    '-' | '−' | '–' | '—' | '.' | '…' => true
    ' ' | '\u{a0}' | '\u{202f}' => true
    else => false
  }
}

pub proof fn letters_and_digits_are_wording(char: Char) {
  claim if unicode.is_letter(char) or unicode.is_digit(char) { not is_settable(char) }
}

expect Sign.all.all(sign => sign.text.chars.all(is_settable))
