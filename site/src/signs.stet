// The signs are all that the page ever writes into a text.
import unicode

pub table Sign    | text: Str  | label: Str {
  open_double     | "“"        | "Opening double quote"
  close_double    | "”"        | "Closing double quote"
  open_single     | "‘"        | "Opening single quote"
  close_single    | "’"        | "Closing single quote"
  open_angle      | "«\u{a0}"  | "Opening guillemet"
  close_angle     | "\u{a0}»"  | "Closing guillemet"
  apostrophe      | "’"        | "Apostrophe"
  prime           | "′"        | "Prime"
  double_prime    | "\u{2033}" | "Double prime"
  straight_single | "'"        | "Straight single quote"
  straight_double | "\""       | "Straight double quote"
  hyphen          | "-"        | "Hyphen"
  minus           | "−"        | "Minus sign"
  en_dash         | "–"        | "En dash"
  em_dash         | "—"        | "Em dash"
  spaced_hyphen   | " - "      | "Spaced hyphen"
  spaced_en_dash  | "\u{a0}– " | "Spaced en dash"
  spaced_em_dash  | "\u{a0}— " | "Spaced em dash"
  ellipsis        | "…"        | "Ellipsis"
  three_dots      | "..."      | "Three dots"
  space           | " "        | "Ordinary space"
  no_break_space  | "\u{a0}"   | "Unbreakable space"
  thin_space      | "\u{202f}" | "Thin unbreakable space"
  no_space        | ""         | "No space"
  pending_space   | " "        | "Space"
}

// Whether the cleanup may add or remove this character. Every other one is wording.
pub fn is_settable(char: Char) -> Bool {
  match char {
    '"' | '\'' | '“' | '”' | '„' | '‘' | '’' | '«' | '»' | '′' | '\u{2033}' => true
    '-' | '−' | '–' | '—' | '.' | '…' => true
    ' ' | '\u{a0}' | '\u{202f}' => true
    else => false
  }
}

pub proof fn letters_and_digits_are_wording(char: Char) {
  claim if unicode.is_letter(char) or unicode.is_digit(char) { not is_settable(char) }
}

expect Sign.all.all(sign => sign.text.chars.all(is_settable))
