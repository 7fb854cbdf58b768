// What the page says about a mark, and what it offers in its place.
import ./context { char_at }
import ./draft { Draft }
import ./marks { Mark, Placement, Role }
import ./placing { is_stop_mark, row_of }
import ./signs { Sign }
import ./spaces { takes_gap }

pub table title_of(role: Role) -> Str {
  :opening(0)                        => "Opens a quotation"
  :opening(_)                        => "Opens an inner quotation"
  :resuming(_)                       => "Continues a quotation"
  :closing(0)                        => "Closes a quotation"
  :closing(_)                        => "Closes an inner quotation"
  :stray(_)                          => "Closes nothing"
  :apostrophe(_)                     => "Apostrophe"
  :feet                              => "Feet"
  :inches                            => "Inches"
  :hyphen                            => "Hyphen"
  :range                             => "Range"
  :minus                             => "Minus"
  :pause or :line_end_pause          => "Dash"
  :broken_off or :lead_in            => "Dash"
  :ellipsis                          => "Ellipsis"
  :tie(_) or :thin_gap or :colon_gap => "Unbreakable space"
  :by_hand(_)                        => "Set by hand"
  :stop(_, true)                     => "Moved"
  :stop(_, false)                    => "Not moved"
}

pub table reason_for(role: Role) -> Str {
  :opening(0)            => "It comes before the words that it quotes."
  :opening(_)            => "Inside another quotation, it takes the other kind of mark."
  :resuming(_)           => "The quotation runs on from the paragraph above."
  :closing(_)            => "It matches the mark that opened the shaded words."
  :stray(_)              => "No quotation in these marks is open here."
  :apostrophe(:inside)   => "It’s inside a word, so it stays in every style."
  :apostrophe(:leading)  => "It stands for what was dropped from the start of a word."
  :apostrophe(:trailing) => "It ends a possessive, or stands for a dropped letter."
  :feet or :inches       => "It’s read as a measure, and not as a closing quote."
  :hyphen                => "It’s part of a word, a number, a date or a code, so it stays short."
  :range                 => "It means “to,” so it takes an en dash."
  :minus                 => "It’s a number below zero, or a subtraction."
  :pause                 => "It’s a pause, which each style spaces its own way."
  :line_end_pause        => "It’s a pause, since the sentence goes on in the next line."
  :broken_off            => "The sentence breaks off here."
  :lead_in               => "It leads into a speech or a name."
  :ellipsis              => "Its three dots are one character, and stay on one line."
  :tie(:title)           => "It keeps a title or an initial with the name."
  :tie(:unit)            => "It keeps a number with its unit."
  :tie(:reference)       => "It keeps a reference with its number."
  :tie(:given)           => "It came with the copy, and has been kept."
  :thin_gap              => "French has a thin space before this punctuation."
  :colon_gap             => "French has a full space before a colon."
  :by_hand(:stop_inside) or :by_hand(:stop_outside) => "It stays where it was put, in every style."
  :by_hand(_)            => "It stays exactly like this, in every style."
  :stop(placement, _)    => reason_for_stop(placement)
}

table reason_for_stop(placement: Placement) -> Str {
  :american     => "American puts a comma or period before the closing quotes."
  :french_comma => "French puts a comma after the closing quotes."
  :run_in       => "The quotation is run in, so this belongs to the sentence round it."
  :not_run_in   => "The quotation isn’t run in, so this belongs inside it."
  :outside      => "It came after the closing quotes, and this style never moves it in."
  :crowded      => "There’s another comma or period at these quotes."
  :after_ending => "The quoted words end in ?, !, a dash or an ellipsis."
  :no_words     => "There are no quoted words for it to follow."
  :hand_quote   => "The page never moves one across a quote that’s set by hand."
  :unset        => "Its passage is left unset."
  :misread      => "If it were moved, another mark might be read the wrong way."
  :reread       => "It’s where it would go if the finished text were pasted in."
}

const quote_signs: List<Sign> = [
  :open_double, :close_double, :open_single, :close_single, :open_angle, :close_angle, :apostrophe,
  :prime, :double_prime, :straight_single, :straight_double,
]

const dash_signs: List<Sign> = [
  :hyphen, :minus, :en_dash, :em_dash, :spaced_hyphen, :spaced_en_dash, :spaced_em_dash,
]

const line_end_signs: List<Sign> = [
  :hyphen, :minus, :en_dash, :em_dash, :last_hyphen, :last_en_dash, :last_em_dash,
]

const dot_signs: List<Sign> = [:ellipsis, :three_dots]

const stop_signs: List<Sign> = [:stop_inside, :stop_outside]

pub fn choices_for(draft: Draft, mark: Mark) -> List<Sign> {
  if is_stop_mark(mark) {
    return if row_of(draft, mark) is none { [] } else { stop_signs }
  }

  sign = draft.style.sign_for(mark.role)
  if quote_signs.has(sign) { return quote_signs }
  if dash_signs.has(sign) and mark.role != :line_end_pause { return dash_signs }
  if line_end_signs.has(sign) { return line_end_signs }
  if dot_signs.has(sign) { return dot_signs }

  var choices: List<Sign> = [:space, :no_break_space, :thin_space]
  if takes_gap(char_at(draft.source, mark.end)) { choices.push(:no_space) }
  choices
}

// A sign with its spaces made visible.
pub fn picture_of(text: Str) -> Text {
  if text.is_empty() { return "∅" }
  text.replace(" ", "·").replace("\u{a0}", "·").replace("\u{202f}", "·")
}

// What a mark would look like, if it were set by hand to this sign.
pub fn picture_of_choice(draft: Draft, mark: Mark, sign: Sign) -> Text {
  quote = draft.style.sign_for(:closing(0)).text
  match sign {
    :stop_inside => draft.as_shown(mark) + quote
    :stop_outside => quote.replace("\u{a0}", "") + draft.as_shown(mark)
    else => picture_of(sign.text)
  }
}
