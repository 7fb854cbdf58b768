// Says what the neighbors of a character that looks like a quotation mark suggest that it is.
// What they leave in doubt is settled in nesting.stet, which sees the whole quotation.
import unicode
import ./cells { Cell }
import ./context {
  Side, before_tags, char_at, is_alphanumeric, is_figure, is_letter, neighbor, run_end, run_start,
  side_after, side_before, word_from, word_until,
}
import ./marks { Role }
import ./signs { Sign }

pub type Family = single | double | angle

// Only nesting.stet may call a mark an opening or a closing one, since it has to pair them.
pub type Unpaired = Role where it is not :opening(_) | :closing(_)

// The last mark of 'Emma' is firm, and closes unless something speaks against that. That of
// "the boys' club" is yielding, and leaves the closing to a likelier mark further on.
pub type Grip = firm | yielding

pub type Lean =
  | opens
  | closes
  | either
  // It opens a quotation if something closes that. If not, it has this role, or is left alone.
  | may_open(otherwise: Unpaired?)
  // It may close a quotation that's open. If not, it has this role.
  | may_close(otherwise: Unpaired, grip: Grip)
  | settled(Unpaired)

pub fn family_of(char: Char) -> Family? {
  match char {
    '\'' | '‘' | '’' => :single
    '"' | '“' | '”' | '„' => :double
    '«' | '»' => :angle
    else => none
  }
}

// The family of one whole mark, which may be a pair or have spaces.
pub fn family_in(mark: Str) -> Family? {
  families = mark.char_list().filter_map(family_of)
  if families == [:single, :single] { :double } else { families.first() }
}

pub fn is_free_single(cells: [Cell], at: Int) -> Bool {
  0 <= at < cells.size and family_of(cells[at].char) == :single and cells[at].hand is none
}

// Whether the two marks of "It''s" begin here.
pub fn is_struck_twice(cells: [Cell], at: Int) -> Bool {
  is_free_single(cells, at)
    and is_free_single(cells, at + 1)
    and is_letter(char_at(cells, at - 1))
    and is_letter(char_at(cells, at + 2))
}

pub fn lean_at(cells: [Cell], at: Int) -> Lean {
  if is_before_placed_stop(cells, at) { return :closes }
  if cells[at].hand is some(sign) { return lean_by_hand(cells, at, sign) }
  lean_by_context(cells, at)
}

// A stop is only placed outside a closing quote, which may then look like an apostrophe or a prime.
pub fn is_before_placed_stop(cells: [Cell], at: Int) -> Bool {
  cells.get(at + 1)?.hand == :stop_outside
    and cells[at].hand is none | some(:straight_double | :straight_single)
}

fn lean_by_hand(cells: [Cell], at: Int, sign: Sign) -> Lean {
  match sign {
    :open_double | :open_single | :open_angle => :opens
    :close_double | :close_single | :close_angle => :closes
    :straight_double | :straight_single => lean_by_context(cells, at)
    else => :settled(:by_hand(sign))
  }
}

pub fn lean_by_context(cells: [Cell], at: Int) -> Lean {
  char = cells[at].char
  lean = lean_between(side_before(cells, at), char, side_after(cells, at))
  if is_figure(char_at(cells, at - 1)) and measure(cells, at) is some(measured) { return measured }
  if family_of(char) != :single { return lean }
  if is_inside_word(cells, at) {
    // A ‘ there may be a letter, as it is in Hawai‘i.
    may_be_letter =
      char == '‘' and not is_struck_twice(cells, at) and not is_struck_twice(cells, at - 1)
    return if may_be_letter { :may_open(none) } else { :settled(:apostrophe(:inside)) }
  }

  if side_before(cells, at) == :word and side_after(cells, at) == :word {
    return beside_symbol(cells, at)
  }

  match lean {
    :opens => before_word(cells, at)
    :closes if is_letter(char_at(cells, before_tags(cells, at) - 1)) => after_word(cells, at)
    else => lean
  }
}

// Word processors often curl a mark the wrong way, so its curl only counts where its neighbors
// don't decide.
table lean_between(before: Side, char: Char, after: Side) -> Lean {
  _                     | '«' or '„' | _                             => :opens
  _                     | '»'        | _                             => :closes
  :gap or :dash         | _          | :word                         => :opens
  _                     | '“' or '‘' | :dash                         => :opens
  :gap                  | _          | :dash                         => :opens
  :word or :punctuation | _          | :gap or :punctuation or :dash => :closes
  :dash                 | '“' or '‘' | :gap                          => :either
  _                     | '“' or '‘' | _                             => :opens
  _                     | '”' or '’' | _                             => :closes
  _                     | _          | _                             => :either
}

// For a mark that follows a figure.
fn measure(cells: [Cell], at: Int) -> Lean? {
  role: Role = match cells[at].char {
    '\'' | '’' => :feet
    '"' | '”' => :inches
    else => return none
  }

  next = char_at(cells, at + 1)
  is_by = next is 'x' | '×' and char_at(cells, at + 2).is_digit()
  is_height = if role == :feet { next.is_digit() } else { follows_feet(cells, at) }
  if is_by or is_height { return :settled(role) }
  if role == :inches or not is_letter(next) { return :may_close(role, :yielding) }

  // The mark of 6'W or of 33°52'S is one, but not that of 1990'S.
  is_minutes = char_at(cells, run_start(cells, at, is_figure) - 1) == '°'
  if is_minutes or word_from(cells, at + 1) is "W" | "H" | "D" | "L" | "N" | "E" {
    :settled(role)
  } else {
    none
  }
}

// Whether this is the last mark of 6'2" or of 6' 2". That of “6′2” is a quote, since finished text
// has primes for both, and so is that of “‘Catch-22’ 2027”.
fn follows_feet(cells: [Cell], at: Int) -> Bool {
  inches = run_start(cells, at, is_figure)
  if (word_from(cells, inches).to_int() else 0) >= 12 { return false }
  feet = run_start(cells, inches, context.is_space) - 1
  char_at(cells, feet) is '\'' | '’' and char_at(cells, feet - 1).is_digit()
}

// Such as the mark of "a 12' boat" or of "12' long".
pub fn looks_like_length(cells: [Cell], at: Int) -> Bool {
  word_until(cells, run_start(cells, at, is_figure) - 1).lower_ascii() is "a" | "an"
    or word_from(cells, at + 2) is "long" | "wide" | "high" | "tall" | "deep"
}

const contractions: List<Text> = ["s", "d", "ll", "m", "re", "t", "ve"]

// The word before a contraction may end in anything, as in "Inc.'s" or "C++'s".
fn is_inside_word(cells: [Cell], at: Int) -> Bool {
  (is_alphanumeric(neighbor(cells, at, -1)) and is_alphanumeric(neighbor(cells, at, 1)))
    or (side_before(cells, at) is :word | :punctuation
      and contractions.has(word_from(cells, at + 1).lower_ascii()))
}

// The French words that lose their last letter.
const elided_words: List<Text> = ["c", "d", "j", "l", "m", "n", "qu", "s", "t"]

// A bullet, an emoji or a bracket isn't part of a word, but a prime is part of its figure. The mark
// of "l'€" still drops a letter.
fn beside_symbol(cells: [Cell], at: Int) -> Lean {
  (before, after) = (neighbor(cells, at, -1), neighbor(cells, at, 1))
  follows_word = is_alphanumeric(before) or before is '′' | '\u{2033}'
  if cells[at].char == '‘' {
    if after is '(' | '[' { return :opens }
    if follows_word or not is_alphanumeric(after) { return :may_open(none) }
  }

  if not follows_word { return before_word(cells, at) }
  is_elided = elided_words.has(word_until(cells, at).lower_ascii())
  if is_elided { :may_close(:apostrophe(:inside), :yielding) } else { after_word(cells, at) }
}

const clipped_words: List<Text> = ["tis", "twas", "twere", "twill", "twould", "em", "til"]

// These are whole words too, so each might begin a quotation.
const perhaps_clipped_words: List<Text> = [
  "bout", "cause", "cept", "cos", "ello", "ere", "fraid", "im", "n", "neath", "nuff", "round",
  "scuse", "till",
]

fn before_word(cells: [Cell], at: Int) -> Lean {
  char = cells[at].char
  word = word_from(cells, at + 1).lower_ascii()
  previous = word_until(cells, at - 1).lower_ascii()
  if char == '’' or is_clipped_and(cells, at) { return :settled(:apostrophe(:leading)) }

  is_likely = clipped_words.has(word)
    or is_decade(word)
    or (is_clipped_year(word) and previous is "of" | "in")
  is_possible = char == '\'' and may_begin_clipped_word(cells, at)
  if is_likely or is_possible { :may_open(:apostrophe(:leading)) } else { :opens }
}

// Such as the 87 of '87.
fn is_clipped_year(word: Str) -> Bool { word.size == 2 and word.parse_digits(10) is not none }

fn is_decade(word: Str) -> Bool {
  word.size == 3 and word[0].is_digit() and word.ends_with("0s")
}

pub fn may_begin_clipped_word(cells: [Cell], at: Int) -> Bool {
  word = word_from(cells, at + 1).lower_ascii()
  is_clipped = clipped_words.has(word) or perhaps_clipped_words.has(word)
  family_of(cells[at].char) == :single and (is_clipped or is_clipped_year(word) or is_decade(word))
}

// Such as the mark of "get 'em", "the '80s were" or "of '87,", but not that of "the '80s Hits'
// album" or of "in '10 easy steps'".
pub fn reads_as_clipped(cells: [Cell], at: Int) -> Bool {
  word = word_from(cells, at + 1)
  if not is_clipped_year(word) and not is_decade(word) { return clipped_words.has(word) }
  next = char_at(cells, run_end(cells, at + 1 + word.size, context.is_space))
  may_be_title = if is_clipped_year(word) { is_letter(next) } else { unicode.is_upper(next) }
  word_until(cells, at - 1).lower_ascii() is "the" | "of" | "in" | "early" | "late"
    and not may_be_title
}

fn after_word(cells: [Cell], at: Int) -> Lean {
  if is_clipped_and(cells, at - 2) { return :settled(:apostrophe(:trailing)) }
  word = word_until(cells, at).lower_ascii()
  may_own = word.ends_with("s") and has_word_next(cells, at)
  :may_close(
    :apostrophe(:trailing),
    if may_own or may_be_clipped(word) { :yielding } else { :firm },
  )
}

fn may_be_clipped(word: Str) -> Bool { word.ends_with("in") or word is "o" | "ol" | "an" | "th" }

// Whether the word before this mark is of a kind that often ends in an apostrophe.
pub fn looks_like_apostrophe(cells: [Cell], at: Int) -> Bool {
  word = word_until(cells, at).lower_ascii()
  word.ends_with("s") or may_be_clipped(word)
}

// Whether nothing suggests that this mark is an apostrophe or a measure.
pub fn looks_like_closer(cells: [Cell], at: Int) -> Bool {
  not (looks_like_apostrophe(cells, at)
    or looks_like_length(cells, at)
    or is_before_name(cells, at))
}

// Such as the mark of "lil' Al".
pub fn is_between_words(cells: [Cell], at: Int) -> Bool {
  is_letter(char_at(cells, at - 1)) and has_word_next(cells, at)
}

// Such as the mark of "bus,' she said" or of "night', she said", but not that of "lil' Al".
pub fn surely_closes(cells: [Cell], at: Int) -> Bool {
  match lean_at(cells, at) {
    :closes => true
    :may_close(_, :firm) => not looks_like_apostrophe(cells, at) and not has_word_next(cells, at)
    else => false
  }
}

// A line that begins in lower case goes on from the one above.
fn has_word_next(cells: [Cell], at: Int) -> Bool {
  if char_at(cells, at + 1) == '\n' { return unicode.is_lower(char_at(cells, at + 2)) }
  context.is_space(char_at(cells, at + 1)) and side_after(cells, at + 1) == :word
}

// Such as the mark of "lil' Al" or of "Keb' Mo", but not that of "York' at first".
pub fn is_before_name(cells: [Cell], at: Int) -> Bool {
  is_between_words(cells, at)
    and unicode.is_upper(char_at(cells, at + 2))
    and word_from(cells, at + 2) != "I"
}

// Whether the 'n' of "rock 'n' roll" begins here, and not that of "the letter 'n'".
fn is_clipped_and(cells: [Cell], at: Int) -> Bool {
  if char_at(cells, at + 1) is not 'n' | 'N' or char_at(cells, at + 2) is not '\'' | '’' {
    return false
  }

  previous = word_until(cells, at - 1).lower_ascii()
  match char_at(cells, at) {
    '’' => true
    '‘' => previous is "rock" | "fish" | "mac" | "pick"
    '\'' => previous is not "" | "letter" | "an" | "the" | "press" | "type"
    else => false
  }
}
