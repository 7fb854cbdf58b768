// Finds the spaces that mustn't break a line, and the gaps that French puts before punctuation.
import unicode
import ./cells { Cell }
import ./context {
  char_at, free_start, is_currency, is_space, neighbor, side_after, side_before, start_tag,
  word_from, word_until,
}
import ./marks { Mark, Tie }

const titles: List<Text> = ["Mr", "Mrs", "Ms", "Mx", "Dr", "Prof", "Rev", "St", "Mme", "Mlle", "MM"]

const references: List<Text> = ["p", "pp", "no", "vol", "fig", "ch", "art"]

const units: List<Text> = [
  "mm", "cm", "m", "km", "ft", "mi", "mg", "g", "kg", "lb", "lbs", "oz", "ml", "cl", "l", "min",
  "h", "am", "pm", "AM", "PM", "mph", "kW", "kWh", "MB", "GB",
]

pub fn read_spaces(cells: [Cell]) -> List<Mark> {
  claim every mark in result { mark.role.is_plain() }

  var marks = List<Mark>()
  for at, cell in cells {
    if cell.hand is not none { continue }
    if is_space(cell.char) and tie_at(cells, at) is some(tie) {
      marks.push(Mark { start: at, end: at + 1, role: :tie(tie) })
    }

    if takes_gap(cell.char) and gap_before(cells, at) is some(gap) { marks.push(gap) }
  }

  marks
}

fn tie_at(cells: [Cell], at: Int) -> Tie? {
  (before, after) = (char_at(cells, at - 1), char_at(cells, at + 1))
  if before.is_digit() and unit_end(cells, at + 1) is not none { return :unit }
  if after.is_digit() and ends_reference(cells, at) { return :reference }
  if unicode.is_upper(after) and ends_title(cells, at) { return :title }
  is_between_words = context.is_alphanumeric(before) and context.is_alphanumeric(after)
  if cells[at].char == '\u{a0}' and is_between_words { :given } else { none }
}

// Where the unit or the sign that begins here ends.
pub fn unit_end(cells: [Cell], at: Int) -> Int? {
  char = char_at(cells, at)
  if char == '°' { return context.run_end(cells, at + 1, context.is_letter) }
  if is_currency(char) and not char_at(cells, at + 1).is_digit() { return at + 1 }
  if context.text_between(cells, at, at + 3) is "a.m" | "p.m" { return at + 3 }

  // The l of "en 2020 l'été" isn't a liter.
  unit = word_from(cells, at)
  end = at + unit.size
  is_elided = char_at(cells, end) is '\'' | '’' and side_after(cells, end) == :word
  if units.has(unit) and not is_elided { end } else { none }
}

pub fn ends_reference(cells: [Cell], end: Int) -> Bool {
  match char_at(cells, end - 1) {
    '§' | '¶' | '№' => true
    '.' => references.has(word_until(cells, end - 1).lower_ascii())
    else => false
  }
}

// A title, or an initial that another follows. A lone initial could be the end of a sentence.
pub fn ends_title(cells: [Cell], end: Int) -> Bool {
  if char_at(cells, end - 1) != '.' { return titles.has(word_until(cells, end)) }
  word = word_until(cells, end - 1)
  has_other_initial = is_capital_and_period(cells, end + 1) or is_capital_and_period(cells, end - 5)
  is_title(word) or (is_capital_and_period(cells, end - 2) and has_other_initial)
}

// The M of "Monsieur" is only one before a period.
pub fn is_title(word: Str) -> Bool { titles.has(word) or word == "M" }

fn is_capital_and_period(cells: [Cell], at: Int) -> Bool {
  stands_alone = not context.is_alphanumeric(char_at(cells, at - 1))
  stands_alone and unicode.is_upper(char_at(cells, at)) and char_at(cells, at + 1) == '.'
}

pub fn takes_gap(char: Char) -> Bool { char is '?' | '!' | ';' | ':' | '%' }

// There's none in "10:30", "3 : 1" or " :)", or between the marks of "?!".
fn gap_before(cells: [Cell], at: Int) -> Mark? {
  char = cells[at].char
  start = free_start(cells, at, is_space)
  before = char_at(cells, start - 1)
  follows_nothing =
    side_before(cells, start) is :gap | :dash and neighbor(cells, start, -1) != start_tag
  if follows_nothing or (takes_gap(before) and before != '%') { return none }
  if before == '„' or (char == '%' and not before.is_digit()) { return none }
  if side_after(cells, at) == :word or is_smiley_or_ratio(cells, start, at) { return none }
  Mark { start, end: at, role: if char == ':' { :colon_gap } else { :thin_gap } }
}

fn is_smiley_or_ratio(cells: [Cell], start: Int, at: Int) -> Bool {
  char = cells[at].char
  is_ratio = char_at(cells, start - 1).is_digit() and char_at(cells, at + 2).is_digit()
  (char is ':' | ';' and char_at(cells, at + 1) is ')' | '-' | ':' | '/')
    or (char == ':' and is_ratio)
}
