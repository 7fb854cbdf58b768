// A text is a list of cells, so that each character can remember whether it was set by hand.
import unicode
import ./marks { Role }
import ./signs { Sign, is_settable }
import ./styles { Style }

pub data Cell {
  char: Char,
  // The sign that the editor chose, if this character is part of one.
  hand: Sign? = none,
  // The first cell of such a sign keeps what it replaced, so that the choice can be taken back.
  // For a stop, that's the closing quotes that it was typed after.
  replaced: Text? = none,
  // A quote that was typed to match an opening mark as that was shown, and not as it was typed.
  is_answer: Bool = false,
  // A quote is read as this, if an edit went by how it was shown. The mark's first cell has the
  // sign, and any others have :no_space.
  taken_as: Sign? = none,
  // A ' that was typed where it could be an apostrophe, or could take over from a closing quote.
  is_doubted: Bool = false,
  // Whether this is the last cell before a speech that she has typed among other text, or the first
  // after it (see edges.stet).
  precedes_speech: Bool = false,
  follows_speech: Bool = false,
  // A quote in a speech that she has broken off, and gone on with. It isn't saved.
  is_interrupted: Bool = false,
  // How a quote was shown before the correction that's being made. It isn't saved.
  sight: Sight? = none,
}

// A quote is paired unless it was a stray, or its quotation was left open.
pub data Sight { style: Style, sign: Sign, role: Role, is_guess: Bool, is_paired: Bool }

// A cell as it is in finished text, which doesn't remember how it was typed.
pub fn finished(cell: Cell) -> Cell { Cell { char: cell.char, hand: cell.hand } }

pub fn as_saved(cell: Cell) -> Cell { Cell { ..cell, is_interrupted: false, sight: none } }

// Whether it's a space that's only held for the caret (see held_spaces.stet).
pub fn is_pending(cell: Cell) -> Bool { cell.hand == :pending_space }

// The cell that a keyboard would have typed, if it didn't curl quotes.
pub fn straightened(cell: Cell) -> Cell {
  match cell.char {
    '“' | '”' => Cell { ..cell, char: '"' }
    '‘' | '’' => Cell { ..cell, char: '\'' }
    else => cell
  }
}

pub spec fn are_finished(cells: [Cell]) -> Bool {
  every cell in cells { cell == finished(cell) }
}

// Whether no cell that's set by hand is here.
pub spec fn is_free(cells: [Cell], at: Int) -> Bool {
  not (0 <= at < cells.size) or cells[at].hand is none
}

// The cleanup must leave a protected cell just as it is.
pub fn is_protected(cell: Cell) -> Bool { cell.hand is not none or not is_settable(cell.char) }

pub proof fn letters_digits_and_hand_set_marks_are_protected(cell: Cell) {
  claim finished(cell).char == cell.char and finished(cell).hand == cell.hand
  claim if unicode.is_letter(cell.char) or unicode.is_digit(cell.char) { is_protected(cell) }
  claim if cell.hand is not none { is_protected(cell) }
}

pub proof fn finishing_keeps_protected(cells: [Cell]) {
  claim cells.map(finished).filter(is_protected) == cells.filter(is_protected).map(finished)

  if not cells.is_empty() { finishing_keeps_protected(cells[..cells.size - 1]) }
}

// Two texts have the same protected cells, and each is cut after the same number of them.
pub proof fn cuts_alike(these: [Cell], here: Int, those: [Cell], there: Int) {
  require 0 <= here <= these.size and 0 <= there <= those.size
  require these.map(finished).filter(is_protected) == those.map(finished).filter(is_protected)
  require these[..here].count(is_protected) == those[..there].count(is_protected)
  claim these[..here].map(finished).filter(is_protected)
    == those[..there].map(finished).filter(is_protected)
  claim these[here..].map(finished).filter(is_protected)
    == those[there..].map(finished).filter(is_protected)

  cut_protected(these, here)
  cut_protected(those, there)
}

proof fn cut_protected(cells: [Cell], at: Int) {
  require 0 <= at <= cells.size

  (whole, count) = (cells.map(finished).filter(is_protected), cells[..at].count(is_protected))
  claim count <= whole.size
  claim cells[..at].map(finished).filter(is_protected) == whole[..count]
  claim cells[at..].map(finished).filter(is_protected) == whole[count..]

  prove cells.map(finished) == cells[..at].map(finished) + cells[at..].map(finished)
}

pub fn cells_of(text: Str, hand: Sign? = none) -> List<Cell> {
  claim are_finished(result)
  claim result == text.char_list().map(char => Cell { char, hand })

  var cells = List<Cell>()
  for char in text.chars { cells.push(Cell { char, hand }) }
  cells
}

pub fn text_of(cells: [Cell]) -> Text {
  claim result.char_list() == cells.map(cell => cell.char)

  var text = ""
  for cell in cells { text.push_char(cell.char) }
  text
}

test "any text comes back from its cells" (text: Text) { expect text_of(cells_of(text)) == text }
