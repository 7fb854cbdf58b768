// A draft in a compact form, for saving.
import json { Json }
import ./cells { Cell, as_saved, cells_of, is_pending, text_of }
import ./draft { Draft }
import ./signs { Sign }
import ./styles { Style }

// What the cell at this position has besides its character.
pub data Note {
  at: Int,
  hand: Sign?,
  replaced: Text?,
  is_answer: Bool,
  taken_as: Sign? = none,
  is_doubted: Bool = false,
  precedes_speech: Bool = false,
  follows_speech: Bool = false,
}

pub Note is Json

pub data Snapshot {
  text: Text,
  style: Style = :american,
  notes: List<Note> = [],
  moves_stops: Bool = false,
}

pub Snapshot is Json

// Undo, Redo and a reload all go through a snapshot.
pub proof fn a_snapshot_keeps_hand_set_marks(draft: Draft) {
  claim if snapshot_of(draft) returns snapshot {
    if snapshot.restored() returns back {
      back.style == draft.style
        and back.moves_stops() == draft.moves_stops()
        and back.source.size == draft.source.size
        and every at, cell in draft.source {
          if cell.hand is none or is_pending(cell) {
            back.source[at].char == cell.char and back.source[at].hand is none
          } else {
            back.source[at] == as_saved(cell)
          }
        }
    }
  }
}

pub proof fn a_snapshot_reads_back_from_json(snapshot: Snapshot) {
  claim json.decode<Snapshot>(json.encode(snapshot)) == snapshot
}

spec fn Note.describes(self, cell: Cell) -> Bool {
  cell.hand == @hand
    and cell.replaced == @replaced
    and cell.is_answer == @is_answer
    and cell.taken_as == @taken_as
    and cell.is_doubted == @is_doubted
    and cell.precedes_speech == @precedes_speech
    and cell.follows_speech == @follows_speech
}

pub fn snapshot_of(draft: Draft) -> Snapshot {
  claim result.style == draft.style and result.moves_stops == draft.moves_stops()
  claim result.text.char_list() == draft.source.map(cell => cell.char)
  claim every note in result.notes {
    draft.source.get(note.at) is some(cell) and note.describes(let_go(cell))
  }

  claim every at, cell in draft.source {
    cell.hand is none or is_pending(cell) or any note in result.notes { note.at == at }
  }

  var notes = List<Note>()
  for at, held in draft.source {
    cell = let_go(held)
    is_plain =
      cell.hand is none and not cell.is_answer and cell.taken_as is none and not cell.is_doubted
    if is_plain and not cell.precedes_speech and not cell.follows_speech { continue }
    notes.push(Note {
      at,
      hand: cell.hand,
      replaced: cell.replaced,
      is_answer: cell.is_answer,
      taken_as: cell.taken_as,
      is_doubted: cell.is_doubted,
      precedes_speech: cell.precedes_speech,
      follows_speech: cell.follows_speech,
    })
  }

  text = text_of(draft.source)
  Snapshot { text, style: draft.style, notes, moves_stops: draft.moves_stops() }
}

// A space that's held for the caret is saved as any other.
fn let_go(cell: Cell) -> Cell {
  if is_pending(cell) { Cell { ..cell, hand: none } } else { cell }
}

// Saved text can be edited by hand, so a note may point nowhere.
pub fn Snapshot.restored(self) -> Draft {
  claim result.style == @style and result.source.map(cell => cell.char) == @text.char_list()
  claim result.moves_stops() == @moves_stops
  claim every cell in result.source { cell == as_saved(cell) }
  claim every at, cell in result.source {
    (any note in @notes { note.at == at and note.describes(cell) })
      or (cell.hand is none and every note in @notes { note.at != at })
  }

  var source = cells_of(@text)
  for note in @notes {
    if not (0 <= note.at < source.size) { continue }
    char = source[note.at].char
    source[note.at] = Cell {
      char,
      hand: note.hand,
      replaced: note.replaced,
      is_answer: note.is_answer,
      taken_as: note.taken_as,
      is_doubted: note.is_doubted,
      precedes_speech: note.precedes_speech,
      follows_speech: note.follows_speech,
    }
  }

  Draft(source, @style, moves_stops: @moves_stops)
}
