// A draft in a compact form, for saving.
import json { Json }
import ./cells { Cell, cells_of, text_of }
import ./draft { Draft }
import ./signs { Sign }
import ./styles { Style }
import ./typing { is_pending }

// What the cell at this position has besides its character.
pub data Note { at: Int, hand: Sign?, replaced: Text?, is_answer: Bool }
pub Note is Json

pub data Snapshot { text: Text, style: Style = :american, notes: List<Note> = [] }
pub Snapshot is Json

pub fn snapshot_of(draft: Draft) -> Snapshot {
  var notes = List<Note>()
  for at, cell in draft.source {
    if is_pending(cell) or (cell.hand is none and not cell.is_answer) { continue }
    notes.push(Note { at, hand: cell.hand, replaced: cell.replaced, is_answer: cell.is_answer })
  }

  Snapshot { text: text_of(draft.source), style: draft.style, notes }
}

// Saved text can be edited by hand, so a note may point nowhere.
pub fn Snapshot.restored(self) -> Draft {
  var source = cells_of(@text)
  for note in @notes {
    if not (0 <= note.at < source.size) { continue }
    char = source[note.at].char
    source[note.at] = Cell {
      char,
      hand: note.hand,
      replaced: note.replaced,
      is_answer: note.is_answer,
    }
  }

  Draft(source, @style)
}
