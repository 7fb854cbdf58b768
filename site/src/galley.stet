// Cuts a draft into lines and runs, which are drawn behind its text to highlight it.
import ./cells { text_of }
import ./draft { Draft }
import ./marks { Mark, Role }
import ./queries { Query }

pub table Ink | one: Str            | many: Str {
  quote       | "quotation mark"    | "quotation marks"
  apostrophe  | "apostrophe"        | "apostrophes"
  measure     | "foot or inch mark" | "foot and inch marks"
  dash        | "dash or ellipsis"  | "dashes and ellipses"
  space       | "unbreakable space" | "unbreakable spaces"
  moved       | "moved stop"        | "moved stops"
  hand        | "set by hand"       | "set by hand"
}

pub table ink_of(role: Role) -> Ink? {
  :opening(_) or :resuming(_) or :closing(_) or :stray(_) => :quote
  :apostrophe(_)                      => :apostrophe
  :feet or :inches                    => :measure
  :pause or :line_end_pause or :broken_off or :lead_in => :dash
  :range or :minus or :ellipsis       => :dash
  :tie(_) or :thin_gap or :colon_gap  => :space
  :hyphen or :by_hand(:pending_space) => none
  :by_hand(_)                         => :hand
  :stop(_, true)                      => :moved
  :stop(_, false)                     => none
}

// `depth` counts the quotations that a character is in, and `flag` is its query's number.
pub data Look {
  ink: Ink? = none,
  depth: Int = 0,
  is_left_open: Bool = false,
  is_chosen: Bool = false,
  flag: Int? = none,
  is_fault: Bool = false,
}

pub data Run { text: Text, look: Look }

pub fn lines_of(draft: Draft, flagged: [Query], chosen: Mark?) -> List<List<Run>> {
  (cells, looks) = (draft.shown(), looks_of(draft, flagged, chosen))
  var lines = List<List<Run>>(), line = List<Run>(), start = 0
  for at in 0..=cells.size {
    ends_line = at == cells.size or cells[at].char == '\n'
    if start < at and (ends_line or looks[at] != looks[start]) {
      line.push(Run { text: text_of(cells[start..at]), look: looks[start] })
      start = at
    }

    if ends_line {
      lines.push(replace(edit line, []))
      start = at + 1
    }
  }

  lines
}

fn looks_of(draft: Draft, flagged: [Query], chosen: Mark?) -> List<Look> {
  var looks = List.filled(draft.shown().size, Look {})
  for quotation in draft.cleanup.reading.quotations {
    span = draft.shown_between(quotation.start, quotation.end)
    for at in span.start..span.end {
      looks[at].depth += 1
      looks[at].is_left_open = not quotation.is_closed
    }
  }

  for mark in draft.marks() {
    span = draft.shown_span(mark)
    for at in span.start..span.end {
      looks[at].ink = ink_of(mark.role)
      looks[at].is_chosen = mark == chosen
    }
  }

  for index, query in flagged {
    span = draft.shown_span(query.mark)
    for at in span.start..span.end {
      looks[at].flag = index + 1
      looks[at].is_fault = query.concern.is_fault
    }
  }

  looks
}

// English has no gap before "?", so that mark isn't there to be counted.
pub fn count_of(draft: Draft, ink: Ink) -> Int {
  draft.marks().count(mark => ink_of(mark.role) == ink and draft.is_visible(mark))
}
