// A mark is a stretch of punctuation together with what it means. No meaning depends on a style.
import ./signs { Sign }

pub type Apostrophe = inside | leading | trailing

// Why two words should stay on one line.
pub type Tie = title | unit | reference | given

// Why a comma or period stands where it does among its closing quotes.
pub type Placement =
  | american
  | french_comma
  | run_in
  | not_run_in
  | outside
  | crowded
  | after_ending
  | no_words
  | hand_quote
  | unset
  | misread
  | reread

// A quotation's depth is 0 unless it's inside another.
pub type Role =
  | opening(depth: Int)
  | resuming(depth: Int)
  | closing(depth: Int)
  | stray(Sign)
  | apostrophe(Apostrophe)
  | feet
  | inches
  | hyphen
  | range
  | minus
  | pause
  | line_end_pause
  | broken_off
  | lead_in
  | ellipsis
  | tie(Tie)
  | thin_gap
  | colon_gap
  | by_hand(Sign)
  // No reader finds this one. A draft adds it to their marks while stops are being moved.
  | stop(Placement, is_moved: Bool)

// A prime, a dash, an ellipsis or a space.
pub fn Role.is_plain(self) -> Bool {
  claim if self is :feet | :inches | :ellipsis | :tie(_) | :thin_gap | :colon_gap { result }
  claim if self is :hyphen | :range | :minus | :pause | :line_end_pause | :broken_off | :lead_in {
    result
  }

  match self {
    :opening(_) | :resuming(_) | :closing(_) | :stray(_) | :apostrophe(_) => false
    :by_hand(_) | :stop(_, _) => false
    else => true
  }
}

pub fn Role.is_quote(self) -> Bool { self is :opening(_) | :resuming(_) | :closing(_) | :stray(_) }

// The space that French puts before punctuation.
pub fn Role.is_gap(self) -> Bool { self is :thin_gap | :colon_gap }

// It covers the cells from `start` up to `end`. That's none at all where a space is missing.
pub data Mark { start: Int, end: Int, role: Role, is_guess: Bool = false }

// The mark that covers this cell, in a list that's in the text's order.
pub fn mark_over(marks: [Mark], at: Int) -> Mark? {
  mark = try marks.get(marks.partition_point(earlier => earlier.end <= at))
  if mark.start <= at { mark } else { none }
}
