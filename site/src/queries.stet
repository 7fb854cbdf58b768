// The places that a proofreader would query.
import ./context { char_at, text_between }
import ./draft { Draft }
import ./leans { family_of }
import ./marks { Mark }
import ./nesting { Quotation }

// A fault needs mending. The others may well be right.
pub table Concern | is_fault: Bool | title: Str {
  tangle          | true           | "Nothing is set until the quotes here are untangled"
  unset           | true           | "Only this passage is left unset, until its quotes are mended"
  unset_mark      | true           | "Only this passage is left unset, until this mark is set by hand"
  left_open       | true           | "This quotation is never closed"
  stray           | true           | "This mark closes nothing"
  mismatch        | true           | "This quotation’s two marks don’t match"
  runs_on         | false          | "Is this still the same speaker?"
  guess           | false          | "This mark is a guess"
}

pub data Query { concern: Concern, mark: Mark }

pub fn Query.is_about_unset(self) -> Bool { @concern is :tangle | :unset | :unset_mark }

// They're in the text's order.
pub fn queries_of(draft: Draft) -> List<Query> {
  // Each passage that's left unset has an entry of its own.
  claim result.count(query => query.is_about_unset()) >= draft.cleanup.unset.size
  claim every passage in draft.cleanup.unset {
    any query in result { query.is_about_unset() and query.mark == passage.trouble }
  }

  of_passages = draft.cleanup.unset.map(passage => query_of_unset(draft, passage.trouble))
  (queries_of_marks(draft) + of_passages).sorted_by(query => query.mark.start)
}

fn query_of_unset(draft: Draft, mark: Mark) -> Query {
  if draft.cleanup.is_withheld { return Query { concern: :tangle, mark } }
  Query { concern: if mark.role.is_plain() { :unset_mark } else { :unset }, mark }
}

// A mark has one at most, which is its gravest.
fn queries_of_marks(draft: Draft) -> List<Query> {
  var found = Map<Int, Concern>()
  for quotation in draft.cleanup.reading.quotations {
    if concern_of(draft, quotation) is some(concern) { found[quotation.start] = concern }
  }

  draft.marks().filter_map(mark => {
    concern = found.get(mark.start) else try concern_alone(mark)
    if draft.is_visible(mark) { Query { concern, mark } } else { none }
  })
}

fn concern_of(draft: Draft, quotation: Quotation) -> Concern? {
  if not quotation.is_closed { return :left_open }
  opening = char_at(draft.shown(), draft.shown_at(quotation.start))
  closing = char_at(draft.shown(), draft.shown_at(quotation.end) - 1)
  if family_of(opening) == family_of(closing) { none } else { :mismatch }
}

// A forgotten mark at the end of a speech looks just like a quotation that runs on.
fn concern_alone(mark: Mark) -> Concern? {
  if mark.role is :stray(_) { return :stray }
  if mark.role == :resuming(0) { return :runs_on }
  if mark.is_guess { :guess } else { none }
}

const excerpt_reach = 22

// The whole words that come before a mark on its line, and those that come after it.
pub fn words_around(draft: Draft, mark: Mark) -> (Text, Text) {
  span = draft.shown_span(mark)
  before = text_between(draft.shown(), span.start - excerpt_reach, span.start)
  after = text_between(draft.shown(), span.end, span.end + excerpt_reach)
  (line_end(before), line_start(after))
}

fn line_end(text: Str) -> Text {
  if text.cut_last('\n').1 is some(line) { return line }
  if text.char_count() < excerpt_reach { text } else { "…{text.cut(' ').1 else text}" }
}

fn line_start(text: Str) -> Text {
  if text.has('\n') or text.char_count() < excerpt_reach { return text.cut('\n').0 }
  "{text.cut_last(' ').0}…"
}
