// The places that a proofreader would query.
import ./context { text_between }
import ./draft { Draft }
import ./leans { family_in }
import ./marks { Mark }
import ./nesting { Quotation }
import ./reading { Reading }

// A fault needs mending. The others may well be right.
pub table Concern | is_fault: Bool | title: Str {
  tangle          | true           | "Nothing is set until the quotes here are untangled"
  unset           | true           | "Only this passage is left unset, until its quotes are mended"
  unset_mark      | true           | "Only this passage is left unset, until this mark is set by hand"
  left_open       | true           | "This quotation is never closed"
  stray           | true           | "This mark closes nothing"
  mismatch        | true           | "This quotation’s two marks don’t match"
  runs_on         | false          | "Is this still the same speaker?"
  held_stop       | false          | "This stop stays, since moving it would upset another mark"
  guess           | false          | "This mark is a guess"
}

pub data Query { concern: Concern, mark: Mark }

pub fn Query.is_about_unset(self) -> Bool { @concern is :tangle | :unset | :unset_mark }

// They're in the text's order.
pub fn queries_of(draft: Draft) -> List<Query> {
  // Each quotation that's left open is pointed to, at its opening mark, and nothing else is called
  // one.
  claim every quotation in draft.cleanup.reading.quotations {
    quotation.is_closed or any query in result {
      query.concern == :left_open and query.mark.start == quotation.start
    }
  }

  claim result.count(query => query.concern == :left_open)
    == draft.cleanup.reading.quotations.count(quotation => not quotation.is_closed)

  // Each passage that's left unset has an entry of its own.
  claim result.count(query => query.is_about_unset()) >= draft.cleanup.unset.size
  claim every passage in draft.cleanup.unset {
    any query in result { query.is_about_unset() and query.mark == passage.trouble }
  }

  found = queries_of_open(draft.cleanup.reading) + queries_of_marks(draft) + queries_of_unset(draft)
  found.sorted_by(query => query.mark.start)
}

const max_listed = 50

// Whether the query at this position is under "Worth a look," and not just in the margin.
pub fn Query.is_listed(self, index: Int) -> Bool {
  claim if @concern == :left_open or @is_about_unset() { result }

  index < max_listed or @concern is :left_open | :tangle | :unset | :unset_mark
}

pub fn count_unlisted(queries: [Query]) -> Int {
  queries[min(max_listed, queries.size)..].count(query => not query.is_listed(max_listed))
}

fn queries_of_open(reading: Reading) -> List<Query> {
  claim result.size == reading.quotations.count(quotation => not quotation.is_closed)
  claim every query in result { query.concern == :left_open }

  reading.quotations
    .filter(quotation => not quotation.is_closed)
    .map(quotation => Query { concern: :left_open, mark: reading.opening_of(quotation) })
}

fn queries_of_unset(draft: Draft) -> List<Query> {
  claim result.count(query => query.is_about_unset()) == draft.cleanup.unset.size
  claim result.count(query => query.concern == :left_open) == 0

  draft.cleanup.unset.map(passage => {
    mark = passage.trouble
    if draft.cleanup.is_withheld { return Query { concern: :tangle, mark } }
    Query { concern: if mark.role.is_plain() { :unset_mark } else { :unset }, mark }
  })
}

// A mark has one at most, which is its gravest.
fn queries_of_marks(draft: Draft) -> List<Query> {
  claim every query in result { query.concern != :left_open }

  var mismatched = Set<Int>()
  for quotation in draft.cleanup.reading.quotations {
    if quotation.is_closed and is_mismatched(draft, quotation) {
      _ = mismatched.add(quotation.start)
    }
  }

  draft.marks().filter_map(mark => {
    concern: Concern = if mismatched.has(mark.start) { :mismatch } else { try concern_alone(mark) }
    if draft.is_visible(mark) { Query { concern, mark } } else { none }
  })
}

fn is_mismatched(draft: Draft, quotation: Quotation) -> Bool {
  (reading, setting) = (draft.cleanup.reading, draft.cleanup.setting)
  (opening, closing) = (reading.opening_of(quotation), reading.mark_near(quotation.end - 1))
  family_in(setting.text_for(opening)) != family_in(setting.text_for(closing))
}

// A forgotten mark at the end of a speech looks just like a quotation that runs on.
fn concern_alone(mark: Mark) -> Concern? {
  if mark.role is :stray(_) { return :stray }
  if mark.role == :resuming(0) { return :runs_on }
  if mark.role is :stop(:misread, _) { return :held_stop }
  if mark.is_guess { :guess } else { none }
}

const excerpt_reach = 22

// The whole words that come before a mark on its line, and those that come after it.
pub fn words_around(draft: Draft, mark: Mark) -> (Text, Text) {
  span = draft.shown_span(mark)
  before = text_between(draft.shown(), span.start - excerpt_reach, span.start)
  after = text_between(draft.shown(), span.end, span.end + excerpt_reach)
  (excerpt_before(before), excerpt_after(after))
}

fn excerpt_before(text: Str) -> Text {
  if text.cut_last('\n').1 is some(line) { return line }
  if text.char_count() < excerpt_reach { text } else { "…{text.cut(' ').1 else text}" }
}

fn excerpt_after(text: Str) -> Text {
  if text.has('\n') or text.char_count() < excerpt_reach { return text.cut('\n').0 }
  "{text.cut_last(' ').0}…"
}
