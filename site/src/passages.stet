// A passage is a paragraph, or several that a quotation runs through. It's the least that the
// cleanup can leave unset, since half a quotation can't be set without the other half. Lists of
// passages, marks and quotations are in the text's order.
import ./cells { Cell }
import ./context { is_blank, run_end }
import ./marks { Mark }
import ./nesting { Quotation }
import ./quotes { ends_paragraph }
import ./spans { Span, between }

// It covers the cells from `start` up to `end`, and is left unset because of the mark `trouble`.
pub data Passage { start: Int, end: Int, trouble: Mark }

fn Passage.has(self, at: Int) -> Bool { @start <= at < @end }

pub fn is_in_passage(passages: [Passage], at: Int) -> Bool {
  claim if result {
    any passage in passages { passage.start <= at < passage.end }
  }

  passages.get(passages.partition_point(passage => passage.end <= at))?.has(at) == true
}

pub fn runs_into_any(passages: [Passage], quotation: Quotation) -> Bool {
  next = passages.get(passages.partition_point(passage => passage.start <= quotation.start))
  next is some(passage) and passage.start < quotation.end
}

pub fn merged(these: [Passage], those: [Passage]) -> List<Passage> {
  claim every passage in result { these.has(passage) or those.has(passage) }

  (these + those).sorted_by(passage => passage.start)
}

pub spec fn are_narrow(passages: [Passage], cells: [Cell], quotations: [Quotation]) -> Bool {
  every passage in passages { passage.is_narrow(cells, quotations) }
}

// It reaches out from its trouble only over paragraph ends that a quotation runs through.
spec fn Passage.is_narrow(self, cells: [Cell], quotations: [Quotation]) -> Bool {
  opaque
  every at in @start..@end {
    @trouble.start <= at < @trouble.end or keeps_passage_open(cells, quotations, at)
  }
}

// It's no paragraph's end, or else a quotation runs through it.
spec fn keeps_passage_open(cells: [Cell], quotations: [Quotation], at: Int) -> Bool {
  (0 <= at < cells.size and not ends_paragraph(cells, at))
    or any around in quotations { around.start < at < around.end }
}

// The passages that these marks stand in, each once.
pub fn passages_of(cells: [Cell], quotations: [Quotation], marks: [Mark]) -> List<Passage> {
  claim are_narrow(result, cells, quotations) and result.size <= marks.size

  var passages = List<Passage>()
  for trouble in marks {
    if passages.last()?.has(trouble.start) == true { continue }
    Span { start, end } =
      passage_over(cells, quotations, Span { start: trouble.start, end: trouble.end })
    passages.push(Passage { start, end, trouble })
  }

  passages
}

// All the passages of a text.
pub fn passages_in(cells: [Cell], quotations: [Quotation]) -> List<Span> {
  var passages = List<Span>(), start = 0
  while start < cells.size {
    // The earlier quotations have all ended, and searching them for each passage would be slow.
    later = between(quotations, start, cells.size, one => one.start)
    passage = passage_over(cells, later, Span { start, end: start })
    passages.push(passage)
    start = passage.end + 1
  }

  passages
}

// The passage that a span stands in.
fn passage_over(cells: [Cell], quotations: [Quotation], span: Span) -> Span {
  claim every at in result.start..result.end {
    span.start <= at < span.end or keeps_passage_open(cells, quotations, at)
  }

  var start = span.start, end = span.end
  while start > 0 and not ends_passage(cells, quotations, start - 1) { start -= 1 }
  while end < cells.size and not ends_passage(cells, quotations, end) { end += 1 }
  Span { start, end }
}

fn ends_passage(cells: [Cell], quotations: [Quotation], at: Int) -> Bool {
  if not ends_paragraph(cells, at) { return false }
  begun = quotations[..quotations.partition_point(one => one.start < at)]
  not begun.any(around => around.start < at < around.end)
}

// The paragraphs that a span stands in, whatever quotations run on from them.
pub fn paragraphs_round(cells: [Cell], span: Span) -> Span {
  var start = span.start, end = span.end
  while start > 0 and not ends_paragraph(cells, start - 1) { start -= 1 }
  while end < cells.size and not ends_paragraph(cells, end) { end += 1 }
  Span { start, end }
}

// Its paragraphs and the next, which says whether a quotation runs on.
pub fn paragraphs_and_next(cells: [Cell], span: Span) -> Span {
  around = paragraphs_round(cells, span)
  paragraphs_round(cells, Span { start: around.start, end: run_end(cells, around.end, is_blank) })
}
