// A passage is a paragraph, or several that a quotation runs through. It's the least that the
// cleanup can leave unset, since half a quotation can't be set without the other half. Lists of
// passages and of marks are in the text's order.
import ./cells { Cell }
import ./marks { Mark }
import ./nesting { Quotation }
import ./quotes { ends_paragraph }

// It covers the cells from `start` up to `end`, and is left unset because of the mark `trouble`.
pub data Passage { start: Int, end: Int, trouble: Mark }

fn Passage.has(self, at: Int) -> Bool { @start <= at < @end }

pub fn is_in_any(passages: [Passage], at: Int) -> Bool {
  claim if result {
    any passage in passages { passage.start <= at < passage.end }
  }

  passages.get(passages.partition_point(passage => passage.end <= at))?.has(at) == true
}

pub fn runs_into_any(passages: [Passage], quotation: Quotation) -> Bool {
  next = passages.get(passages.partition_point(passage => passage.start <= quotation.start))
  next is some(passage) and passage.start < quotation.end
}

pub fn merged(these: [Passage], those: [Passage]) -> List<Passage> {
  claim every passage in result { these.has(passage) or those.has(passage) }

  (these + those).sorted_by(passage => passage.start)
}

pub spec fn are_narrow(passages: [Passage], cells: [Cell], quotations: [Quotation]) -> Bool {
  every passage in passages { passage.is_narrow(cells, quotations) }
}

// It reaches out from its trouble only over paragraph ends that a quotation runs through.
spec fn Passage.is_narrow(self, cells: [Cell], quotations: [Quotation]) -> Bool {
  opaque
  every at in @start..@end {
    @trouble.start <= at < @trouble.end
      or (0 <= at < cells.size and not ends_paragraph(cells, at))
      or any around in quotations { around.start < at < around.end }
  }
}

// The passages that these marks stand in, each once.
pub fn passages_of(cells: [Cell], quotations: [Quotation], marks: [Mark]) -> List<Passage> {
  claim are_narrow(result, cells, quotations) and result.size <= marks.size

  var passages = List<Passage>()
  for trouble in marks {
    if passages.last()?.has(trouble.start) == true { continue }
    var start = trouble.start, end = trouble.end
    while start > 0 and not ends_passage(cells, quotations, start - 1) { start -= 1 }
    while end < cells.size and not ends_passage(cells, quotations, end) { end += 1 }
    passages.push(Passage { start, end, trouble })
  }

  passages
}

fn ends_passage(cells: [Cell], quotations: [Quotation], at: Int) -> Bool {
  ends_paragraph(cells, at) and not quotations.any(around => around.start < at < around.end)
}
