// Lists the characters that look like quotation marks, and looks ahead in that list.
import unicode
import ./cells { Cell }
import ./context { char_at, is_blank, is_tag }
import ./leans { Family, Lean, family_in, family_of, lean_at }

// `is_leading` means that only tags and other quotes come before it in its paragraph.
pub data Quote {
  at: Int,
  family: Family,
  lean: Lean,
  is_leading: Bool,
  may_begin_title: Bool,
  is_guess: Bool = false,
}

pub data Paragraph { end: Int = 0, quotes: List<Quote> = [] }

// No real quotation has this many quotes or paragraphs in it. The limit bounds the time taken.
const max_ahead = 5000

// Blank lines aren't paragraphs.
pub fn paragraphs_of(cells: [Cell]) -> List<Paragraph> {
  var paragraphs = List<Paragraph>(), is_new = true, is_leading = true
  for at, cell in cells {
    if ends_paragraph(cells, at) { (is_new, is_leading) = (true, true) }
    if is_blank(cell.char) { continue }
    if is_new { paragraphs.push(Paragraph {}) }
    is_new = false

    edit paragraph = paragraphs[paragraphs.size - 1]
    paragraph.end = at + 1
    if typed_family(cell) is some(family) {
      lean = lean_at(cells, at)

      // The mark of ‘80s Night’ may, but not that of ‘em.
      may_begin_title =
        cell.char == '‘' and lean is :may_open(_) and not unicode.is_lower(char_at(cells, at + 1))
      paragraph.quotes.push(Quote { at, family, lean, is_leading, may_begin_title })
    } else if not is_tag(cell.char) {
      is_leading = false
    }
  }

  paragraphs
}

// A quote that's set by hand keeps the partner that it had.
pub fn typed_family(cell: Cell) -> Family? {
  family = try family_of(cell.char)
  typed = cell.replaced else return family
  family_in(typed) else family
}

// E-mail is often wrapped, so a line that begins in lower case goes on from the one above.
pub fn ends_paragraph(cells: [Cell], at: Int) -> Bool {
  cells[at].char == '\n' and not unicode.is_lower(char_at(cells, at + 1))
}

// What the quotes ahead offer to a quotation that's open. `passes_another` means that a quotation
// in other marks begins on the way.
pub data Outlook {
  closer: Closer = :missing,
  last_closer: Quote? = none,
  passes_another: Bool = false,
  // The search ended at a mark that may begin a title, but may be an apostrophe.
  meets_title: Bool = false,
}

pub type Closer = missing | possible | likely

pub fn outlook(ahead: [Quote], family: Family) -> Outlook {
  var found = Outlook {}, depth = 0
  for quote in ahead[..min(ahead.size, max_ahead)] {
    closer = as_closer(quote.lean)
    if quote.lean == :opens {
      if depth == 0 and quote.family == family { break }
      found.passes_another = true
      depth += 1
    } else if depth > 0 {
      is_apostrophe = depth == 1 and quote.family == family and quote.lean is :may_close(_, _)
      if is_apostrophe { continue }
      if closer == :likely or (closer == :possible and quote.family != family) { depth -= 1 }
    } else if quote.family == family and closer != :missing {
      found.closer = closer
      found.last_closer = quote
      if closer == :likely { break }
    } else if quote.family == family and quote.may_begin_title {
      found.meets_title = true
      break
    } else if quote.lean == :closes {
      break
    }
  }

  // A paragraph that stops inside another quotation may be closed in the next, or as it's typed.
  if depth > 0 and found.closer == :missing { found.closer = :possible }
  found
}

// How many single marks come next that aren't sure to open or close anything.
pub fn count_unsure(ahead: [Quote]) -> Int {
  near = ahead[..min(ahead.size, max_ahead)]
  near.find_where(quote => {
    quote.family != :single or quote.lean is :opens | :closes or quote.may_begin_title
  }) else near.size
}

pub table as_closer(lean: Lean) -> Closer {
  :closes or :may_close(_, :firm)     => :likely
  :either or :may_close(_, :yielding) => :possible
  else                                => :missing
}

// Whether the quotes ahead can close two quotations in the same marks, as in "a "b" c".
pub fn closes_two(ahead: [Quote], family: Family) -> Bool {
  var open = 2
  for quote in ahead[..min(ahead.size, max_ahead)] {
    if quote.family != family { continue }
    if quote.lean == :opens { open += 1 }
    closer = as_closer(quote.lean)
    if closer == :likely or (closer == :possible and family != :single) { open -= 1 }
    if open == 0 { return true }
  }

  false
}

// Whether the next such mark closes a quotation that was opened in an earlier paragraph.
pub fn closes_later(paragraphs: [Paragraph], family: Family) -> Bool {
  later_closer(paragraphs, family, :likely) is not none
}

// A mark that may be an apostrophe or a measure will do for an inner quotation, if the outer one
// closes after it.
pub fn closes_later_inside(paragraphs: [Paragraph], inner: Family, outer: Family) -> Bool {
  inner_end = later_closer(paragraphs, inner, :possible) else return false
  outer_end = later_closer(paragraphs, outer, :likely) else return false
  inner_end < outer_end
}

fn later_closer(paragraphs: [Paragraph], family: Family, closer: Closer) -> Int? {
  for paragraph in paragraphs[..min(paragraphs.size, max_ahead)] {
    var is_in_another = false
    for quote in paragraph.quotes {
      if quote.family != family {
        is_in_another =
          quote.lean == :opens or (is_in_another and as_closer(quote.lean) == :missing)
        continue
      }

      if quote.lean is :opens | :either { return none }
      if is_in_another and quote.lean is :may_close(_, _) { continue }
      if as_closer(quote.lean) == closer { return quote.at }
    }
  }

  none
}
