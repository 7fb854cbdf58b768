// Two marks that would pair up as a quotation may really be apostrophes or measures.
import ./cells { Cell }
import ./context { char_at, is_blank, is_letter, is_space }
import ./leans { looks_like_closer, may_begin_clipped_word, reads_as_clipped }
import ./quotes { Quote, ends_paragraph }
import ./spaces { ends_title }

pub fn may_not_close(cells: [Cell], quote: Quote) -> Bool {
  quote.lean is :may_close(_, _) and not looks_like_closer(cells, quote.at)
}

// Such as the marks of "the ‘80s were the girls’ years", or of "Hawai‘i and the girls’ team". One
// or two words, as in "the ‘80s hits’ album", are likelier to be a quotation.
pub fn are_no_pair(cells: [Cell], first: Quote, last: Quote) -> Bool {
  if not may_not_close(cells, last) { return false }
  is_letter(char_at(cells, first.at - 1))
    or (reads_as_clipped(cells, first.at)
      and cells[first.at..last.at].count(cell => is_blank(cell.char)) >= 2)
}

// Whether a quotation may be no quotation at all, or one whose closing mark was forgotten.
pub fn is_doubtful(cells: [Cell], opening: Quote, closer: Quote, is_outermost: Bool) -> Bool {
  if closer.lean is not :may_close(_, _) { return false }
  is_unsure = may_not_close(cells, closer)
  is_lone_n = closer.at == opening.at + 2 and cells[opening.at + 1].char is 'n' | 'N'
  if (is_unsure or is_lone_n) and may_begin_clipped_word(cells, opening.at) { return true }

  may_measure =
    closer.lean is :may_close(:feet | :inches, _) and is_space(char_at(cells, closer.at + 1))
  if not is_unsure and not may_measure { return false }
  for at in opening.at..closer.at {
    if looks_like_sentence_end(cells, at)
        or (is_unsure and is_outermost and ends_paragraph(cells, at)) {
      return true
    }
  }

  false
}

// This is for copy whose quotes aren't read yet, so it's rougher than `ends_sentence` in
// periods.stet. It knows no abbreviation but a title, and doesn't look past a quote.
pub fn looks_like_sentence_end(cells: [Cell], at: Int) -> Bool {
  cells[at].char is '.' | '!' | '?'
    and is_blank(char_at(cells, at + 1))
    and not ends_title(cells, at + 1)
}
