// Follows a quotation over a line that an e-mail has broken, and that its writer didn't end.
import ./cells { Cell }
import ./context { char_at, is_alphanumeric, is_blank, is_letter, run_end, run_start, word_until }
import ./leans { looks_like_apostrophe, looks_like_closer, looks_like_length, surely_closes }
import ./quotes { Closer, Quote, as_closer, count_unsure, outlook }

// Whether no line from `start` up to `end` stops where a sentence does, as in a wrapped e-mail.
pub fn is_wrapped(cells: [Cell], start: Int, end: Int) -> Bool {
  var is_after_sentence = false
  for cell in cells[start..end] {
    if cell.char == '\n' and is_after_sentence { return false }
    if cell.char is '.' | '!' | '?' | '…' { is_after_sentence = true }
    if is_alphanumeric(cell.char) { is_after_sentence = false }
  }

  true
}

const linking_words: List<Text> = [
  "a", "an", "and", "at", "by", "for", "from", "in", "of", "on", "or", "the", "to", "with",
]

// Whether this line stops where even a headline wouldn't.
fn stops_midphrase(cells: [Cell], at: Int) -> Bool {
  end = run_start(cells, line_end(cells, at), is_blank)
  char_at(cells, end - 1) == ',' or linking_words.has(word_until(cells, end))
}

// A headline, such as "‘Cats’ comes to town", has no period either. The next line is its story.
fn may_be_headline(cells: [Cell], opening: Quote, at: Int) -> Bool {
  next_line = run_end(cells, line_end(cells, at), is_blank)
  before = char_at(cells, run_start(cells, opening.at, is_blank) - 1)
  begins_afresh = opening.is_leading and not is_letter(before) and before != ','
  begins_afresh and not stops_midphrase(cells, at) and not char_at(cells, next_line).is_digit()
}

fn line_end(cells: [Cell], at: Int) -> Int { run_end(cells, at, char => char != '\n') }

// This many characters, with no line that ends a sentence, are a list and not an e-mail's sentence.
// Without a limit, each line of that list would look along all the rest.
const max_wrapped_size = 1000

fn within_reach(ahead: [Quote], from: Int) -> [Quote] {
  ahead[..ahead.partition_point(quote => quote.at <= from + max_wrapped_size)]
}

// The best mark to close a quotation, among the quotes ahead that come after the first `skipped`.
fn best_closer(cells: [Cell], opening: Quote, ahead: [Quote], skipped: Int) -> Int? {
  last = try outlook(ahead, opening.family).last_closer
  passed = ahead.partition_point(quote => quote.at < last.at)
  if passed < skipped { return none }

  // The first likely mark may be a possessive at a line end, with the real one behind it.
  var best: Int? = none
  for quote in ahead[skipped..min(passed + count_unsure(ahead[passed..]) + 1, ahead.size)] {
    if quote.family != opening.family or as_closer(quote.lean) == :missing { continue }
    if looks_like_closer(cells, quote.at) { return quote.at }
    if best is none { best = quote.at }
    if as_closer(quote.lean) == :likely and not looks_like_apostrophe(cells, quote.at) { break }
  }

  best
}

// For a quotation that's still open at the `end` of a paragraph. In a wrapped sentence, a mark that
// may be a measure or a possessive will do to close it. This gives its place, and if it's a guess.
pub fn closer_of_open(cells: [Cell], opening: Quote, end: Int, ahead: [Quote]) -> (Int, Bool)? {
  last_word_end = run_start(cells, end, char => not is_alphanumeric(char) and char != '\n')
  closer = try best_closer(cells, opening, within_reach(ahead, end), 0)
  if not is_wrapped(cells, last_word_end, closer) { return none }
  if looks_like_length(cells, closer) or may_be_headline(cells, opening, end) { return none }
  hints = [stops_midphrase(cells, end), looks_like_closer(cells, closer)]
  if hints.has(true) { (closer, hints.has(false)) } else { none }
}

// Whether a later paragraph has a better closing mark than this possessive or length. The first
// `skipped` of the quotes ahead are in its own paragraph.
pub fn rival_in_later(
  cells: [Cell],
  opening: Quote,
  quote: Quote,
  ahead: [Quote],
  skipped: Int,
) -> Closer {
  if not looks_like_apostrophe(cells, quote.at) and not looks_like_length(cells, quote.at) {
    return :missing
  }

  near = within_reach(ahead, quote.at)
  rival = best_closer(cells, opening, near, skipped) else return :missing
  if cells[rival].char != cells[quote.at].char { return :missing }
  fits = looks_like_closer(cells, rival)

  // After punctuation, the rival will be listed as a stray. After a word, it won't.
  if not is_wrapped(cells, quote.at, rival) {
    return if fits and is_letter(char_at(cells, rival - 1)) { :possible } else { :missing }
  }

  is_cut_short = surely_closes(cells, rival) or not may_be_headline(cells, opening, quote.at)
  if fits and is_cut_short { return :likely }
  could_end_title =
    looks_like_apostrophe(cells, rival) and not outlook(near, opening.family).passes_another
  if fits or is_cut_short or could_end_title { :possible } else { :missing }
}
