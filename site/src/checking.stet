// Checks that a mark has come out as what it was read to be.
import ./cells { Cell }
import ./context { char_at, is_space, run_end, run_start }
import ./marks { Mark }
import ./reading { Reading }
import ./setting { Setting }
import ./styles { Style }

pub fn is_miswritten(
  cells: [Cell],
  reading: Reading,
  setting: Setting,
  mark: Mark,
  style: Style,
) -> Bool {
  if mark.role is :apostrophe(_) {
    return char_at(setting.cells, setting.position_of(mark.start)) != '’'
  }

  sign = style.sign_for(mark.role)
  if mark.role.is_plain() {
    return setting.text_for(mark) != sign.text
      and not is_reshaped_dash(cells, reading, setting, mark, style)
  }

  not setting.has_sign(mark.start, sign) and is_paired_quote(reading, mark)
}

// There are two things that a rereading may do to a dash. It may change the spaces round one that
// breaks off, as in "I –" or "so– yes". And directly after an opening mark, whose space it shares
// in French, it may make it another kind of dash.
pub fn is_reshaped_dash(
  cells: [Cell],
  reading: Reading,
  setting: Setting,
  mark: Mark,
  style: Style,
) -> Bool {
  claim if result {
    mark.role == :broken_off
      or (mark.role is :hyphen | :range | :minus | :pause | :lead_in
        and any before in reading.marks {
          before.end == mark.start and before.role is :opening(_) | :resuming(_)
        })
  }

  shown = setting.cells
  at = run_end(shown, setting.position_of(run_start(cells, mark.start, is_space)), is_space)
  end = setting.position_of(mark.end)
  if at >= end or run_end(shown, at + 1, is_space) < end { return false }
  dash = char_at(shown, at)
  if mark.role == :broken_off {
    return dash == if style == :british { '–' } else { '—' }
  }

  mark.role is :hyphen | :range | :minus | :pause | :lead_in
    and dash is '-' | '−' | '–' | '—'
    and reading.follows_opening(mark)
}

// A quotation that's never closed is left out, with all that's in it. Every quotation is one while
// it's being typed, and it can't always be read back: a British ‘em with no partner is ’em.
pub fn is_paired_quote(reading: Reading, mark: Mark) -> Bool {
  mark.role is :opening(_) | :resuming(_) | :closing(_) and reading.quotations.all(around => {
    around.is_closed or not (around.start <= mark.start < around.end)
  })
}
