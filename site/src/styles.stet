// The presets, and how each of them writes a mark.
import json { Json }
import ./marks { Apostrophe, Role, Tie }
import ./signs { Sign }

pub table Style | label: Str {
  american      | "American"
  british       | "British"
  french        | "French"
}

pub Style is Json

pub fn Style.sign_for(self, role: Role) -> Sign {
  claim if role is :apostrophe(_) { result == :apostrophe }

  match role {
    :opening(depth) | :resuming(depth) => quotes(self, depth % 2 == 0).0
    :closing(depth) => quotes(self, depth % 2 == 0).1
    :stray(sign) | :by_hand(sign) => sign
    :apostrophe(_) => :apostrophe
    :feet => :prime
    :inches => :double_prime
    :hyphen => :hyphen
    :range => :en_dash
    :minus => :minus
    :pause => pause(self).0
    :line_end_pause => pause(self).1
    :broken_off => if self == :british { :en_dash } else { :em_dash }
    :lead_in => :em_dash
    :ellipsis => :ellipsis
    :tie(_) => :no_break_space
    :thin_gap => if self == :french { :thin_space } else { :no_space }
    :colon_gap => if self == :french { :no_break_space } else { :no_space }
    :stop(_, _) => :stop_inside  // It's never written, since no reader finds one.
  }
}

// The table of styles in README.md, down to the characters.
pub proof fn each_style_has_its_marks(style: Style, depth: Size) {
  (open, close) = (style.sign_for(:opening(depth)).text, style.sign_for(:closing(depth)).text)
  (is_outer, dash) = (depth % 2 == 0, style.sign_for(:pause).text)
  claim match (style, is_outer) {
    (:american, true) | (:british, false) | (:french, false) => open == "“" and close == "”"
    (:american, false) | (:british, true) => open == "‘" and close == "’"
    (:french, true) => open == "«\u{a0}" and close == "\u{a0}»"
  }

  claim style.sign_for(:resuming(depth)).text == open
  claim match style {
    :american => dash == "—"
    :british => dash == "\u{a0}– "
    :french => dash == "\u{a0}— "
  }

  claim style.sign_for(:line_end_pause).text == match style {
    :american => "—"
    :british => "\u{a0}–"
    :french => "\u{a0}—"
  }

  claim style.sign_for(:broken_off).text == if style == :british { "–" } else { "—" }
  claim style.sign_for(:thin_gap).text == if style == :french { "\u{202f}" } else { "" }
  claim style.sign_for(:colon_gap).text == if style == :french { "\u{a0}" } else { "" }
}

pub proof fn the_styles_share_the_other_marks(
  style: Style,
  kind: Apostrophe,
  tie: Tie,
  sign: Sign,
) {
  claim style.sign_for(:apostrophe(kind)).text == "’"
  claim style.sign_for(:feet).text == "′" and style.sign_for(:inches).text == "\u{2033}"
  claim style.sign_for(:hyphen).text == "-" and style.sign_for(:minus).text == "−"
  claim style.sign_for(:range).text == "–" and style.sign_for(:lead_in).text == "—"
  claim style.sign_for(:ellipsis).text == "…" and style.sign_for(:tie(tie)).text == "\u{a0}"
  claim style.sign_for(:by_hand(sign)) == sign and style.sign_for(:stray(sign)) == sign
}

// Otherwise a reader couldn't tell where a quotation ends, or which one does.
pub proof fn a_closing_mark_is_unlike_its_neighbors(style: Style, depth: Size) {
  close = style.sign_for(:closing(depth)).text
  claim close != style.sign_for(:opening(depth)).text
  claim close != style.sign_for(:closing(depth + 1)).text
}

table quotes(style: Style, is_outer: Bool) -> (Sign, Sign) {
  :american | true  => (:open_double, :close_double)
  :american | false => (:open_single, :close_single)
  :british  | true  => (:open_single, :close_single)
  :british  | false => (:open_double, :close_double)
  :french   | true  => (:open_angle, :close_angle)
  :french   | false => (:open_double, :close_double)
}

// Within a line, and at the end of one.
table pause(style: Style) -> (Sign, Sign) {
  :american => (:em_dash, :em_dash)
  :british  => (:spaced_en_dash, :last_en_dash)
  :french   => (:spaced_em_dash, :last_em_dash)
}
