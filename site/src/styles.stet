// The presets, and how each of them writes a mark.
import json { Json }
import ./marks { Role }
import ./signs { Sign }

pub table Style | label: Str {
  american      | "American"
  british       | "British"
  french        | "French"
}

pub Style is Json

pub fn Style.sign_for(self, role: Role) -> Sign {
  claim if role is :apostrophe(_) { result == :apostrophe }

  match role {
    :opening(depth) | :resuming(depth) => quotes(self, depth % 2 == 0).0
    :closing(depth) => quotes(self, depth % 2 == 0).1
    :stray(sign) | :by_hand(sign) => sign
    :apostrophe(_) => :apostrophe
    :feet => :prime
    :inches => :double_prime
    :hyphen => :hyphen
    :range => :en_dash
    :minus => :minus
    :pause => pause(self)
    :broken_off => if self == :british { :en_dash } else { :em_dash }
    :lead_in => :em_dash
    :ellipsis => :ellipsis
    :tie(_) => :no_break_space
    :thin_gap => if self == :french { :thin_space } else { :no_space }
    :colon_gap => if self == :french { :no_break_space } else { :no_space }
  }
}

table quotes(style: Style, is_outer: Bool) -> (Sign, Sign) {
  :american | true  => (:open_double, :close_double)
  :american | false => (:open_single, :close_single)
  :british  | true  => (:open_single, :close_single)
  :british  | false => (:open_double, :close_double)
  :french   | true  => (:open_angle, :close_angle)
  :french   | false => (:open_double, :close_double)
}

table pause(style: Style) -> Sign {
  :american => :em_dash
  :british  => :spaced_en_dash
  :french   => :spaced_em_dash
}
