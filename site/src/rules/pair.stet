// Two divers swim the same profile, and whichever tank has less to give decides for both.
import ./available { Minutes }
import ./dive { Dive, Instant }
import ./gear { Diver }

// Whether neither tank is ever below its own reserve.
pub spec fn keeps_both_reserves(dive: Dive) -> Bool {
  dive.keeps_reserve(dive.legs.size) and dive.seen_by(:buddy).keeps_reserve(dive.legs.size)
}

// The first second at which either tank is below its reserve.
pub fn first_shortfall(dive: Dive) -> Instant? {
  (yours, buddys) = (dive.first_shortfall(), dive.seen_by(:buddy).first_shortfall())
  your = yours else return buddys
  buddy = buddys else return yours
  if (buddy.leg, buddy.second) < (your.leg, your.second) { buddy } else { your }
}

// The instant at which either gauge comes closest to its reserve. The tanks may differ in size, so
// they're compared in bar.
pub fn tightest(dive: Dive) -> Instant {
  buddys_dive = dive.seen_by(:buddy)
  (yours, buddys) = (dive.tightest_from(0).0, buddys_dive.tightest_from(0).0)
  is_buddys = buddys_dive.reading(buddys).spare_bar() < dive.reading(yours).spare_bar()
  if is_buddys { buddys } else { yours }
}

// The minutes that both tanks allow at the level leg `stay`, and whose allows fewer, if one does.
pub fn minutes(dive: Dive, stay: Int) -> (Minutes, Diver?) {
  require 0 <= stay < dive.legs.size and dive.legs[stay].is_level()

  yours = available.minutes(dive, stay)
  buddys = available.minutes(dive.seen_by(:buddy), stay)
  (min(yours, buddys), who_has_less(yours, buddys))
}

pub fn who_has_less(yours: Int, buddys: Int) -> Diver? {
  if yours < buddys { :you } else if buddys < yours { :buddy } else { none }
}
