// Two divers swim the same profile, and whichever tank has less to give decides for both.
import ./available { Minutes }
import ./dive { Dive, Instant }
import ./gear { Diver }

// Whether neither tank is ever below its own reserve.
pub spec fn keeps_both_reserves(dive: Dive) -> Bool {
  dive.keeps_reserve(dive.legs.size) and dive.seen_by(:buddy).keeps_reserve(dive.legs.size)
}

// Whether one tank has its reserve at every second before this one.
pub spec fn holds_until(dive: Dive, at: Instant) -> Bool {
  dive.keeps_reserve(at.leg) and every second in 0..at.second { dive.margin(at.leg, second) >= 0 }
}

// The first second at which either tank is below its reserve.
pub fn first_shortfall(dive: Dive) -> Instant? {
  claim (result is none) == keeps_both_reserves(dive)
  claim if result is some(at) {
    dive.has(at)
      and (dive.margin(at.leg, at.second) < 0 or dive.seen_by(:buddy).margin(at.leg, at.second) < 0)
      and holds_until(dive, at)
      and holds_until(dive.seen_by(:buddy), at)
  }

  (yours, buddys) = (dive.first_shortfall(), dive.seen_by(:buddy).first_shortfall())
  your = yours else return buddys
  buddy = buddys else return yours
  if (buddy.leg, buddy.second) < (your.leg, your.second) { buddy } else { your }
}

// The instant at which either gauge comes closest to its reserve. The tanks may differ in size, so
// they're compared in bar.
pub fn tightest(dive: Dive) -> Instant {
  claim dive.has(result)

  buddys_dive = dive.seen_by(:buddy)
  (yours, buddys) = (dive.tightest_from(0).0, buddys_dive.tightest_from(0).0)
  is_buddys = buddys_dive.reading(buddys).spare_bar() < dive.reading(yours).spare_bar()
  if is_buddys { buddys } else { yours }
}

// The minutes that both tanks allow at the level leg `stay`, and whose allows fewer, if one does.
pub fn minutes(dive: Dive, stay: Int) -> (Minutes, Diver?) {
  require 0 <= stay < dive.legs.size and dive.legs[stay].is_level()

  spec your_most = available.minutes(dive, stay)
  spec buddys_most = available.minutes(dive.seen_by(:buddy), stay)
  claim result.0 == min(your_most, buddys_most)
  claim (result.1 == :you) == (your_most < buddys_most)
  claim (result.1 == :buddy) == (buddys_most < your_most)

  yours = available.minutes(dive, stay)
  buddys = available.minutes(dive.seen_by(:buddy), stay)
  (min(yours, buddys), who_has_less(yours, buddys))
}

// A stay of up to those minutes keeps both reserves, and one that's a minute longer doesn't.
pub proof fn covers_every_length(dive: Dive, stay: Int, changed: Dive) {
  require 0 <= stay < dive.legs.size and dive.legs[stay].is_level()
  require available.differs_only_at(dive, changed, stay)

  spec most = minutes(dive, stay).0
  spec seconds = changed.legs[stay].seconds
  claim if most >= 1 and seconds <= most * 60 { keeps_both_reserves(changed) }
  claim if seconds >= (most + 1) * 60 { not keeps_both_reserves(changed) }

  available.covers_every_length(dive, stay, changed)
  available.covers_every_length(dive.seen_by(:buddy), stay, changed.seen_by(:buddy))
}

// No second of the dive has fewer bar to spare than its tightest.
pub proof fn tightest_spares_least(dive: Dive, at: Instant) {
  require dive.has(at)

  spec closest = dive.tightest_from(0).0
  claim dive.reading(at).spare_bar() >= dive.reading(closest).spare_bar()

  // Both figures are margins that were rounded down, which keeps their order.
  spare_is_the_margin(dive, at)
  spare_is_the_margin(dive, closest)
}

proof fn spare_is_the_margin(dive: Dive, at: Instant) {
  require dive.has(at)

  spec per_bar = dive.gear.gas_per_bar()
  claim 0 <= dive.margin(at.leg, at.second) - dive.reading(at).spare_bar() * per_bar < per_bar
}

pub fn who_has_less(yours: Int, buddys: Int) -> Diver? {
  if yours < buddys { :you } else if buddys < yours { :buddy } else { none }
}
