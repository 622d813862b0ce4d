// How long the diver can stay with a subject.
import ./dive { Dive }
import ./leg { Leg, max_seconds }

part available_proof

// A leg can be a minute longer than this, so the claims about one more minute always apply.
pub type Minutes = Int where 0 <= it < max_seconds / 60

// The most whole minutes that the level leg `stay` can last, with every other leg as it is, so
// that the gas never falls below the reserve. It's 0 if not even one minute would do.
pub fn minutes(dive: Dive, stay: Int) -> Minutes {
  require 0 <= stay < dive.legs.size and dive.legs[stay].is_level()
  claim never panics
  claim every count: Int {
    if count >= 1 { (count <= result) == can_last(dive, stay, count * 60) }
  }

  if dive.first_shortfall() is some(at) and at.leg < stay { return 0 }

  // Each minute here takes the same gas from every later moment, so the tightest of those decides.
  (_, spare) = dive.tightest_from(stay)
  leg = dive.legs[stay]
  per_minute = Leg { ..leg, seconds: 60 }.cost(dive.gear)
  proof tightest_decides(dive, stay, spare, per_minute)
  max(0, (spare + leg.cost(dive.gear)).floor_div(per_minute))
}

// The gas that it would take to make the level leg `stay` last this long.
pub spec fn extra_gas(dive: Dive, stay: Int, seconds: Int) -> Int {
  leg = dive.legs[stay]
  dive.gear.breathing.units * (2000 + leg.from * 200) * (seconds - leg.seconds)
}

// Whether the dive gets as far as `stay` with its reserve, and has that gas to spare from then on.
pub spec fn can_last(dive: Dive, stay: Int, seconds: Int) -> Bool {
  dive.keeps_reserve(stay) and every leg in stay..dive.legs.size {
    every second in 0..=dive.legs[leg].seconds {
      dive.margin(leg, second) >= extra_gas(dive, stay, seconds)
    }
  }
}

// A stay of up to the available minutes keeps the reserve for the whole dive, and one that's a
// minute or more longer doesn't. That goes for any number of seconds, down to none at all.
pub proof fn covers_every_length(dive: Dive, stay: Int, changed: Dive) {
  require 0 <= stay < dive.legs.size and dive.legs[stay].is_level()
  require differs_only_at(dive, changed, stay)

  spec most = minutes(dive, stay)
  spec seconds = changed.legs[stay].seconds
  claim if most >= 1 and seconds <= most * 60 { changed.keeps_reserve(changed.legs.size) }
  claim if seconds >= (most + 1) * 60 { not changed.keeps_reserve(changed.legs.size) }

  keeps_reserve_if_it_can_last(dive, changed, stay)
  longer_takes_more(dive, stay, seconds, most * 60)
}

// Whether two dives are the same, apart from how long one leg lasts.
pub spec fn differs_only_at(a: Dive, b: Dive, stay: Int) -> Bool {
  a.gear == b.gear and a.legs.size == b.legs.size and every index, leg in a.legs {
    leg.from == b.legs[index].from
      and leg.to == b.legs[index].to
      and (index == stay or leg.seconds == b.legs[index].seconds)
  }
}
