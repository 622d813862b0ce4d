part of leg

// `exact` is a pressure times `length`, and `rounded` is that pressure rounded up.
proof fn rounding_costs_little(factor: Int, exact: Int, rounded: Int, length: Int) {
  require factor >= 0 and length > 0 and exact >= 2000 * length
  require 0 <= rounded * length - exact < length

  spec really = (factor * exact).ceil_div(length)
  claim really <= factor * rounded <= really + really / 2000
  claim if rounded * length == exact { really == factor * rounded }

  prove factor * exact <= factor * rounded * length

  // The rounding adds less than 1 to a pressure that's at least 2000.
  prove really >= factor * rounded - factor and really >= 2000 * factor
}

// What she breathes when her depth is taken as `depth`, against what she really breathes.
proof fn follows_the_physics(gear: Gear, leg: Leg, second: Int, depth: Int) {
  require 0 <= second <= leg.seconds
  require leg.seconds == 0 or 0 <= depth * leg.seconds - physics.depth(leg, second) < leg.seconds

  spec counted = gear.breathing.units * (2000 + leg.from * 100 + depth) * second
  spec really = physics.breathed(gear, leg, second)
  claim really <= counted <= really + really / 2000
  claim if depth * leg.seconds == physics.depth(leg, second) { counted == really }

  if leg.seconds > 0 {
    factor = gear.breathing.units * second
    exact = (2000 + leg.from * 100) * leg.seconds + physics.depth(leg, second)
    prove gear.breathing.units * physics.exposure(leg, second) == factor * exact
    rounding_costs_little(factor, exact, 2000 + leg.from * 100 + depth, leg.seconds)
  }
}
