// How gas is counted. All of it is whole numbers, so a figure is rounded only where a rule says so.
import ./leg { Seconds }

pub const max_meters = 40

pub type Meters = Int where 0 <= it <= max_meters
pub type Centimeters = Int where 0 <= it <= max_meters * 100
pub type Tenths = Decimal(1)

// The fastest breathing is two stressed divers', which the reserve counts in hundredths.
pub type Rate = Int where 0 <= it <= 48_000

// An amount of gas, as the room that it would take up at the surface. The unit is so small that a
// tenth of a liter a minute, for a second, at a mean depth of half a centimeter, is a whole number.
pub const units_per_liter = 1_200_000

// These limits are proved to be more than any dive can ask for, and leave room to scale a figure.
pub const max_amount = 1_000_000_000 * units_per_liter

pub type Amount = Int where -max_amount <= it <= max_amount
pub type Bar = Int where -1_000_000_000 <= it <= 1_000_000_000

// Every 10 m of seawater adds one bar to the one at the surface.
pub fn millibars_at(depth: Centimeters) -> Int { 1000 + depth }

// The gas that's breathed while moving steadily between two depths, by someone who breathes `rate`
// tenths of a liter a minute at the surface. The pressure changes evenly, so its mean is exact.
pub fn breathed(rate: Rate, from: Centimeters, to: Centimeters, seconds: Seconds) -> Int {
  // At one depth, the liters are rate ÷ 10 × (1 + centimeters ÷ 1000) × seconds ÷ 60.
  claim if from == to {
    result * 10 * 1000 * 60 == rate * (1000 + from) * seconds * units_per_liter
  }

  rate * (millibars_at(from) + millibars_at(to)) * seconds
}

pub fn liters_rounded_up(amount: Int) -> Int { amount.ceil_div(units_per_liter) }

// At 20 liters a minute, a minute costs 20 liters at the surface and 80 at 30 m.
expect breathed(200, 0, 0, 60) == 20 * units_per_liter
expect breathed(200, 3000, 3000, 60) == 80 * units_per_liter
expect breathed(200, 3000, 0, 60) == 50 * units_per_liter
