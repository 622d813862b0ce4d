// Every field for a number works in tenths, even one that takes only whole numbers.
import ./gas { Tenths }

// A whole number that a field can show, or have as a limit.
pub type Whole = Int where 0 <= it <= 1000

pub fn in_tenths(whole: Whole) -> Tenths { Tenths.units(whole * 10) }
