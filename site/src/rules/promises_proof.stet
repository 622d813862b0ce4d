part of promises

proof fn legs_come_in_order(dive: Dive, first: Int, second: Int) {
  require 0 <= first < dive.legs.size and 0 <= second < dive.legs.size
  claim if first < second {
    dive.start_of(first) + dive.legs[first].seconds <= dive.start_of(second)
  }

  if first + 1 < second { legs_come_in_order(dive, first, second - 1) }
}
