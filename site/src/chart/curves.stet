// The lines of the chart. They're in the dive's own units, with seconds across, and each drawing's
// viewBox stretches them to fit.
import ../rules/dive { Dive, Instant, Reading }
import ../rules/gear { Gear }
import ../rules/reserve

pub data Point { time: Int, value: F64 }

// Depths in meters, at the corners of the profile.
pub fn profile(dive: Dive) -> List<Point> {
  var points: List<Point> = [Point { time: 0, value: 0.0 }]
  for index, leg in dive.legs {
    points.push(Point { time: dive.start_of(index + 1), value: F64(leg.to) })
  }

  points
}

// The pressure in the tank. It falls in a straight line during a stay, and curves during a swim.
pub fn tank(dive: Dive) -> List<Point> {
  var points: List<Point> = [Point { time: 0, value: F64(dive.gear.fill_bar) }]
  for index, leg in dive.legs {
    pieces = if leg.is_level() { 1 } else { 8 }
    for piece in 1..=pieces {
      second = leg.seconds * piece / pieces
      value = F64(dive.gas_left(Instant { leg: index, second })) / F64(dive.gear.gas_per_bar())
      points.push(Point { time: dive.start_of(index) + second, value })
    }
  }

  points
}

// The reserve, with a corner on each side of every step, so that it's right at every second.
pub fn reserve_steps(dive: Dive) -> List<Point> {
  var level = reserve.bar(dive.gear, 0)
  var points: List<Point> = [Point { time: 0, value: F64(level) }]
  for index, leg in dive.legs {
    if leg.is_level() { continue }
    start = dive.start_of(index)
    for second in 1..=leg.seconds {
      next = reserve.bar(dive.gear, leg.depth_at(second))
      if next == level { continue }
      points.push(Point { time: start + second - 1, value: F64(level) })
      points.push(Point { time: start + second, value: F64(next) })
      level = next
    }
  }

  points.push(Point { time: dive.duration(), value: F64(level) })
  points
}

// The way that two divers would go up on one tank, from this moment. Depths are in meters.
pub fn way_up(gear: Gear, from: Reading) -> List<Point> {
  ascent = reserve.shared_ascent(gear, from.depth)
  stop_depth = min(from.depth, reserve.safety_stop_depth)
  leaves = from.time + ascent.sorting.seconds
  stops = leaves + gear.seconds_to_rise(from.depth - stop_depth)
  corners = [
    (from.time, from.depth),
    (leaves, from.depth),
    (stops, stop_depth),
    (stops + ascent.stopping.seconds, stop_depth),
    (leaves + ascent.rising.seconds + ascent.stopping.seconds, 0),
  ]

  corners.map(((time, depth)) => Point { time, value: F64(depth) / 100.0 })
}

// The text of an SVG `points` attribute.
pub fn line(points: [Point]) -> Text {
  points.map(it => "{it.time},{it.value.to_fixed(1)}").join(" ")
}

// The same, closed off along `base` to make an area.
pub fn area(points: [Point], base: Int) -> Text {
  [first, .., last] = points else return ""
  "{first.time},{base} {line(points)} {last.time},{base}"
}
