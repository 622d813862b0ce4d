// Moves labels out from under other things. Lengths are in pixels.
import page { Rect }

// `home` is a label's usual place. Of the labels that wait, only one shows at a time.
pub data Label { home: Rect, waits: Bool }

// A place for each label. Earlier ones have first choice, and those that wait have what's left.
pub fn arrange(labels: [Label], fixed: [Rect], bounds: Rect) -> List<Rect> {
  claim result.size == labels.size
  claim every index, place in result {
    identical(place, Rect { ..labels[index].home, x: place.x, y: place.y })
  }

  // No label touches anything that's fixed, or another label that can show at the same time.
  claim every place in result { is_clear(place, fixed) }
  claim every index, place in result {
    every other, label in labels {
      other == index or label.waits or not place.overlaps(result[other])
    }
  }

  var places = labels.map(it => it.home), taken: List<Rect> = fixed
  for index, label in labels {
    invariant every box in fixed { is_among(box, taken) }
    invariant every placed in 0..index {
      labels[placed].waits or (is_among(places[placed], taken) and is_clear(places[placed], fixed))
    }

    invariant every later in 0..index {
      every earlier in 0..later {
        labels[later].waits or labels[earlier].waits or not places[later].overlaps(places[earlier])
      }
    }

    if label.waits { continue }
    to_come = labels[index + 1..].filter(it => not it.waits).map(it => it.home)
    places[index] = clear_of(taken, label.home, to_come, bounds)
    taken.push(places[index])
  }

  spec shown = places
  for index, label in labels {
    invariant every other, it in labels {
      if it.waits and other < index {
        is_clear(places[other], taken)
      } else {
        identical(places[other], shown[other])
      }
    }

    if label.waits { places[index] = clear_of(taken, label.home, [], bounds) }
  }

  places
}

spec fn is_among(box: Rect, boxes: [Rect]) -> Bool {
  any other in boxes { identical(other, box) }
}

// Where a label goes, if `home` is its usual place. It may not touch what's `taken`, and otherwise
// stays near home, within `bounds`, and off the `neighbors` as far as it can.
fn clear_of(taken: [Rect], home: Rect, neighbors: [Rect], bounds: Rect) -> Rect {
  claim is_clear(result, taken)
  claim if is_clear(home, taken) { identical(result, home) }
  claim identical(result, Rect { ..home, x: result.x, y: result.y })

  if is_clear(home, taken) { return home }

  // The best place is level with home or next to something, both across and down.
  near = taken + neighbors
  lefts = [home.x] + near.flat_map(it => [it.x - home.width - gap, it.x + it.width + gap])
  tops = [home.y] + near.flat_map(it => [it.y - home.height - gap, it.y + it.height + gap])

  var best = below(taken, home)
  var least = if is_inside(best, bounds) { cost(best, home, neighbors) } else { F64.infinity() }
  for x in lefts {
    invariant is_clear(best, taken) and identical(best, Rect { ..home, x: best.x, y: best.y })

    for y in tops {
      tried = Rect { ..home, x, y }
      if distance(tried, home) >= least or not is_inside(tried, bounds) { continue }
      if not is_clear(tried, taken) { continue }
      price = cost(tried, home, neighbors)
      if price < least { (best, least) = (tried, price) }
    }
  }

  best
}

// This keeps two edges apart, however their sums are rounded.
const gap = 0.5

// There's always room under the deepest box.
fn below(taken: [Rect], home: Rect) -> Rect {
  claim is_clear(result, taken) and identical(result, Rect { ..home, y: result.y })

  var top = home.y
  for index, box in taken {
    invariant every passed in taken[..index] { not (top < passed.y + passed.height) }

    if top < box.y + box.height { top = box.y + box.height }
  }

  Rect { ..home, y: top }
}

fn is_clear(box: Rect, taken: [Rect]) -> Bool { taken.all(it => not box.overlaps(it)) }

fn is_inside(box: Rect, bounds: Rect) -> Bool {
  bounds.x <= box.x <= bounds.x + bounds.width - box.width
    and bounds.y <= box.y <= bounds.y + bounds.height - box.height
}

// A label would rather go a pixel farther than cover five square pixels of a neighbor.
fn cost(box: Rect, home: Rect, neighbors: [Rect]) -> F64 {
  distance(box, home) + neighbors.sum(it => shared_area(box, it)) / 5.0
}

fn distance(a: Rect, b: Rect) -> F64 { (a.x - b.x).hypot(a.y - b.y) }

fn shared_area(a: Rect, b: Rect) -> F64 {
  if not a.overlaps(b) { return 0.0 }
  (min(a.x + a.width, b.x + b.width) - max(a.x, b.x))
    * (min(a.y + a.height, b.y + b.height) - max(a.y, b.y))
}
