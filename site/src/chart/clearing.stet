// Moves a box out from under others. Lengths are in pixels.
import page { Rect }

// Where a caption goes, if `home` is its usual place. It may not touch a knob, and otherwise stays
// near home, within `bounds`, and off the `neighbors` as far as it can.
pub fn clear_of(knobs: [Rect], home: Rect, neighbors: [Rect], bounds: Rect) -> Rect {
  claim is_clear(result, knobs)
  claim if is_clear(home, knobs) { identical(result, home) }
  claim identical(result, Rect { ..home, x: result.x, y: result.y })

  if is_clear(home, knobs) { return home }

  // The best place is level with home or next to something, both across and down.
  near = knobs + neighbors
  lefts = [home.x] + near.flat_map(it => [it.x - home.width - gap, it.x + it.width + gap])
  tops = [home.y] + near.flat_map(it => [it.y - home.height - gap, it.y + it.height + gap])

  var best = below(knobs, home), least = cost(best, home, neighbors)
  for x in lefts {
    invariant is_clear(best, knobs) and identical(best, Rect { ..home, x: best.x, y: best.y })

    for y in tops {
      tried = Rect { ..home, x, y }
      if distance(tried, home) >= least or not is_inside(tried, bounds) { continue }
      if not is_clear(tried, knobs) { continue }
      price = cost(tried, home, neighbors)
      if price < least { (best, least) = (tried, price) }
    }
  }

  best
}

// This keeps two edges apart, however their sums are rounded.
const gap = 0.5

// There's always room under the deepest knob.
fn below(knobs: [Rect], home: Rect) -> Rect {
  claim is_clear(result, knobs) and identical(result, Rect { ..home, y: result.y })

  var top = home.y
  for index, knob in knobs {
    invariant every passed in knobs[..index] { not (top < passed.y + passed.height) }

    if top < knob.y + knob.height { top = knob.y + knob.height }
  }

  Rect { ..home, y: top }
}

fn is_clear(box: Rect, knobs: [Rect]) -> Bool { knobs.all(it => not box.overlaps(it)) }

fn is_inside(box: Rect, bounds: Rect) -> Bool {
  bounds.x <= box.x <= bounds.x + bounds.width - box.width
    and bounds.y <= box.y <= bounds.y + bounds.height - box.height
}

// A caption would rather go a pixel farther than cover five square pixels of a neighbor.
fn cost(box: Rect, home: Rect, neighbors: [Rect]) -> F64 {
  distance(box, home) + neighbors.sum(it => shared_area(box, it)) / 5.0
}

fn distance(a: Rect, b: Rect) -> F64 { (a.x - b.x).hypot(a.y - b.y) }

fn shared_area(a: Rect, b: Rect) -> F64 {
  if not a.overlaps(b) { return 0.0 }
  (min(a.x + a.width, b.x + b.width) - max(a.x, b.x))
    * (min(a.y + a.height, b.y + b.height) - max(a.y, b.y))
}
