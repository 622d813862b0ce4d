// What moving a handle on the chart does to the plan, whether by a drag or by the arrow keys.
import ./gas
import ./plan { Plan, StopId }

pub type Handle =
  // The subject itself sets the depth, and how long the swim to it takes.
  | subject(StopId)
  // The end of a stay sets how long it lasts.
  | departure(StopId)
  // The end of the dive sets how long the last ascent takes.
  | surfacing

// This is far more than it takes to move any handle from one of its limits to the other.
const max_steps = 10_000

pub type Steps = Int where -max_steps <= it <= max_steps

// The seconds that a handle moves in one step across the chart.
fn Handle.step_seconds(self) -> Int {
  if self is :departure(_) { 60 } else { plan.swim_step }
}

// The plan after a handle has moved so many steps later and meters deeper. A handle that's moved
// too far stops at its limit.
pub fn Handle.moved(self, start: Plan, steps: Steps, meters: Steps) -> Plan {
  claim never panics

  // A drag never touches the gear, or adds, drops or reorders a subject.
  claim result.gear == start.gear and result.stops.size == start.stops.size
  claim every index, stop in start.stops { result.stops[index].id == stop.id }

  // The handle's stop goes as far as it was moved, or to its limit.
  claim every index, stop in start.stops {
    deeper = if self == :subject(stop.id) { meters } else { 0 }
    longer = if self == :departure(stop.id) { steps } else { 0 }
    result.stops[index].depth == (stop.depth + deeper).clamp(1, gas.max_meters)
      and result.stops[index].minutes == (stop.minutes + longer).clamp(0, plan.max_stay)
  }

  // So does the swim that leads to it, and no other swim changes.
  claim every index in 0..=start.stops.size {
    own = if index == start.stops.size { Handle.surfacing } else { :subject(start.stops[index].id) }
    later = if self == own { steps * plan.swim_step } else { 0 }
    result.swim(index).seconds
      == (start.swim(index).seconds + later).clamp(plan.min_swim, plan.max_swim)
  }

  var next = start
  match self {
    :subject(id) => if start.position_of(id) is some(at) {
      next.apply(:depth(id, (start.stops[at].depth + meters).clamp(1, gas.max_meters)))
      next.apply(:swim(at, lengthened(start.stops[at].swim, steps)))
    }
    :departure(id) => if start.position_of(id) is some(at) {
      next.apply(:minutes(id, (start.stops[at].minutes + steps).clamp(0, plan.max_stay)))
    }
    :surfacing => next.apply(:swim(start.stops.size, lengthened(start.last_swim, steps)))
  }

  next
}

fn lengthened(swim: plan.Swim, steps: Steps) -> plan.Swim {
  (swim + steps * plan.swim_step).clamp(plan.min_swim, plan.max_swim)
}

// A pointer that has taken hold of a handle. Distances are measured by the chart as it was at the
// press. If they followed the chart as it grew to fit a longer dive, each move would cause another.
pub data Drag {
  moves: Handle,
  // The grip that the browser gave the press to, which goes on hearing of the pointer. For a wide
  // fingertip, that can be a neighbor of the one that moves.
  heard_by: Handle,
  pointer: Int,
  start_x: F64,
  start_y: F64,
  seconds_per_pixel: F64,
  meters_per_pixel: F64,
  // The plan as letting go would leave it. Until the pointer moves there's none, and no drag shows.
  draft: Plan? = none,
}

// The drag once the pointer is at this spot, if `start` is the plan without it.
pub fn Drag.moved_to(self, start: Plan, x: F64, y: F64) -> Drag {
  seconds = (x - @start_x) * @seconds_per_pixel
  steps = nearest(seconds / F64(@moves.step_seconds()))
  meters = nearest((y - @start_y) * @meters_per_pixel)
  Drag { ..self, draft: @moves.moved(start, steps, meters) }
}

fn nearest(count: F64) -> Steps { count.round().to_int_clamped(-max_steps, max_steps) }
