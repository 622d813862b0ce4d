// Which leg of the dive each part of a plan is. The legs take turns, from leg 0: a swim, a stay, a
// swim and so on, up to the swim to the surface. A stop is given by its position, from 0.
//
// The claims are written in these, and the code in the functions of plan.stet, which are proved
// against them. So neither may be defined by the other.
import ./plan { Plan }

// One past the last stop, this is the swim to the surface.
pub spec fn swim_to(stop: Int) -> Int { 2 * stop }

pub spec fn stay_at(stop: Int) -> Int { 2 * stop + 1 }

pub spec fn swim_after(stop: Int) -> Int { 2 * stop + 2 }

pub spec fn last_stay(planned: Plan) -> Int { stay_at(planned.stops.size - 1) }

pub spec fn swim_up(planned: Plan) -> Int { swim_to(planned.stops.size) }
