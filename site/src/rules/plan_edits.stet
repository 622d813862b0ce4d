part of plan

// The changes that can be made to a plan. One that names a stop does so by its id, and one that
// names a swim by its number. Either does nothing if the plan no longer has it.

pub const swim_step = 15

// The most that a swim that's worked out for the diver descends in a minute.
const descent_pace = 18

pub type Edit =
  | gear(Gear)
  | name(StopId, Text)
  | depth(StopId, StopDepth)
  | minutes(StopId, Stay)
  | swim(index: Int, seconds: Swim)
  | slow_down(swim: Int)
  | add(Subject)
  | remove(StopId)
  | move(StopId, to: Int)

pub fn Plan.apply(edit self, change: Edit) {
  claim never panics
  claim terminates

  // What she enters goes into the plan as it is, and nothing else changes.
  spec before = old self
  claim @gear == if change is :gear(gear) { gear } else { before.gear }
  claim match change {
    :gear(_) => @stops == before.stops and @last_swim == before.last_swim
    :name(id, name) => @last_swim == before.last_swim
      and @stops == before.stops.map(it => if it.id == id { Stop { ..it, name } } else { it })
    :depth(id, depth) => @last_swim == before.last_swim
      and @stops == before.stops.map(it => if it.id == id { Stop { ..it, depth } } else { it })
    :minutes(id, minutes) => @last_swim == before.last_swim
      and @stops == before.stops.map(it => if it.id == id { Stop { ..it, minutes } } else { it })
    :swim(index, seconds) => @is_retimed(before, index)
      and if 0 <= index <= @stops.size { @swim(index).seconds == seconds }
    :slow_down(index) => @is_retimed(before, index)
      and if 0 <= index <= @stops.size { not @swim(index).is_too_fast(@gear) }
    // These three may lengthen swims, but leave each other subject's depth and minutes.
    :add(_) => before.stops.all(it => @has_stay(it))
    :remove(id) =>
      @stops.all(it => it.id != id) and before.stops.all(it => it.id == id or @has_stay(it))
    :move(_, _) => @stops.size == before.stops.size and before.stops.all(it => @has_stay(it))
  }

  // The reef is no nearer for having been rearranged.
  claim if change is :add(_) | :remove(_) | :move(_, _) { @swims_as_long_as(before) }

  match change {
    :gear(gear) => @gear = gear
    :name(id, name) => if @position_of(id) is some(at) { @stops[at].name = name }
    :depth(id, depth) => if @position_of(id) is some(at) { @stops[at].depth = depth }
    :minutes(id, stay) => if @position_of(id) is some(at) { @stops[at].minutes = stay }
    :swim(index, seconds) => @set_swim(index, seconds)
    :slow_down(index) => @slow_down(index)
    :add(subject) => @add(subject)
    :remove(id) => @remove(id)
    :move(id, to) => @move(id, to)
  }
}

// Whether the plan is as it was before, apart from how long one swim takes.
pub spec fn Plan.is_retimed(self, before: Plan, swim: Int) -> Bool {
  @stops.size == before.stops.size
    and (swim == @stops.size or @last_swim == before.last_swim)
    and every index, stop in before.stops {
      @stops[index] == if index == swim { Stop { ..stop, swim: @stops[index].swim } } else { stop }
    }
}

// Whether the plan has this stop, whatever the swim to it takes.
pub spec fn Plan.has_stay(self, stop: Stop) -> Bool {
  any other in @stops { Stop { ..other, swim: stop.swim } == stop }
}

// Whether the swim to the surface, and to each stop that's in both plans, takes at least as long.
spec fn Plan.swims_as_long_as(self, before: Plan) -> Bool {
  @last_swim >= before.last_swim and every was in before.stops {
    every stop in @stops { stop.id != was.id or stop.swim >= was.swim }
  }
}

fn Plan.set_swim(edit self, index: Int, seconds: Swim) {
  if index == @stops.size {
    @last_swim = seconds
  } else if 0 <= index < @stops.size {
    @stops[index].swim = seconds
  }
}

// The shortest time for a swim, in whole steps, that keeps to the ascent limit.
fn gentle_seconds(gear: Gear, from: gas.Meters, to: gas.Meters) -> Swim {
  claim (from - to) * 60 <= gear.ascent_limit * result

  seconds = if from > to {
    gear.seconds_to_rise((from - to) * 100)
  } else {
    ((to - from) * 60).ceil_div(descent_pace)
  }

  max(1, seconds.ceil_div(swim_step)) * swim_step
}

fn Plan.slow_down(edit self, index: Int) {
  claim if 0 <= index <= @stops.size { not @swim(index).is_too_fast(@gear) }

  if not (0 <= index <= @stops.size) { return }
  swim = @swim(index)
  if swim.is_too_fast(@gear) { @set_swim(index, gentle_seconds(@gear, swim.from, swim.to)) }
}

// A new stop goes before the first that's shallower, since a dive is best begun at its deepest.
fn Plan.add(edit self, subject: Subject) {
  if @stops.size == max_stops { return }
  id = @free_id() else return

  depth = subject.usual_depth
  at = @stops.find_where(stop => stop.depth < depth) else @stops.size
  before = copy self

  // `time_new_swims` only ever lengthens a swim, so this one has to start as the shortest there is
  // to end up as the gentle one.
  @stops.insert(at, Stop { id, subject, depth, swim: min_swim, minutes: 3 })
  @time_new_swims(before)
}

fn Plan.free_id(self) -> StopId? {
  claim if result is some(id) {
    every stop in @stops { stop.id != id }
  }

  for id in 0..max_stops {
    if @position_of(id) is none { return id }
  }

  none
}

fn Plan.remove(edit self, id: StopId) {
  at = @position_of(id) else return
  before = copy self
  _ = @stops.remove(at)
  @time_new_swims(before)
}

fn Plan.move(edit self, id: StopId, to: Int) {
  at = @position_of(id) else return
  before = copy self
  stop = @stops.remove(at)
  @stops.insert(to.clamp(0, @stops.size), stop)
  @time_new_swims(before)
}

// Adding, removing or moving a stop gives some swims a new end, and those take at least a gentle
// time. A swim between the same two stops as before keeps its time, even if that's too fast.
fn Plan.time_new_swims(edit self, before: Plan) {
  claim @gear == old @gear and @stops.size == (old @stops).size
  claim every index, stop in old @stops { Stop { ..@stops[index], swim: stop.swim } == stop }
  claim every index, stop in old @stops { @stops[index].swim >= stop.swim }
  claim @last_swim >= old @last_swim

  chosen = List.filled_by(before.stops.size + 1, index => before.ends_of(index))
  for index in 0..=@stops.size {
    if chosen.has(@ends_of(index)) { continue }
    swim = @swim(index)
    gentle = gentle_seconds(@gear, swim.from, swim.to)
    if gentle > swim.seconds { @set_swim(index, gentle) }
  }
}

// The stops that a swim joins, with none for the surface.
fn Plan.ends_of(self, swim: Int) -> (StopId?, StopId?) {
  (@stops.get(swim - 1)?.id, @stops.get(swim)?.id)
}
