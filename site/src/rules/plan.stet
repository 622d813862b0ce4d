// The plan is what the diver edits and the page saves: her gear, and a stop for each subject.
import json { Json }
import ./dive { Dive }
import ./gas { Meters }
import ./gear { Gear }
import ./leg { Leg }
import ./numbering { stay_at, swim_to, swim_up }

part plan_edits

pub const max_stops = 8
pub const max_stay = 90
pub const min_swim = 15
pub const max_swim = 900

pub type StopDepth = Int where 1 <= it <= gas.max_meters

pub type Stay = Int where 0 <= it <= max_stay
pub type Swim = Int where min_swim <= it <= max_swim
pub type StopId = Int where 0 <= it < max_stops

pub table Subject | title: Str   | usual_depth: StopDepth {
  seahorse        | "Seahorse"   | 28
  wreck           | "Wreck"      | 24
  octopus         | "Octopus"    | 20
  nudibranch      | "Nudibranch" | 18
  manta           | "Manta ray"  | 15
  turtle          | "Turtle"     | 10
  clownfish       | "Clownfish"  | 8
  jellyfish       | "Jellyfish"  | 5
}

pub data Stop {
  key id: StopId,
  subject: Subject,
  name: Text = "",
  depth: StopDepth,
  // The seconds that it takes to get here from the stop before, or from the surface.
  swim: Swim,
  minutes: Stay,
}

pub type Plan {
  pub readonly gear: Gear = Gear {},
  pub readonly stops: List<Stop> = [],
  pub readonly last_swim: Swim = 60,
}
  claim @stops.size <= max_stops
  // allow(slow-guard): A plan has at most eight stops.
  claim every later, stop in @stops {
    every earlier in 0..later { @stops[earlier].id != stop.id }
  }

pub Subject is Json
pub Stop is Json
pub Plan is Json

// Any plan that's saved or put in a link reads back as the same plan.
pub proof fn reads_back(planned: Plan) {
  claim json.try_decode<Plan>(json.encode(planned)) == planned
}

pub fn Plan.new(gear: Gear, stops: [Stop], last_swim: Swim) -> Plan {
  require stops.size <= max_stops
  require every index, stop in stops { stop.id == index }

  Plan { gear, stops, last_swim }
}

pub fn Stop.title(self) -> Text {
  if @name.is_blank() { @subject.title } else { @name.trim() }
}

// A plan's swims are numbered as the stops that they lead to, and the last leads to the surface.
// Its dive has a leg for each swim and each stay, in the order that they're dived.
pub fn swim_leg(swim: Size) -> Int {
  claim result == swim_to(swim)

  2 * swim
}

pub fn stay_leg(stop: Size) -> Int {
  claim result == stay_at(stop)

  swim_leg(stop) + 1
}

pub fn leg_count(stops: Size) -> Int { swim_leg(stops) + 1 }

pub fn is_stay_leg(leg: Int) -> Bool { leg % 2 == 1 }

// The stop that a leg stays at or swims to. For a swim, that's also the swim's number.
pub fn stop_of(leg: Int) -> Int {
  claim if leg >= 0 {
    leg == if is_stay_leg(leg) { stay_at(result) } else { swim_to(result) }
  }

  leg / 2
}

pub fn Plan.swim(self, index: Int) -> Leg {
  require 0 <= index <= @stops.size
  claim every dive: Dive {
    if @is_dived_as(dive) { result == dive.legs[swim_to(index)] }
  }

  from: Meters = if index == 0 { 0 } else { @stops[index - 1].depth }
  stop = @stops.get(index) else return Leg { from, to: 0, seconds: @last_swim }
  Leg { from, to: stop.depth, seconds: stop.swim }
}

// Whether this is the planned dive. It leaves nothing about the dive open.
pub spec fn Plan.is_dived_as(self, dive: Dive) -> Bool {
  legs = dive.legs
  if dive.gear != @gear or legs.size != swim_up(self) + 1 { return false }

  // The dive begins and ends at the surface, and has no jumps that an ascent could hide in.
  is_unbroken = legs[0].from == 0
    and legs[swim_up(self)].to == 0
    and every index in 1..legs.size { legs[index].from == legs[index - 1].to }

  // It has the depths and the times that were planned.
  is_unbroken and legs[swim_up(self)].seconds == @last_swim and every index, stop in @stops {
    legs[swim_to(index)].seconds == stop.swim
      and legs[stay_at(index)]
        == Leg { from: stop.depth, to: stop.depth, seconds: stop.minutes * 60 }
  }
}

pub fn Plan.dive(self) -> Dive {
  claim @is_dived_as(result)

  Dive { gear: @gear, legs: List.filled_by(leg_count(@stops.size), index => @leg(index)) }
}

fn Plan.leg(self, index: Int) -> Leg {
  require 0 <= index < leg_count(@stops.size)

  if not is_stay_leg(index) { return @swim(stop_of(index)) }
  stop = @stops[stop_of(index)]
  Leg { from: stop.depth, to: stop.depth, seconds: stop.minutes * 60 }
}

pub fn Plan.position_of(self, id: StopId) -> Int? { @stops.find_where(stop => stop.id == id) }
