// Keeps each subject's caption out from under the knobs.
//
// Lengths are in sixteenths of a rem, which are pixels at the usual size of text, from the plot's
// top left corner. The sizes are those in sea.css, and captions.tests checks the two together.
import page { Rect }
import ../rules/gas
import ../rules/outlook { FastAscent, Outlook, Visit }
import ./clearing
import ./scale { Scale }

pub const per_rem = 16.0

// With more subjects than this, a short stay's caption shows only while it's pointed at.
pub const uncrowded = 3

// The depth profile's part of the chart, as large as it's drawn.
pub data Plot { width: F64, height: F64, room: Scale }

// How far a caption is from its usual place, under its subject's picture.
pub data Shift { right: F64 = 0.0, down: F64 = 0.0 }

// A shift for each visit.
pub fn shifts(found: Outlook, plot: Plot) -> List<Shift> {
  knobs = found.visits.map(it => knob(plot.x(it.leaves), plot.y(it.stop.depth)))
    + [knob(plot.x(found.dive.duration()) + 8.0, -7.0)]
  scenery = found.visits.map(it => plot.picture(it)) + found.fast_ascents.map(it => plot.tag(it))

  // The sea goes on a little beyond the plot.
  bounds = Rect { x: -48.0, y: 0.0, width: plot.width + 62.0, height: plot.height + 66.0 }

  homes = found.visits.map(it => plot.caption(it))
  var places = copy homes
  for index, home in homes {
    var neighbors = copy scenery
    for other, visit in found.visits {
      is_shown = found.visits.size <= uncrowded or plot.length(visit) >= 88.0
      if other != index and is_shown { neighbors.push(places[other]) }
    }

    places[index] = clearing.clear_of(knobs, home, neighbors, bounds)
  }

  List.filled_by(homes.size, index => Shift {
    right: places[index].x - homes[index].x,
    down: places[index].y - homes[index].y,
  })
}

fn Plot.x(self, time: Int) -> F64 { @room.across(time) * @width / 100.0 }

fn Plot.y(self, meters: gas.Meters) -> F64 { scale.down(meters * 100) * @height / 100.0 }

fn Plot.length(self, visit: Visit) -> F64 { @x(visit.leaves) - @x(visit.arrives) }

// This is all that a finger can grab, which is more than is drawn.
fn knob(x: F64, y: F64) -> Rect { Rect { x: x - 18.0, y: y - 18.0, width: 36.0, height: 36.0 } }

fn Plot.picture(self, visit: Visit) -> Rect {
  size = (0.9 * @length(visit)).clamp(33.6, 46.4)
  x = @x(visit.arrives) + (@length(visit) - size) / 2.0
  Rect { x, y: @y(visit.stop.depth) + 6.4, width: size, height: size }
}

// A wider font takes up the caption's padding and the room around a knob.
fn Plot.caption(self, visit: Visit) -> Rect {
  picture = @picture(visit)
  width = if visit.available < 100 { 100.0 } else { 114.0 }
  x = picture.x + (picture.width - width) / 2.0
  Rect { x, y: picture.y + picture.height, width, height: 33.2 }
}

fn Plot.tag(self, ascent: FastAscent) -> Rect {
  ends = ascent.starts + ascent.leg.seconds
  (right, down) = if @room.is_early(ends) { (8.0, -24.0) } else { (-98.0, -14.0) }
  Rect { x: @x(ends) + right, y: @y(ascent.leg.to) + down, width: 90.0, height: 18.0 }
}
