// Finds a place for each caption and speed tag, where it hides nothing and nothing hides it.
//
// Lengths are in sixteenths of a rem, which are pixels at the usual size of text, from the plot's
// top left corner. The sizes are those in sea.css, and captions.tests checks the two together.
import page { Rect }
import ../rules/gas
import ../rules/outlook { FastAscent, Outlook, Visit }
import ../words
import ./clearing { Label }
import ./scale { Scale }

pub const per_rem = 16.0

// With more subjects than this, a short stay's caption shows only while it's pointed at.
const uncrowded = 3

// The depth profile's part of the chart, as large as it's drawn.
pub data Plot { width: F64, height: F64, room: Scale }

// How far a caption or a tag is from its usual place, and whether it waits to be pointed at.
pub data Placing { right: F64 = 0.0, down: F64 = 0.0, waits: Bool = false }

// There's a tag for each fast ascent, and a caption for each visit.
pub data Layout { tags: List<Placing> = [], captions: List<Placing> = [] }

pub fn layout(found: Outlook, plot: Plot) -> Layout {
  fixed = found.visits.map(it => knob(plot.x(it.leaves), plot.y(it.stop.depth)))
    + [knob(plot.x(found.dive.duration()) + 8.0, -7.0)]
    + found.visits.map(it => plot.picture(it))
    + found.fast_ascents.flat_map(it => plot.mark(it))

  // The tags come first, since only its place tells which ascent a tag is for.
  usual = found.fast_ascents.map(it => Label { home: plot.tag(it), waits: false })
    + found.visits.map(it => Label {
      home: plot.caption(it),
      waits: found.visits.size > uncrowded and plot.length(it) < 88.0,
    })

  // The sea goes on a little beyond the plot, up to the label of the turn and down to the hint.
  bounds = Rect { x: -48.0, y: -13.5, width: plot.width + 62.0, height: plot.height + 79.5 }

  labels = usual.map(it => Label { ..it, home: pulled_into(bounds, it.home) })
  places = clearing.arrange(labels, fixed, bounds)
  placings = List.filled_by(usual.size, index => Placing {
    right: places[index].x - usual[index].home.x,
    down: places[index].y - usual[index].home.y,
    waits: usual[index].waits,
  })

  tags = found.fast_ascents.size
  Layout { tags: placings[..tags], captions: placings[tags..] }
}

// The deepest captions belong a little under the bounds, so that side is left open.
fn pulled_into(bounds: Rect, box: Rect) -> Rect {
  x = max(bounds.x, min(box.x, bounds.x + bounds.width - box.width))
  Rect { ..box, x, y: max(bounds.y, box.y) }
}

fn Plot.x(self, time: Int) -> F64 { @room.across(time) * @width / 100.0 }

fn Plot.y(self, meters: gas.Meters) -> F64 { scale.down(meters * 100) * @height / 100.0 }

fn Plot.length(self, visit: Visit) -> F64 { @x(visit.leaves) - @x(visit.arrives) }

// This is all that a finger can grab, which is more than is drawn.
fn knob(x: F64, y: F64) -> Rect { Rect { x: x - 18.0, y: y - 18.0, width: 36.0, height: 36.0 } }

fn Plot.picture(self, visit: Visit) -> Rect {
  size = (0.9 * @length(visit)).clamp(33.6, 46.4)
  x = @x(visit.arrives) + (@length(visit) - size) / 2.0
  Rect { x, y: @y(visit.stop.depth) + 6.4, width: size, height: size }
}

// This has a hair's breadth to spare all round. A wider font takes up the caption's padding.
fn Plot.caption(self, visit: Visit) -> Rect {
  picture = @picture(visit)
  width = if visit.available < 100 { 100.0 } else { 114.0 }
  x = picture.x + (picture.width - width) / 2.0
  Rect { x, y: picture.y + picture.height, width, height: 34.0 }
}

fn Plot.tag(self, ascent: FastAscent) -> Rect {
  ends = ascent.starts + ascent.leg.seconds
  width = 21.0 + 6.7 * F64(words.ascent_rate(ascent.leg).size)
  (right, down) = if @room.is_early(ends) { (8.0, -23.0) } else { (-8.0 - width, -13.5) }
  Rect { x: @x(ends) + right, y: @y(ascent.leg.to) + down, width, height: 18.0 }
}

// A fast ascent's red line, as a flight of steps, since one box around a long slope would take up
// much of the sea.
fn Plot.mark(self, ascent: FastAscent) -> List<Rect> {
  (left, bottom) = (@x(ascent.starts), @y(ascent.leg.from))
  (run, rise) = (@x(ascent.starts + ascent.leg.seconds) - left, bottom - @y(ascent.leg.to))
  steps = (run / 32.0).ceil().to_int_clamped(1, 6)
  (width, height) = (run / F64(steps), rise / F64(steps))
  List.filled_by(steps, step => Rect {
    x: left + F64(step) * width - 3.0,
    y: bottom - F64(step + 1) * height - 3.0,
    width: width + 6.0,
    height: height + 6.0,
  })
}
