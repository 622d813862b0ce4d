// Finds a place for each caption and speed tag, where it hides nothing and nothing hides it.
//
// Lengths are in the unit of sizes.stet, from the plot's top left corner.
import page { Rect }
import ../rules/gas
import ../rules/outlook { FastAscent, Outlook, Visit }
import ../rules/plan { StopId }
import ../words
import ./clearing { Label }
import ./scale { Scale }
import ./sizes

// With more subjects than this, a short stay's caption shows only while it's pointed at.
const uncrowded = 3

// A stay is short if it's drawn narrower than this. No style sheet has that width.
const short_stay = 5.5 * sizes.rem

// A fast ascent's mark is kept clear by boxes of about this width, and by at most so many.
const mark_step = 2.0 * sizes.rem
const max_mark_steps = 6

// The depth profile's part of the chart, as large as it's drawn.
pub data Plot { width: F64, height: F64, room: Scale }

// How far a caption or a tag is from its usual place, and whether it waits to be pointed at.
pub data Placing { right: F64 = 0.0, down: F64 = 0.0, waits: Bool = false }

// There's a tag for each fast ascent, and a caption for each stop.
pub type LabelId = tag(swim: Int) | caption(StopId)

pub type Layout { placings: Map<LabelId, Placing> = Map() }

// Until the plot has been measured the layout is empty, and each label is in its usual place.
pub fn Layout.new() -> Layout { Layout {} }

pub fn Layout.placing(self, id: LabelId) -> Placing { @placings.get(id) else Placing {} }

pub fn layout(found: Outlook, plot: Plot) -> Layout {
  usual = usual_labels(found, plot)
  bounds = plot.bounds()
  labels = usual.map(((_, label)) => Label { ..label, home: pulled_into(bounds, label.home) })
  places = clearing.arrange(labels, fixed_boxes(found, plot), bounds)

  var placings = Map<LabelId, Placing>()
  for index, (id, label) in usual {
    (right, down) = (places[index].x - label.home.x, places[index].y - label.home.y)
    placings[id] = Placing { right, down, waits: label.waits }
  }

  Layout { placings }
}

// The tags have first choice, since only its place tells which ascent a tag is for.
fn usual_labels(found: Outlook, plot: Plot) -> List<(LabelId, Label)> {
  var labels = List<(LabelId, Label)>()
  for ascent in found.fast_ascents {
    labels.push((:tag(ascent.swim), Label { home: plot.tag(ascent), waits: false }))
  }

  for visit in found.visits {
    waits = found.visits.size > uncrowded and plot.length(visit) < short_stay
    labels.push((:caption(visit.stop.id), Label { home: plot.caption(visit), waits }))
  }

  labels
}

// The knobs, the pictures and the marks, which no label may touch.
fn fixed_boxes(found: Outlook, plot: Plot) -> List<Rect> {
  found.visits.map(it => knob(plot.x(it.leaves), plot.y(it.stop.depth)))
    + [knob(plot.x(found.dive.duration()) + sizes.surfacing_right, -sizes.surfacing_up)]
    + found.visits.map(it => plot.picture(it))
    + found.fast_ascents.flat_map(it => plot.mark(it))
}

// The sea goes on a little beyond the plot, and a label may too.
fn Plot.bounds(self) -> Rect {
  Rect {
    x: -sizes.room_left,
    y: -sizes.room_above,
    width: @width + (sizes.room_left + sizes.room_right),
    height: @height + (sizes.room_above + sizes.room_below),
  }
}

// The deepest captions belong a little under the bounds, so that side is left open.
fn pulled_into(bounds: Rect, box: Rect) -> Rect {
  x = max(bounds.x, min(box.x, bounds.x + bounds.width - box.width))
  Rect { ..box, x, y: max(bounds.y, box.y) }
}

fn Plot.x(self, time: Int) -> F64 { @room.across(time) * @width / 100.0 }

fn Plot.y(self, meters: gas.Meters) -> F64 { scale.down(meters * 100) * @height / 100.0 }

fn Plot.length(self, visit: Visit) -> F64 { @x(visit.leaves) - @x(visit.arrives) }

fn knob(x: F64, y: F64) -> Rect {
  size = sizes.knob_with_reach
  Rect { x: x - size / 2.0, y: y - size / 2.0, width: size, height: size }
}

fn Plot.picture(self, visit: Visit) -> Rect {
  size = (sizes.picture_share * @length(visit)).clamp(sizes.smallest_picture, sizes.largest_picture)
  x = @x(visit.arrives) + (@length(visit) - size) / 2.0
  Rect { x, y: @y(visit.stop.depth) + sizes.picture_drop, width: size, height: size }
}

fn Plot.caption(self, visit: Visit) -> Rect {
  picture = @picture(visit)
  width = if visit.available < 100 { sizes.caption_width } else { sizes.wide_caption_width }
  x = picture.x + (picture.width - width) / 2.0
  Rect { x, y: picture.y + picture.height, width, height: sizes.caption_height }
}

fn Plot.tag(self, ascent: FastAscent) -> Rect {
  ends = ascent.starts + ascent.leg.seconds
  width = sizes.bare_tag_width + sizes.tag_character_width * F64(words.ascent_rate(ascent.leg).size)
  (right, up) = if @room.is_early(ends) {
    (sizes.tag_gap, sizes.early_tag_rise)
  } else {
    (-sizes.tag_gap - width, sizes.tag_rise)
  }

  Rect { x: @x(ends) + right, y: @y(ascent.leg.to) - up, width, height: sizes.tag_height }
}

// A fast ascent's red line, as a flight of steps, since one box around a long slope would take up
// much of the sea.
fn Plot.mark(self, ascent: FastAscent) -> List<Rect> {
  (left, bottom) = (@x(ascent.starts), @y(ascent.leg.from))
  (run, rise) = (@x(ascent.starts + ascent.leg.seconds) - left, bottom - @y(ascent.leg.to))
  steps = (run / mark_step).ceil().to_int_clamped(1, max_mark_steps)
  (width, height) = (run / F64(steps), rise / F64(steps))
  List.filled_by(steps, step => Rect {
    x: left + F64(step) * width - sizes.mark_width / 2.0,
    y: bottom - F64(step + 1) * height - sizes.mark_width / 2.0,
    width: width + sizes.mark_width,
    height: height + sizes.mark_width,
  })
}
