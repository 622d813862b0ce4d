// A drag takes hold of what she sees at the spot that she presses.
import random
import test_tabs { BoundingBox, BrowserTab, css }
import ../helpers {
  Pointer, add_subject, caption_stays, card_minutes, drag, drag_from, first_visit, middle,
  middle_of, open_on_phone, saved_plan, text_of,
}
import ../rules/gear { Gear }
import ../rules/handles { Handle }
import ../rules/plan { Plan, Stop, Subject }
import ../rules/samples { first_plan, plan_of }

with test_tabs

fn phone_with_added(subject: Subject) -> BrowserTab {
  tab = open_on_phone(first_plan())
  add_subject(tab, subject.title)
  tab
}

fn saved_stays(tab: BrowserTab) -> List<Int> { saved_plan(tab).stops.map(it => Int(it.minutes)) }

// The chart shows an hour in 290 pixels, so 24 of them are 5 minutes.
test "each of two knobs that are close together changes its own stay" {
  by = each(Pointer.all)
  (subject, after) = each(("clownfish", [10, 12, 9, 3]), ("jellyfish", [10, 12, 14, 0]))
  tab = phone_with_added(:jellyfish)
  drag_from(tab, middle_of(tab, ".subject-{subject} .knob"), -24.0, 0.0, by)
  expect saved_stays(tab) == after
}

test "a picture beside another subject's knob moves its own subject" {
  tab = open_on_phone(plan_of(Gear {}, [(60, 8, 21), (60, 3, 18), (180, 20, 5)], 60))
  drag_from(tab, middle_of(tab, ".subject-wreck .subject img"), -20.0, 0.0, each(Pointer.all))
  expect saved_plan(tab) == plan_of(Gear {}, [(60, 8, 21), (15, 3, 18), (180, 20, 5)], 60)
}

test "the picture of a manta ray that's added to the first plan moves only the manta ray" {
  tab = phone_with_added(:manta)
  drag_from(tab, middle_of(tab, ".subject-manta .subject img"), 0.0, 20.0, each(Pointer.all))
  expect saved_plan(tab).stops.map(it => Int(it.depth)) == [28, 16, 18, 5]
  expect saved_stays(tab) == [10, 12, 3, 14]
}

test "the picture of a second turtle moves that turtle, and not the first" {
  tab = first_visit()
  add_subject(tab, "Turtle")
  added = saved_plan(tab).stops[2]
  expect added.subject == :turtle and (added.swim, added.minutes, added.depth) == (45, 3, 10)
  expect text_of(tab, ".turn-back") == "Both below reserve at 39:27"

  drag(tab, "#grip-subject-{added.id} img", 0.0, 2.0)
  expect saved_plan(tab).stops.map(it => Int(it.depth)) == [28, 16, 12, 5]
  expect text_of(tab, ".turn-back") == "Both below reserve at 38:48"
  expect card_minutes(tab) == "6 | 6 | 0 | 4"
}

test "the middle of a stay's bar drags its subject" {
  tab = first_visit()
  drag(tab, ".stay.subject-turtle", 0.0, 2.0)
  expect caption_stays(tab) == "10 min at 28 m | 12 min at 18 m | 14 min at 5 m"
  expect text_of(tab, ".verdict h2") == "Turn back by 38:00" and card_minutes(tab) == "7 | 8 | 7"
}

test "a picture can be dragged where it shows through the clear part of another" {
  // The seahorse is narrow, and its picture's square covers the middle of the wreck.
  stops: List<Stop> = [
    Stop { id: 0, subject: :wreck, depth: 20, swim: 900, minutes: 0 },
    Stop { id: 1, subject: :seahorse, depth: 20, swim: 45, minutes: 0 },
  ]

  planned = Plan(Gear {}, stops, 300)
  tab = open_on_phone(planned, width: 440)
  (subject, handle) = each(("wreck", Handle.subject(0)), ("seahorse", Handle.subject(1)))
  spot = middle_of(tab, ".subject-{subject} .subject img")
  expect holds(tab.bounding_box(css(".subject-seahorse .subject img")), spot)
  expect dragged(tab, spot, each(Pointer.all)) == [handle]
}

test "a finger that just misses a knob still takes it" {
  (right, down) = each((15.0, 0.0), (-15.0, 0.0), (0.0, 15.0), (0.0, -15.0))
  tab = open_on_phone(first_plan())
  (x, y) = middle_of(tab, ".subject-clownfish .knob")
  expect dragged(tab, (x + right, y + down), :finger) == [Handle.departure(2)]
}

// The handles whose part of the plan is changed by a drag from this spot.
fn dragged(tab: BrowserTab, spot: (F64, F64), by: Pointer) -> List<Handle> {
  before = saved_plan(tab)
  drag_from(tab, spot, 24.0, 14.0, by)
  after = saved_plan(tab)
  var moved = List<Handle>()
  for index, was in before.stops {
    now = after.stops[index]
    if (now.depth, now.swim) != (was.depth, was.swim) { moved.push(:subject(was.id)) }
    if now.minutes != was.minutes { moved.push(:departure(was.id)) }
  }

  if after.last_swim != before.last_swim { moved.push(:surfacing) }
  moved
}

type Shape = knob | caption | picture
data Drawn { shape: Shape, box: BoundingBox, handle: Handle }

// All that can be dragged, from the top down, in the order that README.md gives.
fn drawn(tab: BrowserTab, planned: Plan) -> List<Drawn> {
  var found = List<Drawn>()
  for (shape, part) in [(Shape.knob, ".knob"), (:caption, ".caption"), (:picture, "img")] {
    for stop in planned.stops.reversed() {
      target = css(".stay.subject-{stop.subject.name} {part}")
      handle = if shape == :knob { Handle.departure(stop.id) } else { :subject(stop.id) }
      if tab.is_visible(target) {
        found.push(Drawn { shape, box: tab.bounding_box(target), handle })
      }
    }

    if shape == :knob {
      found.push(Drawn {
        shape,
        box: tab.bounding_box(css(".surfacing .knob")),
        handle: :surfacing,
      })
    }
  }

  found
}

fn holds(box: BoundingBox, spot: (F64, F64)) -> Bool { depth_in(box, spot) > 0.0 }

// How far a spot is inside a box, in pixels. Outside it, that's negative.
fn depth_in(box: BoundingBox, spot: (F64, F64)) -> F64 {
  (x, y) = middle(box)
  min(box.width / 2.0 - (spot.0 - x).abs(), box.height / 2.0 - (spot.1 - y).abs())
}

fn Drawn.depth(self, spot: (F64, F64)) -> F64 {
  (x, y) = middle(@box)
  if @shape == :knob {
    @box.width / 2.0 - (spot.0 - x).hypot(spot.1 - y)
  } else {
    depth_in(@box, spot)
  }
}

// The handle that shows at a spot on `aim`. It's none on an edge, and where another's picture is
// on top, which may be clear there.
fn seen_at(all: [Drawn], aim: Drawn, spot: (F64, F64)) -> Handle? {
  top = try all.first_where(it => it.depth(spot) > -1.5)
  if top.depth(spot) < 1.5 or (top.shape == :picture and top != aim) { none } else { top.handle }
}

test "among subjects that are close together, a drag changes only the one that shows there" {
  set_time_limit(120s)
  (seed, by) = (each(0..4), each(Pointer.all))
  var dice = random.new(u64(seed))
  rows = List.filled_by(
    2 + seed,
    _ => (15 + dice.below(90), dice.below(5), 1 + 5 * seed + dice.below(8)),
  )

  // A long stay leaves the others little room.
  planned = plan_of(Gear {}, [(300, 25, 30)] + rows, 15)
  tab = open_on_phone(planned)
  all = drawn(tab, planned)
  var tried = 0
  for aim in all {
    // Every picture is painted in its middle.
    reach = if aim.shape == :picture { 0.0 } else { 0.6 }
    (x, y) = middle(aim.box)
    spot = (
      x + (dice.float() - 0.5) * reach * aim.box.width,
      y + (dice.float() - 0.5) * reach * aim.box.height,
    )

    seen = seen_at(all, aim, spot) else continue
    expect (spot, dragged(tab, spot, by)) == (spot, [seen])
    tab.click("Undo")
    tried += 1
  }

  expect tried > rows.size
}
