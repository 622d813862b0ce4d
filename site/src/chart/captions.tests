import test_tabs { BoundingBox, BrowserTab, css, wait }
import ../helpers {
  add_subject, caption_minutes, caption_stays, first_visit, open_plan, pull, release, text_of,
}
import ../rules/examples { Example }
import ../rules/gear { Gear }
import ../rules/plan { Plan, Stop, StopId }
import ../rules/samples { ShortStop, ShortStop, plan_of, reef_with_a_big_tank }

with test_tabs

fn resize(tab: BrowserTab, width: Int) {
  tab.resize(width, 1400)
  wait(20ms)
}

fn boxes(tab: BrowserTab, selector: Str) -> List<BoundingBox> {
  if tab.is_visible(css(selector)) { tab.bounding_boxes(css(selector)) } else { [] }
}

fn shown_captions(tab: BrowserTab) -> List<BoundingBox> { boxes(tab, ".caption") }

// The captions and speed tags that are cut off, or that touch each other, a knob, a picture, the
// mark of a fast ascent or the label of the turn.
fn in_the_way(tab: BrowserTab) -> List<BoundingBox> {
  labels = boxes(tab, ".caption, .speed-tag")
  others = boxes(tab, ".knob, .picture, .turn-back span")
  marks = boxes(tab, ".too-fast")
    .flat_map(it => [0.0, 0.25, 0.5, 0.75, 1.0].map(part => BoundingBox {
      x: it.x + part * it.width,
      y: it.y + (1.0 - part) * it.height,
      width: 0.1,
      height: 0.1,
    }))

  sea = tab.bounding_box(css(".sea"))
  labels.filter(
    label => (labels + others + marks).count(it => it.overlaps(label)) > 1
      or label.x < sea.x
      or label.x + label.width > sea.x + sea.width
      or label.y + label.height > sea.y + sea.height
  )
}

test "on a phone, nothing hides a digit of the reef's captions" {
  tab = open_plan(reef_with_a_big_tank())
  resize(tab, each(375, 390))
  expect caption_minutes(tab) == "10 min available | 13 min available | 14 min available"
  expect shown_captions(tab).size == 3
  expect in_the_way(tab) == []
}

test "on a phone, nothing hides the captions of two subjects at the same depth" {
  tab = open_plan(plan_of(Gear {}, [(180, 6, 24), (120, 4, 24), (120, 7, 9)], 120))
  resize(tab, each(375, 390))
  expect caption_minutes(tab) == "16 min available | 14 min available | 26 min available"
  expect in_the_way(tab) == []
}

test "on a phone, nothing hides a fast ascent's tag or the captions beside it" {
  tab = open_plan(plan_of(Gear {}, [(120, 4, 28), (30, 3, 18), (180, 10, 5)], 60))
  resize(tab, each(375, 390))
  expect caption_minutes(tab) == "18 min available | 22 min available | 46 min available"
  expect text_of(tab, ".speed-tag") == "↑ 20 m/min" and in_the_way(tab) == []
}

test "a caption moves only while it has to" {
  tab = open_plan(reef_with_a_big_tank())
  resize(tab, 375)
  expect text_of(tab, ".moved b") == "10 min at 16 m | 8 min at 5 m"
  resize(tab, 1280)
  expect tab.count(css(".moved")) == 0
}

test "among four subjects, a short stay's caption waits until its picture is pointed at" {
  tab = first_visit()
  add_subject(tab, "Manta ray")
  expect caption_stays(tab) == "10 min at 28 m | 12 min at 16 m | 14 min at 5 m"
  tab.hover(css(".subject-manta .picture"))
  expect caption_stays(tab) == "10 min at 28 m | 12 min at 16 m | 3 min at 15 m | 14 min at 5 m"

  // In a phone's window, every stay is short.
  tab.hover(css("h1"))
  resize(tab, 375)
  expect shown_captions(tab) == []
  tab.hover(css(".subject-manta .picture"))
  expect caption_stays(tab) == "3 min at 15 m"
}

test "a finger can drag each knob, and the captions keep clear meanwhile" {
  (owner, minutes) = each(
    (".surfacing", "8 | 10 | 8"),
    (".subject-seahorse", "6 | 10 | 8"),
    (".subject-wreck", "8 | 8 | 8"),
    (".subject-octopus", "8 | 10 | 6"),
  )

  tab = open_plan(reef_with_a_big_tank(), has_touch: true)
  resize(tab, 375)
  pull(tab, "{owner} .knob", -2.0, 0.0, :finger)
  expect in_the_way(tab) == []
  release(tab, :finger)
  expect tab.texts(css(".caption b")).map(it => "{it.cut(' ').0}").join(" | ") == minutes
  expect tab.count(css(".too-fast")) == if owner == ".surfacing" { 1 } else { 0 }
}

// Among many subjects, a short stay's caption shows only when it has the focus.
fn check_with_focus_on(tab: BrowserTab, stop: Stop) {
  subject = ".subject-{stop.subject.name} .subject"
  tab.press_in(css(subject), "shift")
  expect tab.is_visible(css("{subject} .caption")) and in_the_way(tab) == []
}

fn check_every_caption(planned: Plan, width: Int) {
  tab = open_plan(planned)
  resize(tab, width)
  for stop in planned.stops { check_with_focus_on(tab, stop) }
}

type Width = Int where 320 <= it <= 1400
data Profile { stops: List<ShortStop>, focus: StopId } where stops.size <= 8

test "nothing touches a caption or a tag, for any plan in any window" (
  profile: Profile,
  width: Width,
) {
  set_time_limit(120s)
  rows = profile.stops.map(it => it.row())
  planned = plan_of(Gear {}, rows, 60)
  tab = open_plan(planned)
  resize(tab, width)
  if planned.stops.get(profile.focus) is some(stop) { check_with_focus_on(tab, stop) }
  expect in_the_way(tab) == []
  expect boxes(tab, ".speed-tag").size == planned.dive().fast_ascents().size
  expect rows.size > 3 or shown_captions(tab).size == rows.size
}

test "nothing touches a caption when eight knobs make a wall, or the minutes have four digits" {
  set_time_limit(120s)
  wall = plan_of(Gear {}, List.filled_by(8, index => (15, 0, 5 + 5 * index)), 300)
  sipping = Gear { tank_liters: 40, fill_bar: 300, breathing: 5, buddy_breathing: 5 }
  long = plan_of(sipping, [(60, 4, 12), (60, 2, 1), (60, 1, 13)], 120)
  check_every_caption(each(wall, long), each(340, 700, 1280))
}

test "nothing touches a caption or a tag when every ascent is too fast" {
  set_time_limit(120s)
  stairs = plan_of(Gear {}, List.filled_by(8, index => (15, 1, 40 - 5 * index)), 15)
  slow = plan_of(Gear { ascent_limit: 3 }, [(120, 0, 40), (690, 1, 2)], 15)
  check_every_caption(each(stairs, slow), each(320, 1280))
}

test "nothing touches a caption when one subject has the focus and another is pointed at" {
  tab = open_plan(plan_of(Gear {}, [(600, 9, 30), (120, 2, 10), (60, 2, 10), (600, 9, 3)], 60))
  resize(tab, 375)
  tab.press_in(css(".subject-wreck .subject"), "shift")
  tab.hover(css(".subject-octopus {each(".knob", ".picture")}"))
  expect tab.is_visible(css(".subject-octopus .caption")) and in_the_way(tab) == []
}

test "nothing touches a caption or a tag in the examples, on a phone" {
  check_every_caption(each(Example.all).plan(Gear {}), 375)
}

test "a printout has the captions, and no knobs to hide them" {
  tab = open_plan(reef_with_a_big_tank())
  expect tab.is_visible(css(".knob"))
  tab.set_printing(true)
  expect not tab.is_visible(css(".knob")) and shown_captions(tab).size == 3
}
