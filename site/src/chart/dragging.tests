import test_tabs { BrowserTab, css, open_tab }
import ../helpers {
  caption_stays, drag, enter, first_visit, in_pixels, middle_of, open_plan, pull, release,
  saved_plan, text_of,
}
import ../rules/samples { round_plan }

with test_tabs

const sea = "#sea"
const seahorse = ".subject-seahorse .subject"
const leaving_seahorse = ".subject-seahorse .knob"

const untouched = "10 min at 30 m | 15 min at 10 m"

test "dragging a stay shorter moves the turn as it goes, and is undone in one step" {
  tab = open_plan(round_plan(10, 15))
  pull(tab, leaving_seahorse, -2.0, 0.0)

  // Two minutes less at 30 m are four more at 10 m.
  expect text_of(tab, ".turn-back") == "Both below reserve at 26:01"
  expect tab.count(css(".former-turn")) == 1
  release(tab)
  expect caption_stays(tab) == "8 min at 30 m | 15 min at 10 m"
    and tab.count(css(".former-turn")) == 0
  tab.click("Undo")
  expect caption_stays(tab) == untouched and tab.is_disabled("Undo")
}

test "dragging a subject sets its depth and when she reaches it" {
  tab = open_plan(round_plan(10, 15))
  drag(tab, seahorse, 1.0, 5.0)
  expect tab.name_of(css(seahorse)) == "Seahorse at 35 m, reached at 3:00"
  expect text_of(tab, ".speed-tag") == "↑ 12.5 m/min"
}

test "dragging the end of the dive earlier makes a fast ascent" {
  tab = open_plan(round_plan(10, 15))
  pull(tab, ".surfacing .knob", -0.5, 0.0)
  expect text_of(tab, ".speed-tag") == "↑ 12 m/min"
}

test "a handle that's dragged too far stops at its limit" {
  tab = open_plan(round_plan(10, 15))
  drag(tab, seahorse, 0.0, -38.0)
  drag(tab, leaving_seahorse, -11.5, 0.0)
  expect caption_stays(tab) == "0 min at 1 m | 15 min at 10 m"
}

test "the chart grows during a drag, so that the whole dive stays on it" {
  tab = open_plan(round_plan(10, 15))
  pull(tab, leaving_seahorse, 20.0, 0.0)
  expect caption_stays(tab) == "30 min at 30 m | 15 min at 10 m"
  (plot, end) = (tab.bounding_box(css(sea)), tab.bounding_box(css(".surfacing .knob")))
  expect end.x < plot.x + plot.width
}

test "a press that doesn't move changes nothing" {
  tab = open_plan(round_plan(10, 15))
  tab.click(css(seahorse))
  box = tab.bounding_box(css(seahorse))
  tab.point_at(css(seahorse), box.width - 2.0, box.height - 2.0)
  expect caption_stays(tab) == untouched and tab.is_disabled("Undo")
}

test "Escape or Undo ends a drag, and the pointer then moves nothing" {
  tab = open_plan(round_plan(10, 15))
  pull(tab, leaving_seahorse, 3.0, 0.0)
  expect caption_stays(tab) != untouched
  tab.press(each("escape", "ctrl+z"))
  tab.point_at(css(sea), 20.0, 20.0)
  release(tab)
  expect caption_stays(tab) == untouched and tab.is_disabled("Undo")
}

test "a change in another tab ends a drag, and isn't overwritten by it" {
  tab = open_plan(round_plan(10, 15))
  other = open_tab("/")
  pull(tab, leaving_seahorse, 3.0, 0.0)
  enter(other, "Filled to", "210")
  release(tab)
  expect caption_stays(tab) == untouched and tab.value("Filled to") == "210"
}

test "a second finger doesn't disturb a drag, and a canceled touch puts the plan back" {
  tab = open_plan(round_plan(10, 15), has_touch: true)
  turtle = ".subject-turtle .subject"
  pull(tab, seahorse, 0.0, -4.0, :finger)
  box = tab.bounding_box(css(turtle))
  (x, y) = (box.width / 2.0, box.height / 2.0)
  tab.finger_down(css(turtle), x, y, finger: 2)
  tab.finger_move(css(turtle), x, y + 40.0, finger: 2)
  tab.finger_up(finger: 2)
  expect caption_stays(tab) == "10 min at 26 m | 15 min at 10 m"
  tab.cancel_touch()
  expect caption_stays(tab) == untouched
}

test "the arrow keys move the handles" {
  tab = open_plan(round_plan(10, 15))
  for key in ["up", "up", "down", "right"] { tab.press_in(css(seahorse), key) }
  expect tab.name_of(css(seahorse)) == "Seahorse at 29 m, reached at 2:15"
  tab.press_in(css(leaving_seahorse), "left")
  expect caption_stays(tab) == "9 min at 29 m | 15 min at 10 m"
}

test "only Left and Right move the end of the dive, a step at a time and as far as its limit" {
  tab = first_visit()
  end = css(".surfacing .knob")
  for key in ["up", "down", "ctrl+left"] { tab.press_in(end, key) }
  expect tab.name_of(end) == "Surface at 46:00" and tab.is_disabled("Undo")

  for (swim, time, tag) in [
    (45, "45:45", ""),
    (30, "45:30", "↑ 10 m/min"),
    (15, "45:15", "↑ 20 m/min"),
    (15, "45:15", "↑ 20 m/min"),
  ] {
    tab.press_in(end, "left")
    expect saved_plan(tab).last_swim == swim and tab.name_of(end) == "Surface at {time}"
    expect text_of(tab, ".speed-tag") == tag
  }

  for _ in 0..3 { tab.click("Undo") }
  expect tab.name_of(end) == "Surface at 46:00" and tab.is_disabled("Undo")
}

test "a handle stays under the pointer while the dive shrinks, or grows within the chart" {
  minutes = each(-8.0, 3.0)
  tab = open_plan(round_plan(10, 15))
  target = middle_of(tab, leaving_seahorse).0 + in_pixels(tab, minutes, 0.0).0
  pull(tab, leaving_seahorse, minutes, 0.0)
  expect (middle_of(tab, leaving_seahorse).0 - target).abs() < 1.0
}

test "a drag works straight after she has typed in a field" {
  tab = open_plan(round_plan(10, 15))
  tab.type("Filled to", "210")
  drag(tab, leaving_seahorse, -2.0, 0.0)
  expect caption_stays(tab) == "8 min at 30 m | 15 min at 10 m" and tab.value("Filled to") == "210"
}

fn saved_after(field: Str, text: Str, grip: Str, presses_enter: Bool) -> Text? {
  tab = open_plan(round_plan(10, 15))
  tab.type(field, text)
  if presses_enter { tab.press("enter") }
  tab.hover(css(grip))
  drag(tab, grip, -1.0, 3.0)
  saved = tab.stored(:local, "plan")
  tab.close()
  saved
}

test "an entry and then a drag give the same plan, with or without Enter between them" {
  set_time_limit(120s)
  (field, text) = each(("Tank size", "12"), ("Depth of Turtle", "12"), ("Name of Turtle", "Tom"))
  grip = each(seahorse, leaving_seahorse, ".surfacing .knob")
  expect saved_after(field, text, grip, false) == saved_after(field, text, grip, true)
}
