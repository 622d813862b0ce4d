// The steps and questions that the page tests share. Their plans are in rules/samples.tests.
import browser
import json
import test_tabs { BoundingBox, BrowserTab, css, open_blank_tab, open_tab, role, wait }
import ./chart/ruler { Ruler }
import ./rules/plan { Plan }

pub const same_tanks = "Buddy's tank is the same as mine"

pub fn open_plan(planned: Plan, has_touch: Bool = false) -> BrowserTab {
  tab = open_blank_tab()
  if has_touch { tab.add_touch_screen() }
  tab.store(:local, "plan", json.encode(planned))
  tab.visit("/")
  tab
}

// Nothing is saved yet, and the window is a desktop's.
pub fn first_visit() -> BrowserTab {
  tab = open_tab("/")
  tab.resize(1280, 1400)
  wait(20ms)
  tab
}

pub fn saved_plan(tab: BrowserTab) -> Plan {
  json.decode<Plan>(tab.stored(:local, "plan") else "") catch _ { panic("a plan is saved") }
}

// The window is tall enough for the whole page, so nothing scrolls.
pub fn open_on_phone(planned: Plan, width: Int = 375) -> BrowserTab {
  tab = open_plan(planned, has_touch: true)
  tab.resize(width, 6000)
  wait(20ms)
  tab
}

pub type Pointer = finger | mouse

pub fn middle(box: BoundingBox) -> (F64, F64) {
  (box.x + box.width / 2.0, box.y + box.height / 2.0)
}

pub fn middle_of(tab: BrowserTab, selector: Str) -> (F64, F64) {
  middle(tab.bounding_box(css(selector)))
}

// Presses a spot on the page, whatever is there, and moves by so many pixels without letting go.
pub fn pull_from(tab: BrowserTab, spot: (F64, F64), right: F64, down: F64, by: Pointer) {
  corner = tab.bounding_box(css("html"))
  (x, y) = (spot.0 - corner.x, spot.1 - corner.y)
  if by == :finger {
    tab.finger_down(css("html"), x, y)
    tab.finger_move(css("html"), x + right, y + down)
  } else {
    tab.point_at(css("html"), x, y)
    tab.pointer_down()
    tab.point_at(css("html"), x + right, y + down)
  }
}

// The same, from the middle of a grip, by so many of the chart's minutes and meters.
pub fn pull(tab: BrowserTab, grip: Str, minutes: F64, meters: F64, by: Pointer = :mouse) {
  (right, down) = in_pixels(tab, minutes, meters)
  pull_from(tab, middle_of(tab, grip), right, down, by)
}

pub fn release(tab: BrowserTab, by: Pointer = :mouse) {
  if by == :finger { tab.finger_up() } else { tab.pointer_up() }
}

// A drag is a pull that's let go.
pub fn drag_from(tab: BrowserTab, spot: (F64, F64), right: F64, down: F64, by: Pointer) {
  pull_from(tab, spot, right, down, by)
  release(tab, by)
}

pub fn drag(tab: BrowserTab, grip: Str, minutes: F64, meters: F64, by: Pointer = :mouse) {
  pull(tab, grip, minutes, meters, by)
  release(tab, by)
}

// How far across and down the chart draws so many minutes and meters.
pub fn in_pixels(tab: BrowserTab, minutes: F64, meters: F64) -> (F64, F64) {
  plot = tab.bounding_box(css("#sea"))
  (minutes * plot.width / minutes_on_chart(tab), meters * plot.height / 40.0)
}

pub fn minutes_on_chart(tab: BrowserTab) -> F64 {
  view_box = tab.attribute(css("#sea > svg"), "viewBox") else panic("the chart is missing")
  seconds = view_box.split(' ').list()[2].to_float() else panic("a viewBox has four numbers")
  seconds / 60.0
}

pub fn text_of(tab: BrowserTab, selector: Str) -> Text { tab.texts(css(selector)).join(" | ") }

pub fn style_of(tab: BrowserTab, selector: Str) -> Text {
  tab.attribute(css(selector), "style") else ""
}

pub fn enter(tab: BrowserTab, field: Str, text: Str) {
  tab.type(field, text)
  tab.press("enter")
}

pub fn add_subject(tab: BrowserTab, title: Str) {
  tab.click("Add a subject")
  tab.click(role(:menuitem, title))
}

// The first line of each caption on the chart, as in "10 min at 30 m".
pub fn caption_stays(tab: BrowserTab) -> Text { text_of(tab, ".caption b") }

// The second line of each caption, as in "7 min available".
pub fn caption_minutes(tab: BrowserTab) -> Text { text_of(tab, ".caption span") }

// The available minutes on each card, as in "7 | 9".
pub fn card_minutes(tab: BrowserTab) -> Text { text_of(tab, ".visit .minutes b") }

// The `points` of one of the chart's lines or areas, as they're written.
pub fn points_of(tab: BrowserTab, selector: Str) -> Text {
  tab.attribute(css(selector), "points") else panic("the line is missing")
}

// The time and the height of each of those points.
pub fn corners_of(tab: BrowserTab, selector: Str) -> List<(Int, F64)> {
  points_of(tab, selector).split(' ').list().map(point => {
    (x, some(y)) = point.cut(',') else panic("a point has two numbers")
    (x.to_int() else panic("a time is whole"), y.to_float() else panic("a height is a number"))
  })
}

pub fn slate_rows(tab: BrowserTab) -> List<Text> {
  List.filled_by(
    tab.count(css(".slate tbody tr")),
    index => text_of(tab, ".slate tbody tr:nth-child({index + 1}) td"),
  )
}

pub fn start_printing(tab: BrowserTab) {
  tab.click("Print slate")
  wait(100ms)
  tab.set_printing(true)
}

// With this, no caption moves, and a test that runs many times can use the simulated browser.
pub data NoRuler {}

pub NoRuler is Ruler {
  fn watch(self, _plot: HTMLElement) {}
}
