import browser
import json
import test_tabs { BoundingBox, BrowserTab, css, open_blank_tab, wait }
import ./chart/ruler { Ruler }
import ./rules/dive { round_gear }
import ./rules/examples { Example }
import ./rules/gear { Gear, Tank }
import ./rules/plan { Plan, Stay, Stop, StopDepth, StopId, Subject, Swim }

// The tests' figures are worked out by hand from this plan. The tank holds 10 liters at 200 bar,
// and each diver breathes 20 liters a minute. The swims take 10, 12 and 4 bar. A minute takes 8 bar
// with the seahorse, where the reserve is 106, and 4 bar with the turtle, where it's 58.
pub fn round_plan(seahorse: Stay, turtle: Stay, last_swim: Swim = 80) -> Plan {
  stops: List<Stop> = [
    Stop { id: 0, subject: :seahorse, depth: 30, swim: 120, minutes: seahorse },
    Stop { id: 1, subject: :turtle, depth: 10, swim: 120, minutes: turtle },
  ]

  Plan(round_gear, stops, last_swim)
}

// Each row is a stop's swim, stay and depth.
pub fn plan_of(gear: Gear, rows: [(Swim, Stay, StopDepth)], last_swim: Swim) -> Plan {
  var stops = List<Stop>()
  for id, (swim, minutes, depth) in rows {
    stops.push(Stop { id: StopId(id), subject: Subject.all[id], depth, swim, minutes })
  }

  Plan(gear, stops, last_swim)
}

// These two are from the owner's cases for a buddy's tank.
pub fn reef_with_a_big_tank() -> Plan {
  gear = Gear { buddy_breathing: 24, buddy_tank: Tank { liters: 15, fill_bar: 200 } }
  plan_of(gear, [(180, 8, 28), (180, 10, 16), (180, 8, 5)], 60)
}

pub fn deep_subject_last() -> Plan {
  gear = Gear { buddy_breathing: 14, buddy_tank: Tank { liters: 10, fill_bar: 200 } }
  plan_of(gear, [(60, 10, 10), (120, 5, 30)], 200)
}

pub const same_tanks = "Buddy's tank is the same as mine"

pub fn open_plan(planned: Plan, has_touch: Bool = false) -> BrowserTab {
  tab = open_blank_tab()
  if has_touch { tab.add_touch_screen() }
  tab.store(:local, "plan", json.encode(planned))
  tab.visit("/")
  tab
}

pub fn first_plan() -> Plan { Example.deep_seahorse.plan(Gear {}) }

pub fn saved_plan(tab: BrowserTab) -> Plan {
  json.decode<Plan>(tab.stored(:local, "plan") else "") catch _ { panic("a plan is saved") }
}

// The window is tall enough for the whole page, so nothing scrolls.
pub fn open_on_phone(planned: Plan, width: Int = 375) -> BrowserTab {
  tab = open_plan(planned, has_touch: true)
  tab.resize(width, 6000)
  wait(20ms)
  tab
}

pub type Pointer = finger | mouse

pub fn middle(box: BoundingBox) -> (F64, F64) {
  (box.x + box.width / 2.0, box.y + box.height / 2.0)
}

pub fn middle_of(tab: BrowserTab, selector: Str) -> (F64, F64) {
  middle(tab.bounding_box(css(selector)))
}

// Drags from a spot on the page, whatever is there, by so many pixels.
pub fn drag_from(tab: BrowserTab, spot: (F64, F64), right: F64, down: F64, by: Pointer = :finger) {
  (x, y) = spot
  if by == :finger {
    tab.finger_down(css("html"), x, y)
    tab.finger_move(css("html"), x + right, y + down)
    tab.finger_up()
  } else {
    tab.point_at(css("html"), x, y)
    tab.pointer_down()
    tab.point_at(css("html"), x + right, y + down)
    tab.pointer_up()
  }
}

pub fn text_of(tab: BrowserTab, selector: Str) -> Text { tab.texts(css(selector)).join(" | ") }

pub fn style_of(tab: BrowserTab, selector: Str) -> Text {
  tab.attribute(css(selector), "style") else ""
}

pub fn enter(tab: BrowserTab, field: Str, text: Str) {
  tab.type(field, text)
  tab.press("enter")
}

pub fn available(tab: BrowserTab) -> Text { text_of(tab, ".caption span") }

pub fn slate_rows(tab: BrowserTab) -> List<Text> {
  List.filled_by(
    tab.count(css(".slate tbody tr")),
    index => text_of(tab, ".slate tbody tr:nth-child({index + 1}) td"),
  )
}

// With this, no caption moves, and a test that runs many times can use the simulated browser.
pub data NoRuler {}

pub NoRuler is Ruler {
  fn watch(self, _plot: HTMLElement) {}
}
