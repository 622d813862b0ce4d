import json
import test_tabs { BrowserTab, css }
import ../helpers {
  caption_minutes, caption_stays, corners_of, enter, minutes_on_chart, open_plan, points_of,
  same_tanks, style_of, text_of,
}
import ../rules/plan
import ../rules/samples { first_plan, reef_with_a_big_tank, round_plan }

with test_tabs

// The value that someone would read off a line at this time.
fn height_at(tab: BrowserTab, selector: Str, time: Int) -> F64 {
  var before = (0, 0.0)
  for (at, value) in corners_of(tab, selector) {
    if at == time { return value }
    if at > time {
      return before.1 + (value - before.1) * F64(time - before.0) / F64(at - before.0)
    }

    before = (at, value)
  }

  panic("the line ends too soon")
}

test "the profile, the gas and the reserve are drawn from the plan" {
  tab = open_plan(round_plan(10, 15))
  expect points_of(tab, ".profile") == "0,0.0 120,30.0 720,30.0 840,10.0 1740,10.0 1820,0.0"

  times = [0, 60, 120, 420, 720, 840, 1740, 1820]
  expect times.map(time => height_at(tab, ".gas-line", time))
    == [200.0, 196.5, 190.0, 150.0, 110.0, 98.0, 38.0, 34.0]
  expect times.map(time => height_at(tab, ".reserve-line", time))
    == [10.0, 68.0, 106.0, 106.0, 106.0, 58.0, 58.0, 10.0]
}

test "each subject shows its available minutes, and the part of its stay that's over them" {
  tab = open_plan(round_plan(10, 15))
  expect caption_stays(tab) == "10 min at 30 m | 15 min at 10 m"
  expect caption_minutes(tab) == "7 min available | 9 min available"
  expect style_of(tab, ".subject-seahorse .excess").contains("width: 30%")
  expect style_of(tab, ".subject-turtle .excess").contains("width: 40%")
}

test "the first moment below the reserve is marked on both halves of the chart" {
  // It's second 1441 of the 2100 that the chart shows, at 58 bar of 200.
  tab = open_plan(round_plan(10, 15))
  expect text_of(tab, ".turn-back") == "Both below reserve at 24:01"
  expect style_of(tab, ".turn-back").contains("left: 68.6")
  for crossing in [".crossing.you", ".crossing.buddy"] {
    expect style_of(tab, crossing).contains("left: 68.6")
    expect style_of(tab, crossing).contains("bottom: 29%")
  }
}

test "a plan that holds marks the latest turn, even if that's off the chart" {
  tab = open_plan(round_plan(5, 2))
  expect text_of(tab, ".turn-back") == "Turn back by 28:00 →"
  expect tab.count(css(".crossing")) == 0 and tab.count(css(".excess")) == 0
}

test "an ascent is marked only if it's faster than the limit" {
  expect open_plan(round_plan(5, 2, last_swim: 60)).count(css(".too-fast")) == 0

  tab = open_plan(round_plan(5, 2, last_swim: 59))
  expect text_of(tab, ".speed-tag") == "↑ 10.2 m/min"
  ends = ["x1", "y1", "x2", "y2"].map(name => tab.attribute(css(".too-fast"), name) else "")
  expect ends == ["660", "10", "719", "0"]
}

test "the red shading is the part of the reserve that's above the gas" {
  tab = open_plan(round_plan(10, 15))
  (gas, reserve) = (points_of(tab, ".gas-line"), points_of(tab, ".reserve-line"))
  expect points_of(tab, ".gas-area") == "0,0 {gas} 1820,0"
  expect points_of(tab, ".reserve-area") == "0,0 {reserve} 1820,0"
  expect points_of(tab, ".short-area") == points_of(tab, ".reserve-area")
  expect points_of(tab, "#above-gas polygon") == "0,200 {gas} 1820,200"
}

test "the stays and the axes' labels stand where the lines are drawn" {
  tab = open_plan(round_plan(10, 15))
  turtle = style_of(tab, ".stay.subject-turtle")
  expect turtle.contains("left: 40%") and turtle.contains("top: 25%")
  expect turtle.contains("width: 42.8")
  expect tab.attribute(css("#sea > svg"), "viewBox") == "0 0 2100 40"

  for (selector, label, place) in [
    (".minutes span", "35 min", "left: 100%"),
    (".tank .grid-line", "150 bar", "bottom: 75%"),
  ] {
    expect (tab.attribute(css(selector, text: label), "style") else "").contains(place)
  }
}

test "the time axis has room after the dive, in steps of five minutes" {
  plans = [round_plan(10, 15), reef_with_a_big_tank(), first_plan()]
  expect plans.map(it => minutes_on_chart(open_plan(it))) == [35.0, 45.0, 55.0]
}

test "the pressure axis makes room for a reserve that's above the fill" {
  tab = open_plan(round_plan(10, 15))
  enter(tab, "Tank size", "4")

  // The 960 liters from 30 m are 240 bar, and 10 are kept.
  expect tab.attribute(css(".tank svg"), "viewBox") == "0 -250 2100 250"
}

test "her buddy's gas and reserve have their own lines and shading" {
  tab = open_plan(reef_with_a_big_tank())
  lines = [".gas-line", ".reserve-line", ".buddy-gas-line", ".buddy-reserve-line"]
  expect lines.map(line => height_at(tab, line, 660)) == [143.6, 93.0, 139.8, 77.0]
  expect tab.texts(css(".legend li"))[..4]
    == ["Your gas", "Your reserve", "Buddy's gas", "Buddy's reserve"]

  (gas, reserve) = (points_of(tab, ".buddy-gas-line"), points_of(tab, ".buddy-reserve-line"))
  expect points_of(tab, ".buddy-short-area") == "0,0 {reserve} 2160,0"
  expect points_of(tab, "#above-buddy-gas polygon") == "0,200 {gas} 2160,200"
}

test "the pressure axis makes room for her buddy's fill and reserve too" {
  (field, text) = each(("Buddy's tank size", "4"), ("Buddy's tank filled to", "201"))
  tab = open_plan(round_plan(10, 15))
  tab.click(same_tanks)
  enter(tab, field, text)
  expect tab.attribute(css(".tank svg"), "viewBox") == "0 -250 2100 250"
}

test "a stay is shown as too long only when it's over its available minutes" {
  tab = open_plan(round_plan(7, 15))
  expect tab.count(css(".over")) == 0
  enter(tab, "Stay with Seahorse", "8")
  expect text_of(tab, ".caption .over") == "7 min available | 13 min available"
}

fn is_on_the_chart(tab: BrowserTab, selector: Str) -> Bool {
  chart = tab.bounding_box(css(".chart"))
  boxes = tab.bounding_boxes(css(selector))
  not boxes.is_empty()
    and boxes.all(it => it.x >= chart.x and it.x + it.width <= chart.x + chart.width)
}

test "the speed of an ascent at the start of the dive can be read" {
  tab = open_plan(round_plan(0, 30))
  enter(tab, "Swim there, to Seahorse", "30")
  enter(tab, "Swim there, to Turtle", "45")
  tab.resize(390, 800)
  expect text_of(tab, ".speed-tag") == "↑ 26.7 m/min" and is_on_the_chart(tab, ".speed-tag")
}

test "no label is cut off, wherever its mark falls on the narrowest chart" {
  set_time_limit(120s)
  tab = open_plan(round_plan(0, 0))
  tab.resize(340, 800)
  for deep in [0, 3, 8, 12, 20, 40, 90] {
    for shallow in [0, 8, 40, 80, 90] {
      var planned = round_plan(plan.Stay(deep), plan.Stay(shallow), last_swim: 15)
      planned.apply(:swim(0, 15))
      planned.apply(:swim(1, 45))
      tab.store(:local, "plan", json.encode(planned))
      expect caption_stays(tab) == "{deep} min at 30 m | {shallow} min at 10 m"
      cut_off =
        [".turn-back span", ".speed-tag", ".caption"].filter(it => not is_on_the_chart(tab, it))
      expect (deep, shallow, cut_off) == (deep, shallow, [])
    }
  }
}
