import test_tabs { BrowserTab, css, wait }
import ./helpers { enter, open_plan, points_of, style_of, text_of }
import ./rules/samples { reef_with_a_big_tank, round_plan }

with test_tabs

fn moment(tab: BrowserTab) -> Text {
  text_of(tab, ".moment hgroup > *, .gauges .you .pressure, .gauges .you .margin")
}

test "the gauge starts at the first moment below the reserve" {
  tab = open_plan(round_plan(10, 15))
  expect moment(tab) == "24:01 at 10 m | with Turtle | 57 bar | 1 bar below the reserve"
}

test "any moment shows its gas, and what its reserve is made of" {
  tab = open_plan(round_plan(10, 15))
  tab.type("Time in the dive", "420")
  expect moment(tab) == "7:00 at 30 m | with Seahorse | 150 bar | 44 bar above the reserve"
  expect text_of(tab, ".breathing") == "You're breathing 80 L a minute."
  expect tab.texts(css(".parts dt"))[..3]
    == ["Sort it out, 1:00", "Rise together, 3:00", "Safety stop, 3:00"]
  expect text_of(tab, ".parts .you .amount") == "24 bar | 45 bar | 27 bar | 10 bar | 106 bar"
  expect points_of(tab, "polyline.way-up") == "420,30.0 480,30.0 630,5.0 810,5.0 840,0.0"

  // The gauge's face has 200 bar in 270 degrees, with 100 bar straight up.
  expect tab.attribute(css(".you .needle"), "transform") == "rotate(67.5)"
  expect tab.attribute(css(".you circle.gas"), "stroke-dasharray") == "202.5 360"
  expect tab.attribute(css(".you circle.reserve"), "stroke-dasharray") == "143.1 360"
  expect style_of(tab, ".diver").contains("left: 20%")
    and style_of(tab, ".diver").contains("top: 75%")
}

test "a moment shows each tank's gas and reserve" {
  tab = open_plan(reef_with_a_big_tank())
  tab.type("Time in the dive", "660")
  expect text_of(tab, ".gauges .you :is(h3, .pressure, .margin)")
    == "Your tank | 143 bar | 50 bar above the reserve"
  expect text_of(tab, ".gauges .buddy :is(h3, .pressure, .margin)")
    == "Buddy's tank | 139 bar | 62 bar above the reserve"

  // The stages take 239.4, 471.24 and 283.5 liters, from 12 liters or from 15.
  expect text_of(tab, ".parts .you .amount") == "20 bar | 39.3 bar | 23.7 bar | 10 bar | 93 bar"
  expect text_of(tab, ".parts .buddy .amount") == "16 bar | 31.5 bar | 18.9 bar | 10 bar | 77 bar"
  expect tab.attribute(css(".buddy circle.gas"), "stroke-dasharray") == "187.65 360"
  expect tab.attribute(css(".buddy circle.reserve"), "stroke-dasharray") == "103.95 360"
  expect text_of(tab, ".breathing") == "You're breathing 68.4 L a minute."
}

test "only the gauge that's below its reserve is shown as short" {
  tab = open_plan(reef_with_a_big_tank())
  enter(tab, "Buddy's tank size", "12")
  expect text_of(tab, ".moment h2") == "21:49 at 16 m"
  expect text_of(tab, ".gauges .buddy .short") == "64 bar | 1 bar below the reserve"
  expect tab.count(css(".gauges .you .short")) == 0
}

test "a plan that asks for more than the tank holds shows it empty" {
  tab = open_plan(round_plan(30, 15))
  tab.type("Time in the dive", "1980")
  expect moment(tab) == "33:00 at 20 m | on the way to Turtle | 0 bar | The tank is empty"
}

test "the gauge follows the pointer over the chart, and goes back when it leaves" {
  tab = open_plan(round_plan(10, 15))
  tab.point_at(css("#sea"), tab.bounding_box(css("#sea")).width * 7.5 / 35.0, 10.0)
  expect moment(tab).starts_with("7:") and moment(tab).contains("with Seahorse")
  tab.hover("Examples")
  expect moment(tab).starts_with("24:01")
}

test "the dive plays, pauses, goes on to its end and can be played again" {
  set_time_limit(120s)
  tab = open_plan(round_plan(10, 15))
  tab.click("Play the dive")
  wait(2s)
  tab.click("Pause")
  paused = moment(tab)
  expect paused.contains("with Seahorse")
  wait(1s)
  expect moment(tab) == paused
  tab.click("Play the dive")
  wait(9s)
  expect moment(tab)
    == "30:20 at 0 m | on the way to the surface | 34 bar | 24 bar above the reserve"
  tab.click("Play the dive")
  wait(200ms)
  expect moment(tab).contains("on the way to Seahorse")
}

test "changing the plan stops the playback, and shows the new plan's tightest moment" {
  tab = open_plan(round_plan(10, 15))
  tab.click("Play the dive")
  wait(1s)
  enter(tab, "Stay with Turtle", "2")
  wait(1s)
  expect moment(tab) == "12:02 at 29.7 m | on the way to Turtle | 109 bar | 3 bar above the reserve"
}

test "the slider keeps up when the dive grows past its old end" {
  tab = open_plan(round_plan(1, 1))
  enter(tab, "Stay with Turtle", "40")

  // She reaches the turtle at 5:00 with 170 bar, which is 28 minutes above the reserve.
  expect tab.value("Time in the dive") == "1981"
}
