import test_tabs { css, open_tab }
import ./helpers {
  card_minutes, drag, enter, first_visit, open_plan, slate_rows, start_printing, text_of,
}
import ./rules/gear { Gear }
import ./rules/plan { Plan, Stop, StopId }
import ./rules/samples { round_plan }

with test_tabs

test "the first screen has a dive to mend, and says that decompression isn't calculated" {
  tab = open_tab("/")
  expect text_of(tab, ".verdict h2") == "Turn back by 40:00"
  expect tab.is_visible("It doesn't calculate decompression.")
}

test "the README's first dive goes from the first screen to a printed slate" {
  tab = first_visit()
  expect tab.texts(css(".visit .cost")).map(it => "{it.cut(',').0}")
    == ["5.7", "3.9", "2.3"].map(bar => "Each minute costs you {bar} bar")

  enter(tab, "Your buddy's", "20")
  expect text_of(tab, ".turn-back") == "Buddy below reserve at 27:28"
  expect card_minutes(tab) == "5 | 4 | 0"
  drag(tab, ".subject-seahorse .knob", -5.0, 0.0)
  expect text_of(tab, ".verdict h2") == "The reserve holds all the way"

  tab.type("Your gauge", "10 bar")
  tab.type("Buddy's gauge", "100 psi")
  start_printing(tab)
  expect slate_rows(tab) == [
    "Seahorse | 28 m | 3:00 | 8:00 | 150 bar | 90 bar | 2300 psi | 1300 psi",
    "Turtle | 16 m | 11:00 | 23:00 | 90 bar | 60 bar | 1300 psi | 900 psi",
    "Clownfish | 5 m | 26:00 | 40:00 | 50 bar | 50 bar | 700 psi | 700 psi",
  ]
}

test "a plan that runs short says when and where" {
  // She reaches the turtle at 14:00 with 98 bar, and is down to 58 ten minutes later. Leaving just
  // then would put her below the reserve a second into the ascent.
  tab = open_plan(round_plan(10, 15))
  expect text_of(tab, ".verdict h2") == "Turn back by 23:00"
  expect text_of(tab, ".verdict p")
    == "Go straight up from Turtle. "
      + "As planned, at 24:01 both tanks are below the 58 bar that two divers need, at 10 m with Turtle."
}

test "a plan that can't spare a minute for its last subject turns back from an earlier one" {
  // She reaches the seahorse at 2:00 with 190 bar, which is 10.5 minutes above its reserve.
  tab = open_plan(round_plan(11, 2))
  expect text_of(tab, ".verdict h2") == "Turn back by 12:00"
  expect text_of(tab, ".verdict p")
    .starts_with("Go straight up from Seahorse. As planned, at 12:31")
}

test "a plan that runs short on the way up isn't told to turn back after it has" {
  // She leaves the turtle at 20:00, and her slow ascent is below the reserve from 26:08. Leaving at
  // 19:00 would do.
  tab = open_plan(round_plan(10, 6, last_swim: 900))
  expect text_of(tab, ".turn-back") == "Both below reserve at 26:08"
  expect text_of(tab, ".verdict h2") == "Turn back by 19:00"
}

test "a plan that holds says how close it comes" {
  // She leaves the seahorse at 12:00 with 110 bar. Two seconds later she has less, and the
  // shared ascent from 29.67 m takes 953 liters, so the reserve hasn't yet stepped down from 106.
  tab = open_plan(round_plan(10, 2))
  expect text_of(tab, ".verdict h2") == "The reserve holds all the way"
  expect text_of(tab, ".verdict p")
    == "It's closest at 12:02, with 3 bar to spare in each tank. "
      + "You surface at 17:20 with 86 bar, and your buddy with 86 bar."
}

test "fast ascents are listed, and each can be slowed to the limit" {
  tab = open_plan(round_plan(5, 2, last_swim: 30))
  enter(tab, "Swim there, to Turtle", "80")
  expect text_of(tab, ".verdict h2") == "2 ascents are too fast"
  expect tab.texts(css(".fast-ascents span")) == [
    "At 7:00 you rise from 30 m to 10 m at 15 m/min, and your limit is 10.",
    "At 10:20 you rise from 10 m to 0 m at 20 m/min, and your limit is 10.",
  ]

  tab.click("Slow down the ascent at 7:00")
  expect tab.value("Swim there, to Turtle") == "120"
  expect text_of(tab, ".verdict h2") == "1 ascent is too fast"
  tab.click("Slow down the ascent at 11:00")
  expect text_of(tab, ".verdict h2") == "The reserve holds all the way"
  expect tab.count(css(".fast-ascents")) == 0 and tab.count(css(".too-fast")) == 0
}

// This has every limit at once: eight of the longest stays and swims, up and down the whole range.
fn largest_plan(gear: Gear) -> Plan {
  stops = List.filled_by(8, id => Stop {
    id: StopId(id),
    subject: :wreck,
    name: "W".repeat(30),
    depth: if id % 2 == 0 { 40 } else { 1 },
    swim: 900,
    minutes: 90,
  })

  Plan(gear, stops, 900)
}

test "the first screen and the largest plan both fit a phone" {
  tab = open_plan(each(round_plan(10, 15), largest_plan(Gear {})))
  tab.resize(each(340, 700), 800)
  expect not tab.overflows_horizontally(css("html"))
}

test "a reserve that's more than the tank ever held is marked from the first second" {
  gear = Gear {
    tank_liters: 3,
    fill_bar: 60,
    breathing: 60,
    buddy_breathing: 60,
    ascent_limit: 3,
    stress: 4,
    sorting_minutes: 5,
  }

  tab = open_plan(largest_plan(gear))
  expect text_of(tab, ".turn-back") == "Both below reserve at 0:01"
  expect text_of(tab, ".verdict h2") == "There's too little gas for this dive"
  expect tab.texts(css(".visit .minutes")) == List.filled(8, "0 min available")
}

test "the page survives being used at random" {
  set_time_limit(120s)
  tab = open_tab("/")
  tab.run_random_steps(40)
}
