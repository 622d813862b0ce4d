import json
import test_tabs { BrowserTab, css, open_tab }
import ./helpers { card_minutes, enter, open_plan, same_tanks, slate_rows, start_printing, text_of }
import ./rules/plan { Plan }
import ./rules/samples { deep_subject_last, plan_of, reef_with_a_big_tank, round_plan }

with test_tabs

const reef_rows: List<Text> = [
  "Seahorse | 28 m | 3:00 | 11:00 | 127 bar | 93 bar | 125 bar | 77 bar",
  "Wreck | 16 m | 14:00 | 24:00 | 74 bar | 65 bar | 69 bar | 54 bar",
  "Octopus | 5 m | 27:00 | 35:00 | 46 bar | 46 bar | 39 bar | 39 bar",
]

test "the slate has a row for each subject, the gear, and how to dive by it" {
  tab = open_plan(reef_with_a_big_tank())
  expect text_of(tab, ".slate th")
    == "Subject | Depth | Arrive | Leave | Your leaving pressure | Your reserve | "
      + "Buddy's leaving pressure | Buddy's reserve"
  expect slate_rows(tab) == reef_rows
  expect tab.texts(css(".facts :is(dt, dd)")) == [
    "Your tank", "12 L at 200 bar, breathing 18 L/min",
    "Buddy's tank", "15 L at 200 bar, breathing 24 L/min",
    "Ascent limit", "9 m/min",
    "Surface at", "36:00",
  ]

  expect text_of(tab, ".slate .rule")
    == "Move on at the leaving time, or when either gauge is down to its leaving pressure, "
      + "whichever comes first."
  expect tab.is_visible("This slate doesn't calculate decompression.")
}

test "a fuller tank changes no row" {
  tab = open_plan(reef_with_a_big_tank())
  enter(tab, "Buddy's tank filled to", "220")
  expect slate_rows(tab) == reef_rows
  expect tab.is_visible("15 L at 220 bar, breathing 24 L/min")
}

test "a leaving pressure allows for a deeper subject to come, and for the start of the ascent" {
  expect slate_rows(open_plan(deep_subject_last())) == [
    "Seahorse | 10 m | 1:00 | 11:00 | 118 bar | 43 bar | 128 bar | 50 bar",
    "Wreck | 30 m | 13:00 | 18:00 | 79 bar | 78 bar | 92 bar | 91 bar",
  ]
}

test "the slate follows a subject that's renamed, moved or removed" {
  tab = open_plan(deep_subject_last())
  enter(tab, "Name of Wreck", "Thistlegorm")
  tab.focus(css("li:has(.subject-seahorse) > button"))
  for key in ["space", "right", "space"] { tab.press(key) }
  expect text_of(tab, ".slate td:first-child") == "Thistlegorm | Seahorse"
  tab.click("Remove Thistlegorm")
  expect text_of(tab, ".slate td:first-child") == "Seahorse"
}

fn advice(tab: BrowserTab) -> Text {
  expect tab.count(css(".slate :is(table, .rule, .facts, button)")) == 0
  text_of(tab, ".to-mend li")
}

test "a plan that runs short gets no slate" {
  mend = "Shorten a stay, go less deep or take more gas."
  expect advice(open_tab("/")) == "The plan runs short at 40:15, in both tanks. {mend}"

  tab = open_plan(reef_with_a_big_tank())
  tab.click(same_tanks)
  expect advice(tab) == "The plan runs short at 21:49, in your buddy's tank. {mend}"
}

test "a plan with a fast ascent gets no slate until that's slowed" {
  tab = open_plan(plan_of(Gear {}, [(120, 8, 40), (15, 20, 5)], 60))
  expect tab.count(css(".too-fast")) == 1 and card_minutes(tab) == "10 | 39"
  expect advice(tab) == "Slow down the ascent at 10:00, which is too fast."

  enter(tab, "Swim there, to Wreck", "240")
  expect card_minutes(tab) == "10 | 31"
  expect slate_rows(tab) == [
    "Seahorse | 40 m | 2:00 | 10:00 | 114 bar | 113 bar | 114 bar | 113 bar",
    "Wreck | 5 m | 14:00 | 34:00 | 41 bar | 41 bar | 41 bar | 41 bar",
  ]
}

test "a plan with two faults is told of both, and one with no subjects to add one" {
  tab = open_plan(round_plan(10, 15, last_swim: 30))
  expect advice(tab).starts_with("The plan runs short at 24:01")
  expect advice(tab).ends_with("| Slow down the ascent at 29:00, which is too fast.")
  expect advice(open_plan(plan_of(Gear {}, [], 60))) == "Add a subject."
}

// It has eight subjects, with names as long as a link might give them, and gear with decimals.
fn longest_slate(gauge: Gauge) -> Plan {
  gear = Gear {
    tank_liters: 30.5,
    breathing: 18.5,
    buddy_breathing: 18.5,
    your_gauge: gauge,
    buddy_gauge: gauge,
  }

  var planned = plan_of(gear, List.filled(8, (120, 12, 10)), 120)
  for id in 0..8 { planned.apply(:name(id, "W".repeat(300))) }
  planned
}

test "“Print slate” prints it alone, and eight subjects fit on one sheet" {
  tab = open_plan(longest_slate(each(Gauge.one_bar, Gauge.hundred_psi)))
  start_printing(tab)
  expect tab.screen().starts_with("at /\nDive slate")
    and tab.screen().ends_with("and your training.")
  expect not tab.is_visible("Print slate") and slate_rows(tab).size == 8
  expect not tab.is_visible("Your gauge") and not tab.is_visible("Buddy's gauge")

  // These are the pixels inside the margins of A4 or Letter, upright and on its side.
  for (width, height) in [(700, 960), (960, 700)] {
    tab.resize(width, height)
    expect (width, tab.bounding_box(css("html")).height <= F64(height)) == (width, true)
    expect not tab.overflows_horizontally(css(".slate .rows"))
  }
}

test "the browser's own Print has the whole page, once she's back on it" {
  tab = open_plan(reef_with_a_big_tank())
  start_printing(tab)
  expect not tab.is_visible(css(".chart"))
  tab.set_printing(false)
  tab.press("ctrl+p")
  tab.set_printing(true)
  expect tab.is_visible(css(".chart"))
}

test "no slate gets onto paper if another tab makes the plan run short meanwhile" {
  tab = open_plan(reef_with_a_big_tank())
  start_printing(tab)
  tab.store(:local, "plan", json.encode(round_plan(10, 15)))
  expect advice(tab).starts_with("The plan runs short at 24:01")
}

test "the slate fits a phone" {
  tab = open_plan(longest_slate(each(Gauge.one_bar, Gauge.hundred_psi)))
  tab.resize(each(340, 700), 800)
  expect not tab.overflows_horizontally(css("html"))
  expect not tab.overflows_horizontally(css(".slate .rows"))
}
