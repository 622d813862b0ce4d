// What she has typed counts once she goes on to something else, by finger as by mouse.
import json
import test_tabs { BrowserTab, css, wait }
import ./helpers {
  Pointer, card_minutes, drag, drag_from, enter, middle, middle_of, open_on_phone, saved_plan,
  text_of,
}
import ./rules/gear { Gear }
import ./rules/plan { Plan }
import ./rules/samples { first_plan, plan_of }

with test_tabs

test "a fill that she has typed counts when she drags a knob" {
  tab = open_on_phone(first_plan())
  tab.type("Filled to", "150")
  drag(tab, ".subject-clownfish .knob", -7.0, 0.0, each(Pointer.all))
  expect text_of(tab, ".verdict h2") == "Turn back by 18:00"
  expect text_of(tab, ".turn-back") == "Both below reserve at 18:47"
  expect card_minutes(tab) == "2 | 0 | 0" and tab.is_visible("There's no slate for this plan yet.")
  tab.reload()
  expect (tab.value("Filled to"), tab.value("Stay with Clownfish")) == ("150", "7")
}

test "a subject is dragged from the depth that she has typed" {
  tab = open_on_phone(first_plan())
  tab.type("Depth of Seahorse", "35")
  drag(tab, ".subject-seahorse .subject img", 0.0, 2.0, each(Pointer.all))
  expect tab.value("Depth of Seahorse") == "37" and card_minutes(tab) == "5 | 4 | 0"
}

test "she drags what she pressed on, though her entry puts another subject there" {
  tab = open_on_phone(first_plan())
  enter(tab, "Depth of Turtle", "28")
  tab.type("Stay with Seahorse", "1")
  drag(tab, ".subject-seahorse .subject img", 0.0, 2.0, each(Pointer.all))
  expect saved_plan(tab).stops.map(it => Int(it.depth)) == [30, 28, 5]
}

test "a fill that she has typed counts when she taps the slider, which shows the moment she chose" {
  tab = open_on_phone(plan_of(Gear {}, [(180, 8, 28), (180, 10, 16), (180, 8, 5)], 60))
  tab.type("Filled to", "150")
  tab.tap("Time in the dive")
  expect text_of(tab, ".verdict h2") == "Turn back by 16:00" and card_minutes(tab) == "3 | 2 | 0"
  expect text_of(tab, ".moment h2") == "18:00 at 16 m"
}

test "a stay that she has typed counts when she drags its card" {
  tab = open_on_phone(first_plan())
  tab.type("Stay with Seahorse", "3")
  from = middle_of(tab, "li:has(.subject-seahorse) > button")
  drag_from(tab, from, 0.0, middle_of(tab, "li:has(.subject-turtle)").1 - from.1 - 40.0, :finger)
  wait(1s)
  expect saved_plan(tab).stops.map(it => "{it.title()} {it.minutes}")
    == ["Turtle 12", "Seahorse 3", "Clownfish 14"]
}

// It runs short and rises too fast, so it has the buttons that mend those.
fn plan_to_mend() -> Plan { plan_of(Gear {}, [(120, 30, 20)], 15) }

// This leaves out the field itself, and Undo, which would take the entry back.
const targets =
  ":is(button, input, select, h1, .tank):not([aria-label^=Depth], .toolbar > :first-child)"

test "whatever a finger taps or drags next, the plan has the number that the field shows" {
  set_time_limit(120s)
  distance = each(0.0, 30.0)
  tab = open_on_phone(plan_to_mend())
  field = css(".visit input[aria-label^=Depth]")
  var ignored = List<(F64, F64)>()
  for box in tab.bounding_boxes(css(targets)) {
    tab.store(:local, "plan", json.encode(plan_to_mend()))
    tab.reload()
    tab.type(field, "21")
    drag_from(tab, middle(box), distance, 0.0, :finger)
    if not saved_plan(tab).stops.all(it => it.depth == 21) { ignored.push(middle(box)) }
  }

  expect ignored == []
}

type Entry = turned_down | put_back_by_ctrl_z | name

test "a tap on the slider finishes a number that's turned down, one that Ctrl+Z put back, or a name" {
  entry = each(Entry.all)
  tab = open_on_phone(first_plan())
  match entry {
    :turned_down => tab.type("Filled to", "15")
    :put_back_by_ctrl_z => {
      enter(tab, "Filled to", "232")
      tab.press("ctrl+z")
    }
    :name => tab.type("Name of Turtle", "Tom")
  }

  tab.tap("Time in the dive")
  expect tab.value("Filled to") == "200" and saved_plan(tab).gear.fill_bar == 200
  expect saved_plan(tab).stops[1].name == if entry == :name { "Tom" } else { "" }
}

test "Undo takes back an entry that she hadn't finished" {
  tab = open_on_phone(first_plan())
  enter(tab, "Filled to", "232")
  tab.type("Filled to", "150")
  tab.tap("Undo")
  expect tab.value("Filled to") == "232" and saved_plan(tab).gear.fill_bar == 232
}

test "a finger in the field itself leaves her typing" {
  tab = open_on_phone(first_plan())
  tab.type("Filled to", "15")
  drag_from(tab, middle(tab.bounding_box("Filled to")), each(0.0, -30.0), 0.0, :finger)
  expect tab.value("Filled to") == "15" and tab.is_focused("Filled to")
}

test "a tap reaches the field that she aimed at, though her entry moves it down the page" {
  tab = open_on_phone(first_plan())
  before = tab.bounding_box("Stay with Turtle")
  tab.type("Swim there, to Turtle", "15")
  tab.tap("Stay with Turtle")
  expect tab.bounding_box("Stay with Turtle").y > before.y + before.height
  expect tab.is_focused("Stay with Turtle")
}
