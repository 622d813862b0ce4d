// Choosing each diver's gauge, and the slate in its marks.
import test_tabs { BrowserTab, css, open_tab }
import ./helpers {
  caption_minutes, enter, open_plan, same_tanks, slate_rows, start_printing, text_of,
}
import ./rules/gear { Gear }
import ./rules/samples { plan_of }

with test_tabs

const yours = "Your gauge"
const buddys = "Buddy's gauge"

// A dive along a wall, as a page with no gauges to choose wrote it.
const old_wall =
  `{"gear":{"tank_liters":12.0,"fill_bar":200,"breathing":18.0,"buddy_breathing":22.0,`
    + `"ascent_limit":9,"stress":1.5,"sorting_minutes":1,"safety_stop_minutes":3,"kept_bar":10,`
    + `"buddy_tank":{"liters":15.0,"fill_bar":200}},"stops":[`
    + `{"id":0,"subject":"seahorse","name":"","depth":24,"swim":120,"minutes":8},`
    + `{"id":1,"subject":"wreck","name":"","depth":7,"swim":180,"minutes":15}],"last_swim":120}`

fn gauges(tab: BrowserTab) -> (Text, Text) { (tab.value(yours), tab.value(buddys)) }

fn wall_with_marks() -> BrowserTab {
  tab = open_tab("/?dive={old_wall}")
  tab.type(yours, "10 bar")
  tab.type(buddys, "100 psi")
  tab
}

test "both gauges can be chosen on a first visit, with no slate, and an example keeps them" {
  tab = open_tab("/")
  expect text_of(tab, ".choices option") == "1 bar | 10 bar | 100 psi | 1 bar | 10 bar | 100 psi"
  expect gauges(tab) == ("one_bar", "one_bar")
  tab.type(yours, "100 psi")
  tab.type(buddys, "10 bar")
  expect tab.is_visible("There's no slate for this plan yet.")
  expect text_of(tab, ".verdict h2") == "Turn back by 40:00"

  tab.click("Examples")
  tab.click("A long, shallow reef")
  expect gauges(tab) == ("hundred_psi", "ten_bar")
}

test "the box for the buddy's tank doesn't affect the gauges" {
  tab = wall_with_marks()
  for _ in 0..2 {
    tab.click(same_tanks)
    expect gauges(tab) == ("ten_bar", "hundred_psi")
  }
}

test "a reload and a copied link both bring back the gauges" {
  tab = wall_with_marks()
  tab.click("Copy link")
  link = tab.copied() else panic("nothing was copied")
  tab.reload()
  for opened in [tab, open_tab("/?{link.cut('?').1 else ""}", browser: "buddy")] {
    expect gauges(opened) == ("ten_bar", "hundred_psi")
  }
}

test "an older link opens with 1 bar, and her gauges are set aside with her plan" {
  tab = wall_with_marks()
  tab.visit("/?dive={old_wall}")
  expect gauges(tab) == ("one_bar", "one_bar")
  tab.click("Set aside")
  tab.click(css(".summary"))
  expect gauges(tab) == ("ten_bar", "hundred_psi")
}

test "an older save and an older plan that was set aside both open with 1 bar" {
  tab = open_tab("/")
  tab.store(:local, "plan", old_wall)
  tab.store(:local, "set aside", `{"plans":[` + old_wall + "]\}")
  tab.reload()
  expect gauges(tab) == ("one_bar", "one_bar") and tab.value("Your buddy's") == "22"
  tab.type(buddys, "100 psi")
  tab.click("Set aside")
  tab.click(css(".summary"))
  expect gauges(tab) == ("one_bar", "one_bar")
}

test "each choice of a gauge is one step to undo or redo, by the keys too" {
  tab = wall_with_marks()
  tab.press_in(buddys, "ctrl+z")
  expect gauges(tab) == ("ten_bar", "one_bar")
  tab.click("Undo")
  expect gauges(tab) == ("one_bar", "one_bar")
  tab.click("Redo")
  expect gauges(tab) == ("ten_bar", "one_bar")
}

test "two tabs can each choose a gauge" {
  (first, second) = (open_tab("/"), open_tab("/"))
  first.type(yours, "10 bar")
  second.type(buddys, "100 psi")
  expect gauges(first) == ("ten_bar", "hundred_psi") and gauges(second) == gauges(first)
}

fn tanks_on_slate(tab: BrowserTab) -> List<Text> { tab.texts(css(".facts dd"))[..2] }

test "with 1 bar, the slate is in whole bar" {
  tab = open_tab("/?dive={old_wall}")
  expect slate_rows(tab) == [
    "Seahorse | 24 m | 2:00 | 10:00 | 97 bar | 79 bar | 89 bar | 66 bar",
    "Wreck | 7 m | 13:00 | 28:00 | 48 bar | 47 bar | 41 bar | 40 bar",
  ]

  expect tanks_on_slate(tab)
    == ["12 L at 200 bar, breathing 18 L/min", "15 L at 200 bar, breathing 22 L/min"]
}

test "each diver's pressures are marks on that diver's gauge, on screen and on paper" {
  tab = wall_with_marks()
  expect caption_minutes(tab) == "18 min available | 36 min available"
  expect text_of(tab, ".turn-back").starts_with("Turn back by 49:00")
  if each(false, true) { start_printing(tab) }

  expect slate_rows(tab) == [
    "Seahorse | 24 m | 2:00 | 10:00 | 100 bar | 80 bar | 1300 psi | 1000 psi",
    "Wreck | 7 m | 13:00 | 28:00 | 50 bar | 50 bar | 600 psi | 600 psi",
  ]

  expect tanks_on_slate(tab)
    == ["12 L at 200 bar, breathing 18 L/min", "15 L at 200 bar (2901 psi), breathing 22 L/min"]
}

test "the marks follow a shorter stay" {
  tab = wall_with_marks()
  enter(tab, "Stay with Wreck", "12")
  expect slate_rows(tab) == [
    "Seahorse | 24 m | 2:00 | 10:00 | 90 bar | 80 bar | 1200 psi | 1000 psi",
    "Wreck | 7 m | 13:00 | 25:00 | 50 bar | 50 bar | 600 psi | 600 psi",
  ]
}

// Her buddy would need 1900 psi at 24 m, to still have 800 at the end of the next stay.
test "a leaving pressure is worked out from the reserves, and not from their marks" {
  tab = wall_with_marks()
  enter(tab, "Depth of Wreck", "10")
  enter(tab, "Your buddy's", "20")
  enter(tab, "Buddy's tank size", "11")
  enter(tab, "Buddy's tank filled to", "207")
  expect slate_rows(tab) == [
    "Seahorse | 24 m | 2:00 | 10:00 | 110 bar | 80 bar | 1800 psi | 1200 psi",
    "Wreck | 10 m | 13:00 | 28:00 | 50 bar | 50 bar | 800 psi | 800 psi",
  ]

  expect tanks_on_slate(tab)[1] == "11 L at 207 bar (3002 psi), breathing 20 L/min"
}

test "divers with the same tank each have their own gauge" {
  tab = open_plan(plan_of(Gear {}, [(120, 10, 17)], 240))
  stay = "Seahorse | 17 m | 2:00 | 12:00"
  tab.type(yours, "100 psi")
  expect slate_rows(tab) == ["{stay} | 900 psi | 900 psi | 60 bar | 59 bar"]
  expect tanks_on_slate(tab)
    == ["12 L at 200 bar (2901 psi), breathing 18 L/min", "12 L at 200 bar, breathing 18 L/min"]
  tab.type(buddys, "10 bar")
  expect slate_rows(tab) == ["{stay} | 900 psi | 900 psi | 60 bar | 60 bar"]
  tab.click("Undo")
  expect slate_rows(tab) == ["{stay} | 900 psi | 900 psi | 60 bar | 59 bar"]
}

// The nearest mark is often the right one, but here it would be too little.
test "a pressure just above a mark goes up to the next, and a fill in bar isn't rounded" {
  tab = wall_with_marks()
  tab.type(yours, "100 psi")
  tab.type(buddys, "10 bar")
  enter(tab, "Buddy's tank filled to", "207")

  // Her 97, 79, 48 and 47 bar are 1407, 1146, 696 and 682 psi.
  expect slate_rows(tab) == [
    "Seahorse | 24 m | 2:00 | 10:00 | 1500 psi | 1200 psi | 90 bar | 70 bar",
    "Wreck | 7 m | 13:00 | 28:00 | 700 psi | 700 psi | 50 bar | 40 bar",
  ]

  expect tanks_on_slate(tab)[1] == "15 L at 207 bar, breathing 22 L/min"
}

test "a coarse gauge's leaving pressure can be more than the plan leaves in the tank" {
  tab = open_plan(plan_of(Gear {}, [(30, 2, 5), (60, 14, 20), (120, 35, 5)], 60))
  tab.type(yours, "10 bar")
  tab.type(buddys, "100 psi")
  expect slate_rows(tab)[0]
    == "Seahorse | 5 m | 0:30 | 2:30 | 200 bar | 50 bar | 2800 psi | 600 psi"
  tab.type("Time in the dive", "150")
  expect tab.attribute("Time in the dive", "aria-valuetext") == "2:30, 194 bar, buddy 194 bar"
}

test "choosing a gauge changes nothing that's written outside the slate" {
  tab = open_tab("/?dive={old_wall}")
  rest = "main > :not(.slate)"
  before = text_of(tab, rest)
  expect before.contains("Turn back by 49:00") and before.contains("Where the air goes")
  tab.type(each(yours, buddys), each("10 bar", "100 psi"))
  expect text_of(tab, rest) == before
}
