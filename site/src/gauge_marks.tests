// Choosing each diver's gauge, and the slate in its marks.
import test_tabs { BrowserTab, css, open_tab }
import ./helpers { enter, same_tanks, text_of }

with test_tabs

const yours = "Your gauge"
const buddys = "Buddy's gauge"

// The owner's wall dive, as a page with no gauges to choose wrote it.
const old_wall =
  `{"gear":{"tank_liters":12.0,"fill_bar":200,"breathing":18.0,"buddy_breathing":22.0,`
    + `"ascent_limit":9,"stress":1.5,"sorting_minutes":1,"safety_stop_minutes":3,"kept_bar":10,`
    + `"buddy_tank":{"liters":15.0,"fill_bar":200}},"stops":[`
    + `{"id":0,"subject":"seahorse","name":"","depth":24,"swim":120,"minutes":8},`
    + `{"id":1,"subject":"wreck","name":"","depth":7,"swim":180,"minutes":15}],"last_swim":120}`

fn gauges(tab: BrowserTab) -> (Text, Text) { (tab.value(yours), tab.value(buddys)) }

fn wall_with_marks() -> BrowserTab {
  tab = open_tab("/?dive={old_wall}")
  tab.type(yours, "10 bar")
  tab.type(buddys, "100 psi")
  tab
}

test "both gauges can be chosen on a first visit, with no slate, and an example keeps them" {
  tab = open_tab("/")
  expect text_of(tab, ".choices option") == "1 bar | 10 bar | 100 psi | 1 bar | 10 bar | 100 psi"
  expect gauges(tab) == ("one_bar", "one_bar")
  tab.type(yours, "100 psi")
  tab.type(buddys, "10 bar")
  expect tab.is_visible("There's no slate for this plan yet.")
  expect text_of(tab, ".verdict h2") == "Turn back by 40:00"

  tab.click("Examples")
  tab.click("A long, shallow reef")
  expect gauges(tab) == ("hundred_psi", "ten_bar")
}

test "the box for the buddy's tank doesn't affect the gauges" {
  tab = wall_with_marks()
  for _ in 0..2 {
    tab.click(same_tanks)
    expect gauges(tab) == ("ten_bar", "hundred_psi")
  }
}

test "a reload and a copied link both bring back the gauges" {
  tab = wall_with_marks()
  tab.click("Copy link")
  link = tab.copied() else panic("nothing was copied")
  tab.reload()
  for opened in [tab, open_tab("/?{link.cut('?').1 else ""}", browser: "buddy")] {
    expect gauges(opened) == ("ten_bar", "hundred_psi")
  }
}

test "an older link opens with 1 bar, and her gauges are set aside with her plan" {
  tab = wall_with_marks()
  tab.visit("/?dive={old_wall}")
  expect gauges(tab) == ("one_bar", "one_bar")
  tab.click("Set aside")
  tab.click(css(".summary"))
  expect gauges(tab) == ("ten_bar", "hundred_psi")
}

test "so do an older save and an older plan that was set aside" {
  tab = open_tab("/")
  tab.store(:local, "plan", old_wall)
  tab.store(:local, "set aside", `{"plans":[` + old_wall + "]\}")
  tab.reload()
  expect gauges(tab) == ("one_bar", "one_bar") and tab.value("Your buddy's") == "22"
  tab.type(buddys, "100 psi")
  tab.click("Set aside")
  tab.click(css(".summary"))
  expect gauges(tab) == ("one_bar", "one_bar")
}

test "each choice is one step to undo or redo, by the keys too" {
  tab = wall_with_marks()
  tab.press_in(buddys, "ctrl+z")
  expect gauges(tab) == ("ten_bar", "one_bar")
  tab.click("Undo")
  expect gauges(tab) == ("one_bar", "one_bar")
  tab.click("Redo")
  expect gauges(tab) == ("ten_bar", "one_bar")
}

test "two tabs can each choose a gauge" {
  (first, second) = (open_tab("/"), open_tab("/"))
  first.type(yours, "10 bar")
  second.type(buddys, "100 psi")
  expect gauges(first) == ("ten_bar", "hundred_psi") and gauges(second) == gauges(first)
}
