import test_tabs { open_tab }
import ./helpers { caption_minutes, enter, open_plan, text_of }
import ./rules/samples { round_plan }

with test_tabs

fn link_to_round_plan() -> Text {
  tab = open_plan(round_plan(10, 15))
  enter(tab, "Name of Turtle", "Tom & Jérôme #2")
  tab.click("Copy link")
  link = tab.copied() else panic("nothing was copied")
  expect link.starts_with("http")
  "/?{link.cut('?').1 else ""}"
}

test "a link opens the same dive in another browser, and Undo brings back the one it replaced" {
  buddy = open_tab(link_to_round_plan(), browser: "buddy")
  expect caption_minutes(buddy) == "7 min available | 9 min available"
  expect text_of(buddy, ".verdict p").ends_with("with Tom & Jérôme #2.")
  buddy.click("Undo")
  expect text_of(buddy, ".verdict h2") == "Turn back by 40:00"
}

test "changes to a linked dive outlast a reload" {
  buddy = open_tab(link_to_round_plan(), browser: "buddy")
  enter(buddy, "Filled to", "210")
  buddy.reload()
  expect buddy.value("Filled to") == "210" and buddy.address() == "/"
}

test "a link that's cut short, or breaks a limit, leaves the plan alone" {
  stop = `{"id":0,"subject":"turtle","depth":9,"swim":60,"minutes":5}`
  dive = each(
    `{"stops":[`,
    `{"gear":{"tank_liters":0}}`,
    `{"gear":{"buddy_tank":{"liters":12,"fill_bar":301}}}`,
    `{"gear":{"buddy_tank":{"liters":12}}}`,
    `{"gear":{"your_gauge":"five_bar"}}`,
    `{"gear":{"buddy_gauge":100}}`,
    `{"gear":{"buddy_gauge":null}}`,
    `{"stops":[` + "{stop},{stop}]\}",
  )

  tab = open_plan(round_plan(10, 15))
  tab.visit("/?dive={dive}")
  expect tab.is_visible("That link's dive couldn't be read, so yours is unchanged.")
  expect caption_minutes(tab) == "7 min available | 9 min available"
}

test "her own plan can be had back after she has opened a link and closed its tab" {
  link = link_to_round_plan()
  own = open_tab("/", browser: "buddy")
  enter(own, "Filled to", "232")
  enter(own, "Stay with Turtle", "7")
  open_tab(link, browser: "buddy").close()

  own.click("Set aside")
  own.click("Seahorse, Turtle, Clownfish · 41:00 · 12 L at 232 bar")
  expect own.value("Filled to") == "232" and own.value("Stay with Turtle") == "7"
}
