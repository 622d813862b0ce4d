import test_tabs { BrowserTab, css }
import ./helpers {
  add_subject, caption_stays, card_minutes, enter, open_plan, points_of, saved_plan, text_of,
}
import ./rules/gear { Gear }
import ./rules/samples { first_plan, plan_of, round_plan, swims_of }

with test_tabs

test "each card has the subject's minutes and what they cost" {
  tab = open_plan(round_plan(10, 15))
  expect text_of(tab, ".visit .minutes") == "7 min available | 9 min available"
  expect text_of(tab, ".remark")
    == "Or 10 min, if you go straight up from here. | Any longer, and one of you is into the reserve."
  expect tab.texts(css(".visit .cost")) == [
    "Each minute costs you 8 bar, and this stay 80 bar.",
    "Each minute costs you 4 bar, and this stay 60 bar.",
  ]
}

test "staying for the available minutes mends the plan, and one more breaks it" {
  (subject, minutes) = each(("Seahorse", 7), ("Turtle", 9))
  tab = open_plan(round_plan(10, 15))
  tab.click("Cut to {minutes} min with {subject}")
  expect text_of(tab, ".verdict h2") == "The reserve holds all the way"
  enter(tab, "Stay with {subject}", "{minutes + 1}")
  expect tab.count(css(".turn-back.short")) == 1
}

test "a subject that comes after the shortfall has no minutes" {
  tab = open_plan(round_plan(11, 2))
  expect text_of(tab, ".visit .minutes") == "10 min available | 0 min available"
  enter(tab, "Stay with Turtle", "0")
  expect tab.count(css(".subject-turtle .availability.over")) == 1
  expect text_of(tab, ".subject-turtle .remark")
    == "One of you reaches the reserve before a minute here is up."
}

test "a stop's fields change the profile" {
  tab = open_plan(round_plan(10, 15))
  enter(tab, "Depth of Turtle", "12")
  enter(tab, "Stay with Turtle", "3")
  enter(tab, "Swim there, to Turtle", "200")
  expect points_of(tab, ".profile") == "0,0.0 120,30.0 720,30.0 920,12.0 1100,12.0 1180,0.0"
}

test "a subject can be named, and a blank name gives its kind back" {
  tab = open_plan(round_plan(10, 15))
  enter(tab, "Name of Turtle", "Old Hawksbill")
  expect text_of(tab, ".verdict p").ends_with("with Old Hawksbill.")
  enter(tab, "Name of Old Hawksbill", " ")
  expect text_of(tab, ".verdict p").ends_with("with Turtle.")
}

test "subjects are added by their depth, up to eight" {
  tab = open_plan(round_plan(10, 15))
  add_subject(tab, "Octopus")
  expect caption_stays(tab) == "10 min at 30 m | 3 min at 20 m | 15 min at 10 m"
  for _ in 0..5 { add_subject(tab, "Jellyfish") }

  expect tab.count(css(".visit")) == 8 and tab.is_disabled("Eight is the most")
}

test "with every subject removed, the page says what to do" {
  tab = open_plan(round_plan(10, 15))
  tab.click("Remove Seahorse")
  expect caption_stays(tab) == "15 min at 10 m"
  tab.click("Remove Turtle")
  expect text_of(tab, ".verdict h2") == "There's no dive yet"
  expect tab.is_visible("There's nothing to photograph yet. Add a subject, or open an example.")
}

test "visiting the deep subject last leaves less time for it" {
  tab = open_plan(round_plan(10, 15))
  tab.focus(css("li:has(.subject-seahorse) > button"))
  for key in ["space", "right", "space"] { tab.press(key) }
  expect caption_stays(tab) == "15 min at 10 m | 10 min at 30 m"

  // The swims take 6 and 12 bar, so she arrives with 122, and 2 minutes would leave 106. That's
  // under 106 a second into the ascent, before the reserve has stepped down.
  expect text_of(tab, ".subject-seahorse .minutes") == "1 min available"
}

test "a plan that runs short still does with one more subject, since the reef is no nearer" {
  tab = open_plan(plan_of(Gear {}, [(600, 8, 28), (600, 6, 16)], 120))
  expect text_of(tab, ".verdict h2") == "Turn back by 31:00"
  add_subject(tab, "Octopus")
  expect caption_stays(tab) == "8 min at 28 m | 3 min at 20 m | 6 min at 16 m"
  expect swims_of(saved_plan(tab)) == [600, 60, 600, 120]
  expect text_of(tab, ".verdict h2") == "Turn back by 22:00"
  expect text_of(tab, ".turn-back") == "Both below reserve at 32:13"
  expect card_minutes(tab) == "4 | 0 | 0"
}

test "a subject keeps its swim when it or another is moved or removed" {
  tab = open_plan(first_plan())
  for key in ["space", "right", "space"] { tab.press_in("Move Seahorse", key) }
  expect swims_of(saved_plan(tab)) == [180, 180, 180, 60]
    and text_of(tab, ".verdict h2") == "Turn back by 26:00"

  for key in ["space", "left", "space"] { tab.press_in("Move Seahorse", key) }
  expect saved_plan(tab) == first_plan() and text_of(tab, ".verdict h2") == "Turn back by 40:00"
  expect card_minutes(tab) == "8 | 9 | 9"

  tab.click("Remove Seahorse")
  expect swims_of(saved_plan(tab)) == [180, 180, 60]
  tab.click("Undo")
  tab.click("Remove Clownfish")
  expect swims_of(saved_plan(tab)) == [180, 180, 120]
}

test "a swim that was slowed down keeps its time when a subject before it is removed" {
  gear = Gear { tank_liters: 30, ascent_limit: 3 }
  tab = open_plan(plan_of(gear, [(60, 5, 20), (15, 2, 40)], 300))
  expect text_of(tab, ".speed-tag") == "↑ 8 m/min"
  tab.click("Slow down the ascent at 8:15")
  expect swims_of(saved_plan(tab)) == [60, 15, 810] and card_minutes(tab) == "51 | 29"
  tab.click("Remove Seahorse")
  expect swims_of(saved_plan(tab)) == [135, 810] and card_minutes(tab) == "31"
}
