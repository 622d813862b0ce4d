import test_tabs { css }
import ./helpers { card_minutes, enter, first_visit, open_plan, style_of, text_of }
import ./rules/samples { round_plan }

with test_tabs

test "the lesson is about the deepest subject" {
  tab = open_plan(round_plan(10, 15))
  [breathing, comparison, ..] = tab.texts(css(".lesson p")) else panic("the lesson is missing")
  expect breathing.ends_with(
    "At 30 m, each breath holds 4 times the air, so your 20 L a minute becomes 80 L."
  )

  // 800 liters last 26.7 minutes at 30 liters a minute.
  expect comparison
    == "The air for 10 min with Seahorse would last 26 min at 5 m. The way up is longer too, "
      + "so your tank's reserve there is 106 bar, against 50 bar at 5 m."
}

test "each subject's bar is as long as its minute is costly" {
  tab = open_plan(round_plan(10, 15))
  expect text_of(tab, ".rates .figure") == "20 L/min | 80 L/min | 40 L/min"
  expect style_of(tab, ".subject-turtle .blocks").contains("width: 50%")
}

test "a shallow dive isn't compared with the shallows" {
  tab = open_plan(round_plan(10, 15))
  tab.click("Remove Seahorse")
  expect text_of(tab, ".lesson p").contains("would last 20 min at 5 m")
  enter(tab, "Depth of Turtle", "5")
  expect not text_of(tab, ".lesson p").contains("would last")
}

test "a stay of no minutes is compared with the shallows as if it had one" {
  tab = first_visit()
  enter(tab, "Stay with Seahorse", "0")
  expect card_minutes(tab) == "8 | 23 | 34"
  expect text_of(tab, ".lesson p")
    .contains("The air for 1 min with Seahorse would last 2 min at 5 m.")
}
