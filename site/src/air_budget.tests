import test_tabs
import ./helpers { open_plan, style_of, text_of }
import ./rules/samples { round_plan }

with test_tabs

test "the tank is divided among the stays, the swims and what's left" {
  tab = open_plan(round_plan(10, 15))
  expect text_of(tab, ".shares dt")
    == "Seahorse, 10 min | Turtle, 15 min | Down, across and up | Still in the tank"
  expect text_of(tab, ".shares dd") == "80 bar | 60 bar | 26 bar | 34 bar"
  expect style_of(tab, ".contents .subject-seahorse").contains("width: 40%")
  expect tab.is_visible("Your 10 L tank at 200 bar holds 2000 L of air.")
}

test "a plan that takes more than the tank holds says so" {
  tab = open_plan(round_plan(20, 15))
  expect text_of(tab, ".shares dd") == "160 bar | 60 bar | 26 bar | 0 bar"
  expect tab.is_visible(
    "Your 10 L tank at 200 bar holds 2000 L of air, but this plan takes 2460 L."
  )
}
