import test_tabs { BrowserTab, css, open_tab, wait }
import ./helpers { caption_minutes, enter, open_plan, same_tanks, text_of }
import ./rules/samples { round_plan }

with test_tabs

// Before any change, the seahorse has 7 minutes available and the turtle 9.
test "each field moves the minutes as it should" {
  for (field, text, expected) in [
    // The tank holds 2220 liters, and the turtle's reserve is 54 bar, or 599 liters.
    ("Tank size", "11.1", "9 min available | 14 min available"),
    ("Filled to", "210", "8 min available | 12 min available"),
    // The reserves are 82 and 46, and her buddy's minutes still take 8 and 4 bar.
    ("Your surface breathing", "10", "8 min available | 12 min available"),
    // The reserves are 82 and 46.
    ("Your buddy's", "10", "8 min available | 12 min available"),
  ] {
    tab = open_plan(round_plan(10, 15))
    enter(tab, field, text)
    expect caption_minutes(tab) == expected
    tab.close()
  }
}

test "her own breathing sets the minutes when her buddy has gas to spare" {
  tab = open_plan(round_plan(10, 15))
  tab.click(same_tanks)
  enter(tab, "Buddy's tank size", "40")

  // A minute takes 4 and 2 bar, and the reserves are 82 and 46.
  enter(tab, "Your surface breathing", "10")
  expect caption_minutes(tab) == "28 min available | 51 min available"
}

test "each of the reserve's settings moves it" {
  // From 10 m, the stages take 120, 90 and 270 liters.
  for (field, text, reserve) in [
    ("Faster breathing", "2", 74),
    ("Sorting it out", "2", 70),
    ("Safety stop at 5 m", "5", 76),
    ("Left at the surface", "15", 63),
  ] {
    tab = open_plan(round_plan(5, 40))
    tab.click("Reserve")
    enter(tab, field, text)
    expect text_of(tab, ".verdict p").contains("below the {reserve} bar")
    tab.close()
  }
}

test "lowering the ascent limit marks the ascents that are now too fast" {
  tab = open_plan(round_plan(5, 2))
  enter(tab, "Ascent limit", "9")
  expect text_of(tab, ".speed-tag") == "↑ 10 m/min"
  enter(tab, "Ascent limit", "7")
  expect text_of(tab, ".speed-tag") == "↑ 10 m/min | ↑ 7.5 m/min"
}

test "an entry that can't be used is turned down with a reason" {
  tab = open_plan(round_plan(10, 15))
  enter(tab, "Tank size", each("", "0", "40.1", "11.15", "1e9"))
  expect tab.value("Tank size") == "10"
  expect caption_minutes(tab) == "7 min available | 9 min available"
  expect tab.is_visible(
    "“Tank size” takes a number, to one decimal place, from 3 to 40, so it's still 10."
  )
}

test "a fraction isn't taken for a whole number" {
  tab = open_plan(round_plan(10, 15))
  enter(tab, "Ascent limit", "9.5")
  expect tab.is_visible("“Ascent limit” takes a whole number from 3 to 18, so it's still 10.")
}

// These limits are written out here, so that a field and its type can't drift apart unnoticed.
test "each field takes both of its limits, and nothing beyond them" {
  set_time_limit(120s)
  fields = [
    ("Faster breathing", "0.9", "1", "4", "4.1"),
    ("Sorting it out", "-1", "0", "5", "6"),
    ("Safety stop at 5 m", "-1", "0", "5", "6"),
    ("Left at the surface", "-1", "0", "50", "51"),
    ("Tank size", "2.9", "3", "40", "40.1"),
    ("Filled to", "59", "60", "300", "301"),
    ("Buddy's tank size", "2.9", "3", "40", "40.1"),
    ("Buddy's tank filled to", "59", "60", "300", "301"),
    ("Your surface breathing", "4.9", "5", "60", "60.1"),
    ("Your buddy's", "4.9", "5", "60", "60.1"),
    ("Ascent limit", "2", "3", "18", "19"),
    ("Depth of Turtle", "0", "1", "40", "41"),
    ("Stay with Turtle", "-1", "0", "90", "91"),
    ("Swim there, to Turtle", "14", "15", "900", "901"),
  ]

  tab = open_plan(round_plan(10, 15))
  tab.click("Reserve")
  tab.click(same_tanks)
  for (field, below, low, high, above) in fields {
    for (limit, beyond) in [(high, above), (low, below)] {
      enter(tab, field, limit)
      enter(tab, field, beyond)
      expect tab.value(field) == limit
      expect tab.screen().contains("from {low} to {high}, so it's still {limit}.")
      wait(9s)
    }
  }
}

test "a reserve setting counts when she types it and then clicks elsewhere" {
  tab = open_plan(round_plan(5, 40))
  tab.click("Reserve")
  tab.type("Left at the surface", "30")
  tab.click(css("h1"))

  // From 10 m, the shared ascent takes 48 bar.
  expect text_of(tab, ".verdict p").contains("below the 78 bar")
}

fn buddys_tank(tab: BrowserTab) -> Text {
  expect tab.is_checked(same_tanks) == not tab.is_visible("Buddy's tank size")
  if tab.is_checked(same_tanks) { return "the same" }
  "{tab.value("Buddy's tank size")} L at {tab.value("Buddy's tank filled to")} bar"
}

test "the buddy's tank follows hers until she unticks the box, and starts from hers each time" {
  tab = open_tab("/")
  expect buddys_tank(tab) == "the same"
  enter(tab, "Tank size", "11.1")
  tab.click(same_tanks)
  expect buddys_tank(tab) == "11.1 L at 200 bar"
  enter(tab, "Filled to", "232")
  enter(tab, "Buddy's tank size", "15")
  expect buddys_tank(tab) == "15 L at 200 bar" and tab.value("Tank size") == "11.1"
  tab.click(same_tanks)
  tab.click(same_tanks)
  expect buddys_tank(tab) == "11.1 L at 232 bar"
}

test "what she's typing when she clicks the box counts, and Undo takes back each in turn" {
  tab = open_tab("/")
  tab.type("Filled to", "232")
  tab.click(same_tanks)
  expect buddys_tank(tab) == "12 L at 232 bar"
  tab.type("Buddy's tank size", "15")
  tab.click(same_tanks)
  expect buddys_tank(tab) == "the same"
  for expected in ["15 L at 232 bar", "12 L at 232 bar", "the same"] {
    tab.press("ctrl+z")
    expect buddys_tank(tab) == expected
  }
}

test "the buddy's tank is kept by an example, and set aside when a link replaces it" {
  tab = open_tab("/")
  tab.click(same_tanks)
  enter(tab, "Buddy's tank size", "15")
  tab.click("Examples")
  tab.click("A long, shallow reef")
  expect buddys_tank(tab) == "15 L at 200 bar"

  tab.visit("/?dive=\{\}")
  expect buddys_tank(tab) == "the same"
  tab.click("Set aside")
  tab.click(
    "Octopus, Nudibranch, Clownfish, Jellyfish · 53:00 · 12 L at 200 bar, buddy 15 L at 200 bar"
  )

  expect buddys_tank(tab) == "15 L at 200 bar"
}

test "a plan that was saved or set aside before there was a buddy's tank opens with the box ticked" {
  saved = `{"gear":{"tank_liters":10.0,"fill_bar":230},"stops":[],"last_swim":60}`
  tab = open_tab("/")
  tab.store(:local, "plan", saved)
  tab.store(:local, "set aside", `{"plans":[` + saved + "]\}")
  tab.reload()
  expect buddys_tank(tab) == "the same" and tab.value("Filled to") == "230"

  tab.click(same_tanks)
  tab.click("Set aside")
  tab.click("No subjects · 1:00 · 10 L at 230 bar")
  expect buddys_tank(tab) == "the same"
}
