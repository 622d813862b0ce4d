import test_tabs { BrowserTab, css, open_tab }
import ./helpers { open_plan, same_tanks }
import ./rules/samples { round_plan }

with test_tabs

// Every field on the page, and something new to type in it.
const entries: List<(Text, Text)> = [
  ("Tank size", "11.1"),
  ("Filled to", "232"),
  ("Buddy's tank size", "13.2"),
  ("Buddy's tank filled to", "207"),
  ("Your surface breathing", "21"),
  ("Your buddy's", "22"),
  ("Ascent limit", "6"),
  ("Faster breathing", "2.5"),
  ("Sorting it out", "2"),
  ("Safety stop at 5 m", "5"),
  ("Left at the surface", "30"),
  ("Depth of Seahorse", "31"),
  ("Stay with Seahorse", "4"),
  ("Swim there, to Seahorse", "150"),
]

fn open_page() -> BrowserTab {
  var planned = round_plan(10, 15)
  planned.apply(:remove(1))
  tab = open_plan(planned)
  tab.click(same_tanks)
  tab
}

fn show_reserve(tab: BrowserTab) {
  if not tab.is_visible(css(".reserve-fields")) { tab.click("Reserve") }
}

type Leaving = tab_key | click_on_nothing | click_on_a_field | click_on_reserve | escape_and_click

fn leave(tab: BrowserTab, how: Leaving) {
  match how {
    :tab_key => tab.press("tab")
    :click_on_nothing => tab.click(css("h1"))
    :click_on_a_field => tab.click("Name of Seahorse")
    :click_on_reserve => tab.click("Reserve")
    :escape_and_click => {
      tab.press("escape")
      tab.click(css("h1"))
    }
  }
}

test "what she types in any field is saved, however she leaves it" {
  set_time_limit(120s)
  how = each(Leaving.all)
  tab = open_page()
  for (field, text) in entries {
    show_reserve(tab)
    tab.type(field, text)
    leave(tab, how)
  }

  later = open_tab("/")
  show_reserve(later)
  expect later.count(css("input[type=number]")) == entries.size
  expect entries.map(((field, _)) => (field, later.value(field))) == entries
}

test "no field cuts off its number in a narrow window" {
  tab = open_page()
  tab.resize(each(340, 390), 800)
  show_reserve(tab)
  tab.type("Stay with Seahorse", "90")
  expect entries.filter(((field, _)) => tab.overflows_horizontally(field)) == []
}
