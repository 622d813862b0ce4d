import json
import test_tabs { BrowserTab, css, open_tab }
import ./chart/ruler { Ruler }
import ./helpers { NoRuler, caption_minutes, caption_stays, enter, open_plan, saved_plan, text_of }
import ./rules/gear
import ./rules/samples { round_plan }

with test_tabs, Ruler = NoRuler {}

test "changes can be undone and redone, by the buttons or the keys" {
  tab = open_plan(round_plan(10, 15))
  expect tab.is_disabled("Undo") and tab.is_disabled("Redo")
  enter(tab, "Filled to", "210")
  tab.click("Undo")
  expect tab.value("Filled to") == "200" and tab.is_disabled("Undo")
  tab.press("ctrl+shift+z")
  expect tab.value("Filled to") == "210" and tab.is_disabled("Redo")
  tab.press("ctrl+z")
  expect caption_minutes(tab) == "7 min available | 9 min available"
}

test "an example keeps the diver's gear, and can be undone" {
  tab = open_plan(round_plan(10, 15))
  tab.click("Examples")
  tab.click("A wreck, in a hurry")
  expect text_of(tab, ".speed-tag") == "↑ 17 m/min | ↑ 20 m/min"
  expect tab.value("Your buddy's") == "20"
  tab.click("Undo")
  expect caption_stays(tab) == "10 min at 30 m | 15 min at 10 m"
}

test "the plan outlasts a reload" {
  tab = open_tab("/")
  enter(tab, "Filled to", "232")
  tab.reload()
  expect tab.value("Filled to") == "232"
}

test "two tabs share the plan, and neither can undo the other's work" {
  first = open_tab("/")
  second = open_tab("/")
  enter(first, "Filled to", "232")
  enter(second, "Ascent limit", "6")
  expect second.value("Filled to") == "232" and first.value("Ascent limit") == "6"
  expect first.is_disabled("Undo")
}

test "the page goes on working when nothing can be saved" {
  tab = open_plan(round_plan(10, 15))
  tab.set_storage_full(true)
  enter(tab, "Filled to", "210")
  expect caption_minutes(tab) == "8 min available | 12 min available"
}

test "a saved plan that breaks a limit gives way to the example" {
  tab = open_tab("/")
  tab.store(:local, "plan", `{"gear":{"fill_bar":9000}}`)
  tab.reload()
  expect tab.value("Filled to") == "200"
}

type Step = stay(plan.Stay) | fill(gear.Fill) | example(Example) | link(plan.Stay) | reload
data Session { steps: List<Step> } where steps.size <= 8

test "no plan of hers is lost when another takes its place" (session: Session) {
  set_time_limit(120s)
  tab = open_plan(round_plan(10, 15))
  var replaced = List<Plan>()
  for step in session.steps {
    before = saved_plan(tab)
    match step {
      :stay(minutes) => enter(tab, "Stay with {before.stops[0].title()}", "{minutes}")
      :fill(bar) => enter(tab, "Filled to", "{bar}")
      :example(example) => {
        tab.click("Examples")
        tab.click(example.title)
      }
      :link(minutes) => tab.visit("/?dive={json.encode(round_plan(minutes, 1))}")
      :reload => tab.reload()
    }

    // An example that she hasn't changed is still in its menu, as long as she keeps her gear.
    after = saved_plan(tab)
    is_an_example = Example.all.any(it => before == it.plan(after.gear))
    if step is :example(_) | :link(_) and after != before and not is_an_example {
      replaced.push(before)
    }
  }

  saves = tab.stored_keys(:local).filter_map(key => tab.stored(:local, key))
  for hers in replaced { expect saves.any(it => it.contains(json.encode(hers))) }
}

test "a plan that an example replaces is set aside, and an example that she hasn't changed isn't" {
  tab = open_plan(round_plan(10, 15))
  expect not tab.is_visible("Set aside")
  for example in Example.all {
    tab.click("Examples")
    tab.click(example.title)
  }

  enter(tab, "Stay with Wreck", "1")
  tab.reload()
  tab.click("Set aside")
  expect text_of(tab, ".summary") == "Seahorse, Turtle · 30:20 · 10 L at 200 bar"
  tab.click(css(".summary"))
  expect caption_stays(tab) == "10 min at 30 m | 15 min at 10 m"

  // The wreck dive was hers too by then, and the newest comes first.
  tab.click("Set aside")
  expect tab.texts(css(".summary")) == [
    "Wreck, Manta ray, Jellyfish · 21:15 · 10 L at 200 bar",
    "Seahorse, Turtle · 30:20 · 10 L at 200 bar",
  ]
}
