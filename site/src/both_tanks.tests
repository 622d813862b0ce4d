// A buddy whose tank or breathing differs from hers, and the ties between two tanks.
import test_tabs { BrowserTab, css, open_tab }
import ./helpers { enter, open_plan, same_tanks, text_of }
import ./rules/gear { Gear, Tank }
import ./rules/samples { deep_subject_last, plan_of, reef_with_a_big_tank, round_gear }

with test_tabs

// Each card's minutes, and whose tank it names.
fn minutes_and_limits(tab: BrowserTab) -> Text { text_of(tab, ".visit .minutes b, .visit .limit") }

const yours = "Limited by your tank."
const buddys = "Limited by your buddy's tank."

test "on a first visit both tanks run short together, and no card names either" {
  tab = open_tab("/")
  expect text_of(tab, ".turn-back") == "Both below reserve at 40:15"
  expect text_of(tab, ".verdict p").contains("at 40:15 both tanks are below the 41 bar")
  expect minutes_and_limits(tab) == "8 | 9 | 9"
}

// The page wrote this before it had a buddy's tank.
const old_link = `/?dive={"gear":{"tank_liters":12.0,"fill_bar":200,"breathing":18.0,`
  + `"buddy_breathing":24.0,"ascent_limit":9,"stress":1.5,"sorting_minutes":1,`
  + `"safety_stop_minutes":3,"kept_bar":10},"stops":[`
  + `{"id":0,"subject":"seahorse","name":"","depth":28,"swim":180,"minutes":8},`
  + `{"id":1,"subject":"turtle","name":"","depth":16,"swim":180,"minutes":10},`
  + `{"id":2,"subject":"clownfish","name":"","depth":5,"swim":180,"minutes":8}],"last_swim":60}`

fn check_buddy_runs_short_on_the_reef(tab: BrowserTab) {
  expect tab.is_checked(same_tanks)
  expect text_of(tab, ".turn-back") == "Buddy below reserve at 21:49"
  expect text_of(tab, ".verdict h2") == "Turn back by 18:00"
  expect text_of(tab, ".verdict p")
    .contains("at 21:49 your buddy's tank is below the 65 bar that two divers need, at 16 m")
  expect minutes_and_limits(tab) == "4 | {buddys} | 4 | {buddys} | 0 | {buddys}"
  expect tab.texts(css(".remark"))[..2]
    == ["Or 12 min, if you go straight up from here.", "Or 7 min, if you go straight up from here."]
}

test "a buddy who breathes more runs short on a plan that holds for her" {
  tab = open_tab(old_link)
  check_buddy_runs_short_on_the_reef(tab)
  expect text_of(tab, ".verdict p").starts_with("Go straight up from Turtle.")
}

test "a bigger tank mends the plan for a buddy who breathes more" {
  tab = open_tab(old_link)
  tab.click(same_tanks)
  enter(tab, "Buddy's tank size", "15")
  expect text_of(tab, ".verdict h2") == "The reserve holds all the way"
  expect text_of(tab, ".verdict p").ends_with(
    "in your buddy's tank. You surface at 36:00 with 61 bar, and your buddy with 51 bar."
  )
  expect minutes_and_limits(tab) == "10 | 13 | {buddys} | 14 | {buddys}"
  expect text_of(tab, ".turn-back") == "Turn back by 41:00"
}

fn check_her_tank_limits_the_reef(tab: BrowserTab) {
  expect tab.value("Buddy's tank size") == "15" and tab.value("Buddy's tank filled to") == "220"
  expect minutes_and_limits(tab) == "10 | {yours} | 14 | {yours} | 15 | {yours}"
}

test "a buddy's fuller tank leaves hers as the limit, after a reload, in a link and after Undo" {
  tab = open_plan(reef_with_a_big_tank())
  enter(tab, "Buddy's tank filled to", "220")
  check_her_tank_limits_the_reef(tab)
  tab.reload()
  check_her_tank_limits_the_reef(tab)

  tab.click(same_tanks)
  check_buddy_runs_short_on_the_reef(tab)
  tab.click("Undo")
  check_her_tank_limits_the_reef(tab)

  tab.click("Copy link")
  query = tab.copied()?.cut('?').1 else panic("no link was copied")
  check_her_tank_limits_the_reef(open_tab("/?{query}", browser: "buddy"))
}

test "one tank can limit the plan, and the other going straight up" {
  tab = open_plan(deep_subject_last())
  expect minutes_and_limits(tab) == "25 | {buddys} | 12 | {buddys}"
  expect tab.texts(css(".remark"))[0] == "Or 51 min, if you go straight up from here."
}

test "a short fill for her buddy leaves too little gas to get down" {
  tab = open_plan(
    plan_of(Gear { buddy_tank: Tank { liters: 10, fill_bar: 90 } }, [(120, 5, 30)], 200)
  )
  expect text_of(tab, ".verdict h2") == "There's too little gas for this dive"
  expect text_of(tab, ".verdict p").contains("at 1:34 your buddy's tank is below the 84 bar")
  expect text_of(tab, ".verdict p").ends_with("on the way to Seahorse.")
  expect text_of(tab, ".visit .minutes") == "0 min available"
}

test "her own tank is named when it runs short first" {
  tab = open_tab("/")
  tab.click(same_tanks)
  enter(tab, "Buddy's tank filled to", "201")
  expect text_of(tab, ".turn-back") == "You're below reserve at 40:15"
  expect text_of(tab, ".verdict p").contains("at 40:15 your tank is below the 41 bar")
}

test "two different tanks that run short in the same second each have their own reserve named" {
  // From 10 m the shared ascent takes 480 liters. The swim takes 30, and each minute 40. So she
  // has 1970 liters less 580, and her buddy has 2070 less 680, which is 34.75 minutes for each.
  gear = Gear { ..round_gear, buddy_tank: Tank { liters: 20, fill_bar: 105 } }
  tab = open_plan(plan_of(gear, [(60, 40, 10)], 60))
  expect text_of(tab, ".turn-back") == "Both below reserve at 35:46"
  expect text_of(tab, ".verdict p")
    .contains("both tanks are below their reserves, your 58 bar and your buddy's 34 bar")
}

test "the closest margin is the smallest in bar, though the other tank has fewer liters to spare" {
  // They leave 10 m having used 430 liters. She has 157 bar against 58, which is 990 liters to
  // spare, and her buddy has 89.25 bar against 22, which is 2690.
  gear = Gear { ..round_gear, buddy_tank: Tank { liters: 40, fill_bar: 100 } }
  tab = open_plan(plan_of(gear, [(60, 10, 10)], 60))
  expect text_of(tab, ".verdict p").contains("with 67 bar to spare in your buddy's tank")
}

test "what the verdict says of both tanks stays in its box, however wide the window is" {
  set_time_limit(120s)
  gear = Gear { ..round_gear, buddy_tank: Tank { liters: 20, fill_bar: 105 } }
  tab = open_plan(each(reef_with_a_big_tank(), plan_of(gear, [(60, 40, 10)], 60)))
  for width in [340, 480, 800, 1024] {
    tab.resize(width, 800)
    (box, words) = (tab.bounding_box(css(".verdict")), tab.bounding_box(css(".verdict p")))
    expect (width, words.y + words.height <= box.y + box.height) == (width, true)
  }
}
