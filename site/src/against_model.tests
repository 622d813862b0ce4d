// What the page says and draws for generated plans, against a plain model.
import test_tabs { BrowserTab, css }
import ./chart/ruler { Ruler }
import ./helpers { NoRuler, corners_of, open_plan, slate_rows, text_of }
import ./model { Second, Sketch, Stretch, clock }
import ./rules/gear { Gear }
import ./rules/plan { Plan }
import ./rules/samples { plan_of }

with test_tabs, Ruler = NoRuler {}

// The heading of a plan that runs short.
fn check_early_turn(tab: BrowserTab, gear: Gear, profile: [Stretch]) {
  tanks = model.supplies(gear)
  for stop in reverse 0..profile.size / 2 {
    if_last = model.most_minutes(tanks, model.straight_up(gear, profile, stop), stop)
    if if_last == 0 { continue }

    var stay = min(profile[2 * stop + 1].seconds, 60 * if_last)
    as_planned = model.most_minutes(tanks, profile, stop)
    if as_planned > 0 { stay = min(stay, 60 * as_planned) }

    arrives = profile[..2 * stop + 1].sum(it => it.seconds)
    expect text_of(tab, ".verdict h2") == "Turn back by {clock(arrives + stay)}"
    expect text_of(tab, ".verdict p").starts_with("Go straight up from Ray {stop}.")
    return
  }

  expect text_of(tab, ".verdict h2") == "There's too little gas for this dive"
}

fn check_mark(tab: BrowserTab, time: Int, hers: Second, buddys: Second) {
  are_short = (hers.shown < hers.reserve, buddys.shown < buddys.reserve)
  (who, what) = match are_short {
    (true, false) => ("You're", "your tank is below the {hers.reserve} bar")
    (false, true) => ("Buddy", "your buddy's tank is below the {buddys.reserve} bar")
    _ if hers.reserve == buddys.reserve => ("Both", "both tanks are below the {hers.reserve} bar")
    else => (
      "Both",
      "both tanks are below their reserves, your {hers.reserve} bar and your buddy's {buddys.reserve} bar",
    )
  }

  expect text_of(tab, ".turn-back") == "{who} below reserve at {clock(time)}"
  expect text_of(tab, ".verdict p").contains("at {clock(time)} {what}")
  expect text_of(tab, ".verdict p").ends_with("m {hers.place}.")
  expect (tab.count(css(".crossing.you")) == 1, tab.count(css(".crossing.buddy")) == 1) == are_short
}

fn check_turn(tab: BrowserTab, gear: Gear, profile: [Stretch]) {
  tanks = model.supplies(gear)
  (hers, buddys) = (model.seconds(tanks[0], profile), model.seconds(tanks[1], profile))
  if tanks.filter_map(it => model.first_short(it, profile)).min() is some(time) {
    check_mark(tab, time, hers[time], buddys[time])
    check_early_turn(tab, gear, profile)
  } else {
    last = profile.size / 2 - 1
    arrives = profile[..2 * last + 1].sum(it => it.seconds)
    turn = arrives + 60 * model.most_minutes(tanks, profile, last)
    expect text_of(tab, ".turn-back").replace(" →", "") == "Turn back by {clock(turn)}"
    expect tab.count(css(".crossing")) == 0

    spare = (hers + buddys).map(it => it.shown - it.reserve).min() else 0
    expect text_of(tab, ".verdict p").contains("with {spare} bar to spare")

    end = hers.size - 1
    expect text_of(tab, ".verdict p").ends_with(
      "{clock(end)} with {hers[end].shown} bar, and your buddy with {buddys[end].shown} bar."
    )
  }
}

fn check_minutes(tab: BrowserTab, gear: Gear, profile: [Stretch]) {
  tanks = model.supplies(gear)
  var captions = List<Text>(), limits = List<Text>(), remarks = List<Text>()
  for stop in 0..profile.size / 2 {
    hers = model.most_minutes(tanks[..1], profile, stop)
    buddys = model.most_minutes(tanks[1..], profile, stop)
    most = min(hers, buddys)
    captions.push("{most} min available")
    if hers < buddys { limits.push("Limited by your tank.") }
    if buddys < hers { limits.push("Limited by your buddy's tank.") }

    if_last = model.most_minutes(tanks, model.straight_up(gear, profile, stop), stop)
    if if_last > most {
      remarks.push("Or {if_last} min, if you go straight up from here.")
    }
  }

  expect tab.texts(css(".visit .minutes")) == captions
  expect tab.texts(css(".visit .limit")) == limits
  expect tab.texts(css(".remark")).filter(it => it.starts_with("Or")) == remarks
}

fn check_ascents(tab: BrowserTab, gear: Gear, profile: [Stretch]) {
  var time = 0, count = 0
  for piece in profile {
    (starts, ends) = (time, time + piece.seconds)
    time = ends
    if (piece.from - piece.to) * 60 <= gear.ascent_limit * piece.seconds { continue }

    line =
      `line.too-fast[x1="` + "{starts}\"][y1=\"{piece.from}\"][x2=\"{ends}\"][y2=\"{piece.to}\"]"
    expect tab.count(css(line)) == 1
    expect tab.texts(css(".fast-ascents span"))[count]
      .starts_with("At {clock(starts)} you rise from {piece.from} m to {piece.to} m")
    count += 1
  }

  for mark in [".too-fast", ".speed-tag", ".fast-ascents li"] {
    expect tab.count(css(mark)) == count
  }
}

fn check_slate(tab: BrowserTab, gear: Gear, profile: [Stretch]) {
  tanks = model.supplies(gear)
  if tanks.any(it => model.first_short(it, profile) is not none)
      or profile.any(it => (it.from - it.to) * 60 > gear.ascent_limit * it.seconds) {
    expect slate_rows(tab) == [] and tab.is_visible("There's no slate for this plan yet.")
    return
  }

  expect slate_rows(tab) == List.filled_by(profile.size / 2, stop => {
    stay = profile[2 * stop + 1]
    arrives = profile[..2 * stop + 1].sum(it => it.seconds)
    pressures = tanks.flat_map(it => [
      model.written(it.gauge, model.least_to_leave(it, profile, stop)),
      model.written(it.gauge, model.reserve_at(it, stay.to * 100)),
    ])
    "Ray {stop} | {stay.to} m | {clock(arrives)} | {clock(arrives + stay.seconds)} | {pressures.join(" | ")}"
  })
}

fn check_curves(tab: BrowserTab, supply: model.Supply, profile: [Stretch], prefix: Str) {
  seconds = model.seconds(supply, profile)

  // The gas is drawn to a tenth of a bar, with a corner wherever the profile has one.
  gas = corners_of(tab, ".{prefix}gas-line")
  expect gas.all(((time, bar)) => (bar - seconds[time].gas).abs() <= 0.050001)
  for count in 0..=profile.size {
    expect gas.any(((time, _)) => time == profile[..count].sum(it => it.seconds))
  }

  // The reserve is right at every second, so between two corners it's level or takes one step.
  corners = corners_of(tab, ".{prefix}reserve-line")
  var drawn: List<F64> = [corners[0].1]
  for index in 1..corners.size {
    ((from, before), (to, after)) = (corners[index - 1], corners[index])
    expect before == after or to == from + 1
    for _ in from..to { drawn.push(after) }
  }

  expect drawn == seconds.map(it => F64(it.reserve))
}

fn check_page(planned: Plan) {
  tab = open_plan(planned)
  profile = model.stretches(planned)
  check_turn(tab, planned.gear, profile)
  check_minutes(tab, planned.gear, profile)
  check_ascents(tab, planned.gear, profile)
  check_slate(tab, planned.gear, profile)
  check_curves(tab, model.supplies(planned.gear)[0], profile, "")
  check_curves(tab, model.supplies(planned.gear)[1], profile, "buddy-")
}

test "the marks, the minutes and the curves agree with a plain model" (sketch: Sketch) {
  set_time_limit(120s)
  check_page(sketch.plan())
}

// Each row is a stop's swim, stay and depth.
test "the page agrees with the plain model on plans that are seldom generated" {
  set_time_limit(120s)
  (rows, last_swim, short_place) = each(
    // It runs short on the way down, and then rises too fast twice.
    ([(60, 28, 10), (300, 0, 40), (15, 0, 20)], 15, "on the way to Ray 1"),
    // It runs short only during a slow last ascent.
    ([(60, 20, 10), (60, 20, 3), (15, 31, 3)], 900, "on the way to the surface"),
    // It holds, with stays of no minutes at the top and the bottom of the range.
    ([(15, 0, 1), (15, 0, 40), (15, 0, 1)], 15, "nowhere"),
    // It gets a slate, and its slow last ascent sets the leaving pressures.
    ([(15, 0, 1), (60, 5, 18), (120, 10, 4)], 900, "nowhere"),
  )

  planned = model.as_rays(plan_of(Gear {}, rows, last_swim))
  hers = model.supplies(Gear {})[0]
  short = model.seconds(hers, model.stretches(planned)).first_where(it => it.shown < it.reserve)
  expect (short?.place else "nowhere") == short_place
  check_page(planned)
}
