import icons { Icon }
import widgets/menus
import ./planner
import ./rules/examples { Example }
import ./rules/plan { Plan }
import ./sharing
import ./words

pub view Toolbar() {
  <div class="toolbar">
    <button class="ghost" disabled={not planner.can_undo} on.click={planner.step_back()}>
      <Icon name={icons.undo_2}/> "Undo"
    </button>
    <button class="ghost" disabled={not planner.can_redo} on.click={planner.step_forward()}>
      <Icon name={icons.redo_2}/> "Redo"
    </button>
    <menus.Menu class="ghost">
      view label() { <Icon name={icons.waves}/> "Examples" }
      for example in Example.all {
        <menus.MenuItem on.click={planner.open(example.plan(planner.current.gear))}>
          {example.title}
        </menus.MenuItem>
      }
    </menus.Menu>
    if not planner.plans_set_aside.is_empty() { <SetAsideMenu/> }
    <button class="ghost" on.click={sharing.copy_link()}>
      <Icon name={icons.link}/> "Copy link"
    </button>
  </div>
}

view SetAsideMenu() {
  <menus.Menu class="ghost">
    view label() { <Icon name={icons.archive}/> "Set aside" }
    for index, planned in planner.plans_set_aside.reversed() key index {
      <menus.MenuItem on.click={planner.open(planned)}>
        <span class="summary">{summary(planned)}</span>
      </menus.MenuItem>
    }
  </menus.Menu>
}

fn summary(planned: Plan) -> Text {
  subjects = planned.stops.map(stop => stop.title()).join(", ")
  buddys = planned.gear.buddy_tank.map(tank => ", buddy {words.tank(tank)}") else ""
  "{if subjects.is_empty() { "No subjects" } else { subjects }} · "
    + "{words.clock(planned.dive().duration())} · {words.tank(planned.gear.tank_of(:you))}{buddys}"
}
