import icons { Icon }
import widgets/menus
import ./planner
import ./rules/examples { Example }
import ./sharing

pub view Toolbar() {
  <div class="toolbar">
    <button class="ghost" disabled={not planner.can_undo} on.click={planner.step_back()}>
      <Icon name={icons.undo_2}/> "Undo"
    </button>
    <button class="ghost" disabled={not planner.can_redo} on.click={planner.step_forward()}>
      <Icon name={icons.redo_2}/> "Redo"
    </button>
    <menus.Menu class="ghost">
      view label() { <Icon name={icons.waves}/> "Examples" }
      for example in Example.all {
        <menus.MenuItem on.click={planner.switch_to(example.plan(planner.current.gear))}>
          {example.title}
        </menus.MenuItem>
      }
    </menus.Menu>
    <button class="ghost" on.click={sharing.copy_link()}>
      <Icon name={icons.link}/> "Copy link"
    </button>
  </div>
}
