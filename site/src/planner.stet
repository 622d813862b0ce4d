// The plan that's on the page, and the ways to change it.
import storage
import extra/undo
import ./rules/examples { Example }
import ./rules/gear { Gear }
import ./rules/outlook
import ./rules/plan { Edit, Plan }

live saved = storage.slot("plan", Example.deep_seahorse.plan(Gear {}), on.outside_change: forget())
var history = undo.History<Plan>.new()

pub live current = @saved.value
pub live forecast = outlook.of(@current)
pub live can_undo = @history.can_undo()
pub live can_redo = @history.can_redo()

pub fn change(edit_to_make: Edit) {
  var changed = copy @saved.value
  changed.apply(edit_to_make)
  switch_to(changed)
}

// Makes this the plan, as one step that can be undone.
pub fn switch_to(next: Plan) {
  if next == @saved.value { return }
  @history.record(@saved.value)
  @saved.set(next)
}

pub fn step_back() {
  var shown = copy @saved.value
  if @history.undo(edit shown) { @saved.set(shown) }
}

pub fn step_forward() {
  var shown = copy @saved.value
  if @history.redo(edit shown) { @saved.set(shown) }
}

// Another tab has changed the plan, and Undo here would erase its work.
fn forget() { @history.clear() }
