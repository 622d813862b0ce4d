// The plan that's on the page, and the ways to change it.
import storage
import extra/undo
import ./rules/examples { Example }
import ./rules/gear { Gear }
import ./rules/handles { Drag }
import ./rules/outlook
import ./rules/plan { Edit, Plan }
import ./rules/set_aside { SetAside }

live saved = storage.slot("plan", Example.deep_seahorse.plan(Gear {}), on.outside_change: forget())
live shelf = storage.slot("set aside", SetAside())
var history = undo.History<Plan>.new()

// A drag's draft is shown in place of the plan, and isn't saved until she lets go.
pub var drag: Drag? = none
live draft = @drag?.draft

pub live settled_plan = @saved.value
pub live settled = outlook.of(@settled_plan)
pub live current = @draft else @settled_plan
pub live forecast = if @draft is some(draft) { outlook.of(draft) } else { @settled }
pub live is_dragging = @draft is not none
pub live plans_set_aside = @shelf.value.plans
pub live can_undo = @history.can_undo()
pub live can_redo = @history.can_redo()

pub fn change(edit_to_make: Edit) {
  var changed = copy @saved.value
  changed.apply(edit_to_make)
  switch_to(changed)
}

// Puts a whole other plan in place of hers, and sets hers aside.
pub fn open(next: Plan) {
  hers = copy @saved.value
  @shelf.change(it => it.keep(hers, next))
  switch_to(next)
}

// Makes this the plan, as one step that can be undone.
pub fn switch_to(next: Plan) {
  if next != @saved.value {
    @history.record(@saved.value)
    @saved.set(next)
  }

  interrupt_drag()
}

pub fn set_drag(next: Drag?) { @drag = next }

// Escape ends a drag, and so does any change to the plan. A press that hasn't moved yet is kept,
// since the press itself finishes her entry, and that changes the plan.
pub fn interrupt_drag() {
  if @is_dragging { @drag = none }
}

pub fn step_back() {
  interrupt_drag()
  var shown = copy @saved.value
  if @history.undo(edit shown) { @saved.set(shown) }
}

pub fn step_forward() {
  interrupt_drag()
  var shown = copy @saved.value
  if @history.redo(edit shown) { @saved.set(shown) }
}

// Another tab has changed the plan, and Undo or a drag here would erase its work.
fn forget() {
  @history.clear()
  interrupt_drag()
}
