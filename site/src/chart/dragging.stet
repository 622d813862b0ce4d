// What the pointer and the keys do to the chart's grips. planner.stet holds the drag that's on.
import browser
import page
import ../planner
import ../rules/gas
import ../rules/handles { Drag, Handle }
import ./axes

live held = if planner.is_dragging { planner.drag?.moves } else { none }

fn press(grip: Handle, pointer: PointerEvent) {
  // Ctrl and a click opens a menu on a Mac, and no lift follows.
  if pointer.button != 0 or pointer.ctrl or planner.is_dragging { return }
  sea = page.rect("#sea") else return
  planner.set_drag(Drag {
    moves: shown_at(pointer) else grip,
    heard_by: grip,
    pointer: pointer.id,
    start_x: pointer.client_x,
    start_y: pointer.client_y,
    seconds_per_pixel: F64(axes.room.seconds) / sea.width,
    meters_per_pixel: F64(gas.max_meters) / sea.height,
  })
}

// A browser may give a finger's press to any grip under the fingertip, so this looks at its middle.
fn shown_at(pointer: PointerEvent) -> Handle? {
  grip = try document.element_from_point(pointer.client_x, pointer.client_y)?.closest(".grip")
  of_stops = planner.settled_plan.stops.flat_map(it => [Handle.subject(it.id), :departure(it.id)])
  (of_stops + [Handle.surfacing]).first_where(it => grip_id(it) == grip.id)
}

fn grip_id(handle: Handle) -> HtmlName {
  match handle {
    :subject(id) => "grip-subject-{id}"
    :departure(id) => "grip-departure-{id}"
    :surfacing => "grip-surfacing"
  }
}

fn move(grip: Handle, pointer: PointerEvent) {
  from = drag_of(pointer) else return
  if from.heard_by != grip { return }
  planner.set_drag(from.moved_to(planner.settled_plan, pointer.client_x, pointer.client_y))
}

fn lift(pointer: PointerEvent) {
  if drag_of(pointer) is none { return }
  planner.switch_to(planner.current)
  planner.set_drag(none)
}

fn cancel(pointer: PointerEvent) {
  if drag_of(pointer) is not none { planner.set_drag(none) }
}

fn drag_of(pointer: PointerEvent) -> Drag? {
  if planner.drag?.pointer == pointer.id { planner.drag } else { none }
}

fn nudge(handle: Handle, key: KeyEvent) {
  if key.ctrl or key.alt or key.meta { return }
  (steps, meters) = match key.key {
    "ArrowLeft" => (-1, 0)
    "ArrowRight" => (1, 0)
    "ArrowUp" => (0, -1)
    "ArrowDown" => (0, 1)
    else => return
  }

  key.prevent_default()
  planner.switch_to(handle.moved(planner.settled_plan, steps, meters))
}

// A button that's let go in another window may never be reported.
task cancel_on_leaving {
  loop {
    await Window.wait_for(["blur"])
    planner.set_drag(none)
  }
}

// A handle on the chart, for the pointer and the arrow keys.
pub view Grip(handle: Handle, children: view(), ...button) {
  <button
    type="button"
    id={grip_id(handle)}
    class="plain grip"
    class.held={@held == handle}
    aria-describedby="how-to-drag"
    on.pointerdown={press(handle, event)}
    on.pointermove={move(handle, event)}
    on.pointerup={lift(event)}
    on.pointercancel={cancel(event)}
    on.keydown={nudge(handle, event)}
    ...
  >
    children()
  </button>
}
