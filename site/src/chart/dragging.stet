// A drag shows its plan as a preview, and saves it as one step when the pointer is lifted.
import browser
import page
import ../entry
import ../planner
import ../rules/gas
import ../rules/handles { Handle, Steps, max_steps }
import ./scale

// Distances are measured by the chart as it was at the press. If they followed the chart as it grew
// to fit a longer dive, each move would cause another.
data Grab {
  handle: Handle,
  // The grip that the browser gave the press to, which goes on hearing of the pointer.
  pressed: Handle,
  pointer: Int,
  x: F64,
  y: F64,
  seconds_per_pixel: F64,
  meters_per_pixel: F64,
  has_moved: Bool = false,
}

var grab: Grab? = none

pub live held = if planner.is_previewing { @grab?.handle } else { none }

// The axes keep still during a drag for as long as they can, so the handle stays under the pointer.
pub live room = scale.fitting(planner.settled.dive).stretched_for(planner.forecast.dive)

pub fn press(pressed: Handle, pointer: PointerEvent) {
  // Ctrl and a click opens a menu on a Mac, and no lift follows.
  if pointer.button != 0 or pointer.ctrl or @held is not none { return }
  sea = page.rect("#sea") else return
  @grab = Grab {
    handle: shown_at(pointer) else pressed,
    pressed,
    pointer: pointer.id,
    x: pointer.client_x,
    y: pointer.client_y,
    seconds_per_pixel: F64(@room.seconds) / sea.width,
    meters_per_pixel: F64(gas.max_meters) / sea.height,
  }

  // This comes last, since her entry may redraw the chart that she pressed on.
  entry.finish()
}

// A browser may give a finger's press to any grip under the fingertip, so this looks at its middle.
fn shown_at(pointer: PointerEvent) -> Handle? {
  grip = try document.element_from_point(pointer.client_x, pointer.client_y)?.closest(".grip")
  of_stops = planner.settled_plan.stops.flat_map(it => [Handle.subject(it.id), :departure(it.id)])
  (of_stops + [Handle.surfacing]).first_where(it => grip_id(it) == grip.id)
}

fn grip_id(handle: Handle) -> HtmlName {
  match handle {
    :subject(id) => "grip-subject-{id}"
    :departure(id) => "grip-departure-{id}"
    :surfacing => "grip-surfacing"
  }
}

// The preview starts here and not at the press. That takes the focus from any field that she was
// typing in, and the field's change would end it.
pub fn move(pressed: Handle, pointer: PointerEvent) {
  from = grab_of(pointer) else return
  if from.pressed != pressed { return }
  @grab = Grab { ..from, has_moved: true }
  seconds = (pointer.client_x - from.x) * from.seconds_per_pixel
  steps = nearest(seconds / F64(from.handle.step_seconds()))
  meters = nearest((pointer.client_y - from.y) * from.meters_per_pixel)
  planner.preview(from.handle.moved(planner.settled_plan, steps, meters))
}

pub fn lift(pointer: PointerEvent) {
  if grab_of(pointer) is none { return }
  planner.switch_to(planner.current)
  let_go()
}

pub fn cancel(pointer: PointerEvent) {
  if grab_of(pointer) is not none { let_go() }
}

fn let_go() {
  @grab = none
  planner.end_preview()
}

pub fn nudge(handle: Handle, key: KeyEvent) {
  if key.ctrl or key.alt or key.meta { return }
  (steps, meters) = match key.key {
    "ArrowLeft" => (-1, 0)
    "ArrowRight" => (1, 0)
    "ArrowUp" => (0, -1)
    "ArrowDown" => (0, 1)
    else => return
  }

  key.prevent_default()
  planner.switch_to(handle.moved(planner.settled_plan, steps, meters))
}

// Anything else that changes the plan ends the preview, and the drag with it.
fn grab_of(pointer: PointerEvent) -> Grab? {
  from = try @grab
  has_ended = from.has_moved and not planner.is_previewing
  if from.pointer == pointer.id and not has_ended { from } else { none }
}

fn nearest(count: F64) -> Steps { count.round().to_int_clamped(-max_steps, max_steps) }

// A button that's let go in another window may never be reported.
task cancel_on_leaving {
  loop {
    await Window.wait_for(["blur"])
    let_go()
  }
}

// A handle on the chart, for the pointer and the arrow keys.
pub view Grip(handle: Handle, children: view(), ...button) {
  <button
    type="button"
    id={grip_id(handle)}
    class="plain grip"
    class.held={@held == handle}
    aria-describedby="how-to-drag"
    on.pointerdown={press(handle, event)}
    on.pointermove={move(handle, event)}
    on.pointerup={lift(event)}
    on.pointercancel={cancel(event)}
    on.keydown={nudge(handle, event)}
    ...
  >
    children()
  </button>
}
