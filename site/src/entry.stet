// A field sends its entry when it loses the focus. A mouse takes that with any press, but a finger
// only with a tap, so this takes it when a finger drags or scrolls.
import browser
import ./planner

// Only a press on a control that's dragged finishes her entry. Any other may be a tap, which is
// left to the browser, since an entry can move the page, and the tap would then land on something
// else.
pub fn finish_on_leaving() {
  // A card's handle and the slider need the page as her entry leaves it, so this goes before them.
  document.on_pointerdown(
    event => if is_on(event, ".sortable-handle, [type=range]") { finish() },
    capture: true,
  )

  // A grip needs the chart as she saw it, which her entry may redraw, so this goes after it.
  document.on_pointerdown(event => if has_taken_a_grip(event) { finish() })

  // The browser has taken the finger over, to scroll.
  document.on_pointercancel(event => if not is_on(event, "input:focus") { finish() })
}

fn finish() {
  field = document.active_element?.as<HTMLInputElement>() else return
  if field.type != "range" { field.blur() }
}

fn has_taken_a_grip(event: browser.PointerEvent) -> Bool {
  is_on(event, ".grip") and planner.drag?.pointer == event.pointer_id
}

fn is_on(event: browser.PointerEvent, selector: Str) -> Bool {
  event.target?.as<Element>()?.closest(selector) is not none
}
