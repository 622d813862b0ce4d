// A field sends its entry when it loses the focus. A mouse takes that with any press, but a finger
// only with a tap, so this takes it when a finger drags or scrolls.
import browser

// These act from the press on. Any other press may be a tap, which is left to the browser, since an
// entry can move the page, and the tap would then land on something else.
const dragged = ".grip, .sortable-handle, [type=range]"

// The entry is finished before the control hears of the press, so it starts from the new plan.
pub fn finish_on_leaving() {
  document.on_pointerdown(
    event => if touched(event)?.closest(dragged) is not none { finish(event) },
    capture: true,
  )

  // The browser has taken the finger over, to scroll.
  document.on_pointercancel(event => finish(event))
}

fn touched(event: browser.PointerEvent) -> Element? { event.target?.as<Element>() }

fn finish(event: browser.PointerEvent) {
  field = document.active_element?.as<HTMLInputElement>() else return
  if not field.contains(touched(event)) { field.blur() }
}
