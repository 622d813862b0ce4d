// A field sends its entry when it loses the focus. A mouse takes that with any press, but a finger
// only with a tap, so this takes it when a finger drags or scrolls.
import browser

// These act from the press on, and so do the chart's grips, which call `finish` themselves. Any
// other press may be a tap, which is left to the browser, since an entry can move the page, and the
// tap would then land on something else.
const dragged = ".sortable-handle, [type=range]"

pub fn finish_on_leaving() {
  document.on_pointerdown(
    event => if touched(event)?.closest(dragged) is not none { finish() },
    capture: true,
  )

  // The browser has taken the finger over, to scroll.
  document.on_pointercancel(event => if touched(event)?.closest("input:focus") is none { finish() })
}

pub fn finish() {
  field = document.active_element?.as<HTMLInputElement>() else return
  if field.type != "range" { field.blur() }
}

fn touched(event: browser.PointerEvent) -> Element? { event.target?.as<Element>() }
