// A link carries the whole plan in its address, so that a buddy can open it.
import browser
import json
import router
import widgets/toasts
import ./planner
import ./rules/plan { Plan }

pub action copy_link() {
  skip if running

  path: Href = "/?dive={json.encode(planner.settled_plan)}"
  if await Clipboard.write("{window.origin}{path}") {
    toasts.show("A link to this dive is on your clipboard.", kind: :success)
  } else {
    toasts.show("This browser wouldn't copy the link.", kind: :error)
  }
}

// The plan is then taken out of the address, or a reload would undo her changes to it.
task open_link {
  text = router.query("dive") else return
  router.replace("/")
  if json.try_decode<Plan>(text) is some(shared) {
    planner.open(shared)
    toasts.show(
      "This dive and its gear came from a link. Undo or “Set aside” brings back your own.",
      duration: 10s,
    )
  } else {
    toasts.show(
      "That link's dive couldn't be read, so yours is unchanged.",
      kind: :error,
      duration: 10s,
    )
  }
}
