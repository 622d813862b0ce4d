// No sum, index or division in the page's own code may fail, since that would blank a view.
must only panic explicitly
must be proved

import icons { Icon }
import widgets/shortcuts
import widgets/toasts
import ./air_budget { AirBudget }
import ./chart/chart { Chart }
import ./chart/ruler { BrowserRuler, Ruler }
import ./depth_lesson { DepthLesson }
import ./entry
import ./fast_ascents { FastAscents }
import ./gear_form { GearForm }
import ./method { Method }
import ./moment { Moment }
import ./planner
import ./slate_panel { SlatePanel }
import ./subjects { Subjects }
import ./toolbar { Toolbar }
import ./verdict { Verdict }

with Ruler = BrowserRuler {}

type Shortcut = undo | redo | cancel

const commands = [
  shortcuts.Command { id: Shortcut.undo, label: "Undo", keys: "mod+z" },
  shortcuts.Command { id: Shortcut.redo, label: "Redo", keys: "mod+shift+z" },
  shortcuts.Command { id: Shortcut.cancel, label: "Cancel a drag", keys: "escape" },
]

view Page() {
  var listener = shortcuts.Listener()

  fn press(key: KeyEvent) {
    shortcut = @listener.press(key, commands) else return
    match shortcut {
      :undo => planner.step_back()
      :redo => planner.step_forward()
      :cancel => planner.interrupt_drag()
    }
  }

  <div class="page dark" on.keydown={press(event)} on.mount={entry.finish_on_leaving()}>
    <header>
      <hgroup>
        <h1>"Air for the Photo Dive"</h1>
        <p>
          "See what each minute with a subject costs, and when to turn back. "
          <strong>"It doesn't calculate decompression."</strong>
        </p>
      </hgroup>
      <Toolbar/>
    </header>
    <main>
      <GearForm/>
      <section class="panel dive" aria-label="The dive">
        <Verdict/>
        <Chart/>
        <FastAscents/>
        <p class="disclaimer">
          <Icon name={icons.info}/>
          <span>
            <strong>"These minutes count gas only."</strong>
            " Your no-decompression limit may come sooner. Follow your computer and your training."
          </span>
        </p>
      </section>
      <Moment/>
      <Subjects/>
      <SlatePanel/>
      <div class="lessons"><DepthLesson/> <AirBudget/></div>
      <Method/>
    </main>
    <toasts.ToastList/>
  </div>
}
