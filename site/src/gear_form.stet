// The fields for the tanks, the breathing rates and the ascent.
import icons { Icon }
import ./field { NumberField }
import ./planner
import ./rules/gas { Tenths }
import ./rules/settings { Setting }

const main_settings: List<Setting> = [:tank, :fill, :breathing, :buddy_breathing, :ascent_limit]
const buddy_settings: List<Setting> = [:buddy_tank, :buddy_fill]
const reserve_settings: List<Setting> = [:stress, :sorting, :safety_stop, :kept]

// The reserve's fields aren't in a popover, which would close and drop what she had just typed.
pub view GearForm() {
  var shows_reserve = false

  <section class="gear" aria-label="Tanks and breathing">
    for setting in main_settings { <SettingField setting={setting}/> }
    <button
      aria-expanded={@shows_reserve}
      aria-controls="reserve-fields"
      on.click={@shows_reserve = not @shows_reserve}
    >
      <Icon name={icons.sliders_horizontal}/>
      "Reserve"
      <Icon name={if @shows_reserve { icons.chevron_up } else { icons.chevron_down }}/>
    </button>
    <div id="reserve-fields" class="reserve-fields" hidden={not @shows_reserve}>
      <p>
        "Each tank's reserve gets you and your buddy to the surface on that tank alone. It allows for:"
      </p>
      for setting in reserve_settings { <SettingField setting={setting}/> }
    </div>
    <BuddyTank/>
  </section>
}

view BuddyTank() {
  live is_same = planner.current.gear.buddy_tank is none

  <div class="buddy-fields">
    <label class="same">
      <input
        type="checkbox"
        checked={@is_same}
        on.change={planner.change(:gear(planner.current.gear.with_same_tanks(checked)))}
      />
      "Buddy's tank is the same as mine"
    </label>
    if not @is_same {
      for setting in buddy_settings { <SettingField setting={setting}/> }
    }
  </div>
}

fn set(setting: Setting, value: Tenths) {
  if not setting.allows(value) { panic("the field has the setting's limits") }
  planner.change(:gear(setting.written(planner.current.gear, value)))
}

view SettingField(setting: Setting) {
  <NumberField
    label={setting.label}
    unit={setting.unit}
    number={setting.read(planner.current.gear)}
    low={setting.low}
    high={setting.high}
    step={setting.step}
    on.change={set(setting, value)}
  />
}
