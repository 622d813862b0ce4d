// One moment of the dive: both gauges, and what each reserve is made of there.
import icons { Icon }
import ./chart/axes
import ./cursor
import ./gauge_face { GaugeFace }
import ./planner
import ./rules/dive { Reading }
import ./rules/gas
import ./rules/gear { Diver, Gear }
import ./rules/outlook { Mark }
import ./rules/reserve { Stage }
import ./words

pub view Moment() {
  live reading = cursor.mark.yours

  <section class="panel moment" aria-label="One moment of the dive">
    <hgroup>
      <h2>"{words.clock(@reading.time)} at {words.depth(@reading.depth)}"</h2>
      <p>{words.place(planner.forecast, cursor.mark.leg)}</p>
    </hgroup>
    <div class="player">
      <PlayButton/>
      <input
        type="range"
        aria-label="Time in the dive"
        aria-valuetext="{words.clock(@reading.time)}, {both_pressures(cursor.mark)}"
        min="0"
        max={planner.forecast.dive.duration()}
        value={@reading.time}
        on.input={cursor.choose(value)}
      />
    </div>
    <div class="gauges">
      for diver in Diver.all {
        shown = cursor.mark.reading_of(diver)
        <div class={diver.name}>
          <h3>{words.tank_title(diver)}</h3>
          <GaugeFace reading={shown} room={axes.room}/>
          <p class="margin" class.short={cursor.mark.is_short(diver)}>{margin(shown)}</p>
        </div>
      }
    </div>
    <p class="breathing">
      "You're breathing {words.liters(minute_at(planner.current.gear, @reading.depth))} a minute."
    </p>
    <ReserveParts mark={cursor.mark}/>
  </section>
}

view PlayButton() {
  <button
    class="icon"
    aria-label={if cursor.is_playing { "Pause" } else { "Play the dive" }}
    on.click={if cursor.is_playing { cursor.pause() } else { cursor.play() }}
  >
    <Icon name={if cursor.is_playing { icons.pause } else { icons.play }}/>
  </button>
}

fn both_pressures(mark: Mark) -> Text {
  "{words.pressure(mark.yours.gas_bar)}, buddy {words.pressure(mark.buddys.gas_bar)}"
}

fn minute_at(gear: Gear, depth: gas.Centimeters) -> Int {
  gas.breathed(gear.breathing.units, depth, depth, 60)
}

fn margin(reading: Reading) -> Text {
  spare = reading.spare_bar()
  if reading.gas_bar < 0 { return "The tank is empty" }
  if spare < 0 { "{-spare} bar below the reserve" } else { "{spare} bar above the reserve" }
}

// The ascent takes the same liters from either tank, which may be a different number of bar.
view ReserveParts(mark: Mark) {
  gear = planner.current.gear
  ascent = reserve.shared_ascent(gear, mark.depth())

  <div class="parts">
    <h3>"If one of you ran out of air now"</h3>
    <p class="heads" aria-hidden="true"><span>"Yours"</span><span>"Buddy's"</span></p>
    <dl>
      <StageRow label="Sort it out" stage={ascent.sorting}/>
      <StageRow label="Rise together" stage={ascent.rising}/>
      <StageRow label="Safety stop" stage={ascent.stopping}/>
      <div>
        <dt>"Left at the surface"</dt>
        for diver in Diver.all { <Part diver={diver} amount="{gear.kept_bar} bar"/> }
      </div>
      <div class="total">
        <dt>"Reserve, rounded up"</dt>
        for diver in Diver.all {
          <Part diver={diver} amount="{mark.reading_of(diver).reserve_bar} bar"/>
        }
      </div>
    </dl>
  </div>
}

view StageRow(label: Str, stage: Stage) {
  <div>
    <dt>"{label}, {words.clock(stage.seconds)}"</dt>
    for diver in Diver.all {
      <Part diver={diver} amount={words.cost(planner.current.gear.seen_by(diver), stage.gas)}/>
    }
  </div>
}

view Part(diver: Diver, amount: Str) {
  <dd class={diver.name}>
    <span class="sr-only">"{words.tank_title(diver)}: "</span><span class="amount">{amount}</span>
  </dd>
}
