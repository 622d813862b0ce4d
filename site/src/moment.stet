// One moment of the dive: the gauge, and what the reserve is made of there.
import icons { Icon }
import ./chart/dragging
import ./cursor
import ./gauge { Gauge }
import ./planner
import ./rules/dive { Reading }
import ./rules/gas
import ./rules/gear { Gear }
import ./rules/reserve { Stage }
import ./words

pub view Moment() {
  live reading = cursor.mark.reading

  <section class="panel moment" aria-label="One moment of the dive">
    <hgroup>
      <h2>"{words.clock(@reading.time)} at {words.depth(@reading.depth)}"</h2>
      <p>{words.place(planner.forecast, cursor.mark.leg)}</p>
    </hgroup>
    <div class="player">
      <PlayButton/>
      <input
        type="range"
        aria-label="Time in the dive"
        aria-valuetext="{words.clock(@reading.time)}, {words.gauge(@reading.gas_bar)}"
        min="0"
        max={planner.forecast.dive.duration()}
        value={@reading.time}
        on.input={cursor.choose(value)}
      />
    </div>
    <Gauge reading={@reading} room={dragging.room}/>
    <p class="margin" class.short={@reading.gas_bar < @reading.reserve_bar}>{margin(@reading)}</p>
    <p class="breathing">
      "You're breathing {words.liters(minute_at(planner.current.gear, @reading.depth))} a minute."
    </p>
    <ReserveParts reading={@reading}/>
  </section>
}

view PlayButton() {
  <button
    class="icon"
    aria-label={if cursor.is_playing { "Pause" } else { "Play the dive" }}
    on.click={if cursor.is_playing { cursor.pause() } else { cursor.play() }}
  >
    <Icon name={if cursor.is_playing { icons.pause } else { icons.play }}/>
  </button>
}

fn minute_at(gear: Gear, depth: gas.Centimeters) -> Int {
  gas.breathed(gear.breathing.units, depth, depth, 60)
}

fn margin(reading: Reading) -> Text {
  spare = reading.gas_bar - reading.reserve_bar
  if reading.gas_bar < 0 { return "The tank is empty" }
  if spare < 0 { "{-spare} bar below the reserve" } else { "{spare} bar above the reserve" }
}

view ReserveParts(reading: Reading) {
  gear = planner.current.gear
  ascent = reserve.shared_ascent(gear, reading.depth)

  <div class="parts">
    <h3>"If your buddy ran out of air now"</h3>
    <dl>
      <StageRow label="Sort it out" stage={ascent.sorting}/>
      <StageRow label="Rise together" stage={ascent.rising}/>
      <StageRow label="Safety stop" stage={ascent.stopping}/>
      <div><dt>"Left at the surface"</dt><dd>"{gear.kept_bar} bar"</dd></div>
      <div class="total"><dt>"Reserve, rounded up"</dt><dd>"{reading.reserve_bar} bar"</dd></div>
    </dl>
  </div>
}

view StageRow(label: Str, stage: Stage) {
  <div>
    <dt>"{label}, {words.clock(stage.seconds)}"</dt>
    <dd>{words.cost(planner.current.gear, stage.gas)}</dd>
  </div>
}
