// The moment of the dive that the gauges and the little diver show.
import ./planner

// A dive plays back at this many of its seconds for each real one.
const playback_speed = 180.0

var hovered: Int? = none
var chosen: Int? = none
pub var is_playing = false

// Until she picks a moment, it's the one that matters most.
live critical = (planner.forecast.shortfall else planner.forecast.tightest).time()
live time = if planner.is_dragging { @critical } else { @hovered else @chosen else @critical }

pub live mark = planner.forecast.mark_at(@time)

pub fn hover(at: Int?) {
  if not @is_playing { @hovered = at }
}

pub fn choose(at: Int) { (@chosen, @hovered, @is_playing) = (at, none, false) }

// Playing goes on from where it was paused, or else starts from the beginning.
pub fn play() {
  if @chosen is none or @mark.time() == planner.forecast.dive.duration() { @chosen = 0 }
  (@hovered, @is_playing) = (none, true)
}

pub fn pause() { @is_playing = false }

task playback {
  run while @is_playing

  var position = F64(@chosen else 0), last_frame = await Window.next_frame()
  while position < F64(planner.forecast.dive.duration()) {
    now = await Window.next_frame()

    // A hidden tab gets no frames, so the gap is limited.
    position += min(now - last_frame, 100.0) / 1000.0 * playback_speed
    last_frame = now
    @chosen = position.to_int()
  }

  @is_playing = false
}

// A moment that was picked in one plan means little in the next.
task follow_the_plan {
  restart on planner.current

  (@chosen, @is_playing) = (none, false)
}
