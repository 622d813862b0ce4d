// The sea and the tank, one above the other on the same time axis.
import page
import ../cursor
import ../planner
import ../rules/outlook { WhoIsShort }
import ../words
import ./axes
import ./scale { Scale }
import ./sea { Sea }
import ./tank { Tank }

pub view Chart() {
  live room = axes.room

  // The time under the pointer, if that's during the dive.
  fn time_under(pointer: PointerEvent) -> Int? {
    plot = try page.rect("#sea")
    time = try ((pointer.client_x - plot.x) / plot.width * F64(@room.seconds)).round().to_int()
    if 0 <= time <= planner.forecast.dive.duration() { time } else { none }
  }

  <div
    class="chart"
    on.pointermove={if not event.touch { cursor.hover(time_under(event)) }}
    on.pointerleave={cursor.hover(none)}
  >
    <Sea room={@room}/>
    <Tank room={@room}/>
    <div class="minutes" aria-hidden="true">
      for minute in @room.minute_ticks() {
        <span style.left="{@room.across(minute * 60)}%">"{minute} min"</span>
      }
    </div>
    <div class="overlay">
      // During a drag, a faint line stays where the turn was.
      if planner.is_dragging
          and planner.settled.marked_time() is some(was)
          and was <= @room.seconds {
        <div class="former-turn" style.left="{@room.across(was)}%"></div>
      }
      <div class="cursor" style.left="{@room.across(cursor.mark.time())}%"></div>
      <TurnBack room={@room}/>
    </div>
  </div>
}

// A plan that runs short is always on the chart, but a turn that it never reaches may lie beyond.
view TurnBack(room: Scale) {
  time = planner.forecast.marked_time() else return
  is_short = planner.forecast.shortfall is not none
  is_beyond = time > room.seconds
  place = min(room.across(time), 100.0)

  <div class="turn-back" class.short={is_short} class.beyond={is_beyond} style.left="{place}%">
    // The label slides along its line, so that it's on the chart at both ends.
    <span style.translate="{-place}%">
      if planner.forecast.shortfall is some(short) {
        "{who_is(short.who_is_short())} below reserve at "
      } else {
        "Turn back by "
      }
      {words.clock(time)}
      if is_beyond { " →" }
    </span>
  </div>
}

table who_is(short: WhoIsShort) -> Str {
  :only(:you)   => "You're"
  :only(:buddy) => "Buddy"
  :both         => "Both"
}
