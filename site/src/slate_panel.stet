// The slate to dive by, or what to mend before there can be one.
import fields
import icons { Icon }
import extra/data_table
import ./planner
import ./rules/gauge { Gauge, nearest_psi }
import ./rules/gear { Diver, Gear }
import ./rules/outlook { Outlook }
import ./rules/slate { Row }
import ./words

// While this is true, a printout has only the slate. Otherwise it has the whole page.
var prints_alone = false

// A phone draws its printout again whenever the paper is changed, even after "afterprint". So the
// slate stays alone until she's back on the page.
action print_slate() {
  restart if running

  @prints_alone = true
  _ = await Window.next_frame()
  Window.print()
  await Window.wait_for(["pointerdown", "keydown"])
  @prints_alone = false
}

pub view SlatePanel() {
  live rows = slate.rows(planner.forecast)

  <section class="panel slate" class.prints-alone={@prints_alone} aria-labelledby="slate-title">
    <header>
      <h2 id="slate-title">"Dive slate"</h2>
      if @rows is not none {
        <button on.click={print_slate()}><Icon name={icons.printer}/> "Print slate"</button>
      }
    </header>
    <div class="choices">
      <GaugeChoice diver={:you} label="Your gauge"/>
      <GaugeChoice diver={:buddy} label="Buddy's gauge"/>
    </div>
    if @rows is some(rows) {
      <Slate rows={rows}/>
    } else {
      <p>"There's no slate for this plan yet."</p>
      <ul class="to-mend">
        for advice in to_mend(planner.forecast) { <li>{advice}</li> }
      </ul>
    }
  </section>
}

view GaugeChoice(diver: Diver, label: Str) {
  <label>
    <span>{label}</span>
    <select
      value={planner.current.gear.gauge_of(diver)}
      on.change={planner.change(:gear(planner.current.gear.with_gauge(diver, value)))}
    >
      for gauge in Gauge.all {
        <option value={gauge.name}>{words.on_gauge(gauge, gauge.step)}</option>
      }
    </select>
  </label>
}

fn to_mend(forecast: Outlook) -> List<Text> {
  if forecast.visits.is_empty() { return ["Add a subject."] }

  var advice = List<Text>()
  if forecast.shortfall is some(short) {
    tank = match short.who_is_short() {
      :only(diver) => words.whose_tank(diver)
      :both => "both tanks"
    }

    advice.push(
      "The plan runs short at {words.clock(short.time())}, in {tank}. "
        + "Shorten a stay, go less deep or take more gas."
    )
  }

  for ascent in forecast.fast_ascents {
    advice.push("Slow down the ascent at {words.clock(ascent.starts)}, which is too fast.")
  }

  advice
}

// A row, as it's written.
data Line {
  id: Int,
  name: Text,
  depth: Text,
  arrive: Text,
  leave: Text,
  your_pressure: Text,
  your_reserve: Text,
  buddy_pressure: Text,
  buddy_reserve: Text,
}

Line is fields.Fields

fn line(row: Row) -> Line {
  stop = row.visit.stop
  Line {
    id: stop.id,
    name: stop.title(),
    depth: "{stop.depth} m",
    arrive: words.clock(row.visit.arrives),
    leave: words.clock(row.visit.leaves),
    your_pressure: words.on_gauge(row.yours.gauge, row.yours.leaving),
    your_reserve: words.on_gauge(row.yours.gauge, row.yours.reserve),
    buddy_pressure: words.on_gauge(row.buddys.gauge, row.buddys.leaving),
    buddy_reserve: words.on_gauge(row.buddys.gauge, row.buddys.reserve),
  }
}

// The rows are in the dive's order, so no column can be sorted.
fn figures(field: Str, label: Str, cell_class: HtmlName? = none) -> data_table.Column {
  data_table.column(field, label, sortable: false, numeric: true, cell_class: cell_class)
}

view Slate(rows: List<Row>) {
  live columns = [
    data_table.column("name", "Subject", sortable: false, cell_class: "wrap"),
    figures("depth", "Depth"),
    figures("arrive", "Arrive"),
    figures("leave", "Leave", cell_class: "cue"),
    figures("your_pressure", "Your leaving pressure", cell_class: "cue"),
    figures("your_reserve", "Your reserve"),
    figures("buddy_pressure", "Buddy's leaving pressure", cell_class: "cue"),
    figures("buddy_reserve", "Buddy's reserve"),
  ]

  live table = data_table.table(rows.map(line), it => "{it.id}", @columns)

  dive = planner.forecast.dive

  <p class="rule">
    "Move on at the leaving time, or when either gauge is down to its leaving pressure, "
    "whichever comes first."
  </p>
  <data_table.Table table={@table} label="Subjects, with when to leave each" class="rows">
    view cell(record, field) {
      <span class.name={field == "name"}>{@table.cell_text(record, field)}</span>
    }
  </data_table.Table>
  <dl class="facts">
    for diver in Diver.all {
      <div><dt>{words.tank_title(diver)}</dt><dd>{supply(dive.gear, diver)}</dd></div>
    }
    <div><dt>"Ascent limit"</dt><dd>"{dive.gear.ascent_limit} m/min"</dd></div>
    <div><dt>"Surface at"</dt><dd>{words.clock(dive.duration())}</dd></div>
  </dl>
  <p class="caveat">
    <strong>"This slate doesn't calculate decompression."</strong>
    " It counts gas only. Follow your computer and your training."
  </p>
}

fn supply(gear: Gear, diver: Diver) -> Text {
  own = gear.seen_by(diver)
  psi = if gear.gauge_of(diver) == :hundred_psi { " ({nearest_psi(own.fill_bar)} psi)" } else { "" }

  "{words.tank(gear.tank_of(diver))}{psi}, breathing {words.tenths(own.breathing.units)} L/min"
}
