// A card for each subject, with its available minutes and fields for its stop.
import icons { Icon }
import extra/sortable { Sortable }
import widgets/menus
import ./art { Portrait }
import ./field { NumberField }
import ./planner
import ./rules/field_numbers { in_tenths }
import ./rules/gas
import ./rules/outlook { Visit }
import ./rules/plan { Stop, Subject }
import ./words

pub view Subjects() {
  <section class="subjects" aria-labelledby="subjects-title" tabindex="-1">
    <header>
      <hgroup>
        <h2 id="subjects-title">"Your subjects"</h2>
        <p>
          "Available minutes are the most you can both stay with one, if the rest of the plan stays as it is."
        </p>
      </hgroup>
      <AddMenu/>
    </header>
    if planner.current.stops.is_empty() {
      <p class="empty">"There's nothing to photograph yet. Add a subject, or open an example."</p>
    } else {
      <Sortable
        class="cards"
        items={planner.forecast.visits}
        id={visit => visit.stop.id}
        name={visit => visit.stop.title()}
        label="Subjects, in the order that you visit them"
        flow={:across}
        by_handle_only
        on.move={planner.change(:move(value.id, value.to.index))}
      >
        view row(visit) { <Card visit={visit}/> }
      </Sortable>
    }
  </section>
}

view AddMenu() {
  live is_full = planner.current.stops.size == plan.max_stops

  <menus.Menu class="primary" disabled={@is_full}>
    view label() {
      if @is_full { "Eight is the most" } else { <Icon name={icons.plus}/> "Add a subject" }
    }
    for subject in Subject.all {
      <menus.MenuItem on.click={planner.change(:add(subject))}>
        <Portrait subject={subject} width="28"/> {subject.title}
      </menus.MenuItem>
    }
  </menus.Menu>
}

view Card(visit: Visit) {
  stop = visit.stop
  gear = planner.current.gear

  <article class="visit subject-{stop.subject.name}" aria-label={stop.title()}>
    <div class="title">
      <Portrait subject={stop.subject} width="40"/>
      <input
        aria-label="Name of {stop.title()}"
        maxlength="30"
        placeholder={stop.subject.title}
        value={stop.name}
        on.change={planner.change(:name(stop.id, value))}
      />
      <button
        class="ghost icon"
        aria-label="Remove {stop.title()}"
        on.click={planner.change(:remove(stop.id))}
      >
        <Icon name={icons.x}/>
      </button>
    </div>
    <Availability visit={visit}/>
    <StopFields stop={stop}/>
    <p class="cost">
      "Each minute costs you {words.cost(gear, visit.gas_per_minute)}, "
      "and this stay {words.cost(gear, visit.gas())}."
    </p>
  </article>
}

view Availability(visit: Visit) {
  stop = visit.stop

  <div class="availability" class.over={visit.is_too_long()}>
    <p class="minutes"><b>"{visit.available}"</b> " min available"</p>
    // No button lengthens a stay, since gas isn't the only limit on it.
    if 0 < visit.available < stop.minutes {
      <button
        class="small"
        aria-label="Cut to {visit.available} min with {stop.title()}"
        on.click={planner.change(:minutes(stop.id, visit.available))}
      >
        "Cut to {visit.available} min"
      </button>
    }
    if visit.limited_by is some(diver) {
      <p class="limit">"Limited by {words.whose_tank(diver)}."</p>
    }
    <p class="remark">{remark(visit)}</p>
  </div>
}

fn remark(visit: Visit) -> Text {
  if visit.available_if_last > visit.available {
    "Or {visit.available_if_last} min, if you go straight up from here."
  } else if visit.available == 0 {
    "One of you reaches the reserve before a minute here is up."
  } else {
    "Any longer, and one of you is into the reserve."
  }
}

fn out_of_range() -> never { panic("a stop's fields have the limits of its types") }

view StopFields(stop: Stop) {
  fn set_swim(seconds: plan.Swim) {
    index = planner.current.position_of(stop.id) else return
    planner.change(:swim(index, seconds))
  }

  <div class="fields">
    <NumberField
      label="Depth"
      unit="m"
      aria-label="Depth of {stop.title()}"
      number={in_tenths(stop.depth)}
      low={1}
      high={gas.max_meters}
      on.change={planner.change(
        :depth(stop.id, plan.StopDepth.of(value.units / 10) else out_of_range())
      )}
    />
    <NumberField
      label="Stay"
      unit="min"
      aria-label="Stay with {stop.title()}"
      number={in_tenths(stop.minutes)}
      low={0}
      high={plan.max_stay}
      on.change={planner.change(
        :minutes(stop.id, plan.Stay.of(value.units / 10) else out_of_range())
      )}
    />
    <NumberField
      label="Swim there"
      unit="s"
      aria-label="Swim there, to {stop.title()}"
      number={in_tenths(stop.swim)}
      low={plan.min_swim}
      high={plan.max_swim}
      on.change={set_swim(plan.Swim.of(value.units / 10) else out_of_range())}
    />
  </div>
}
