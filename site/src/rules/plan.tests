import ./samples { swims_of }

// The swim from the seahorse to the turtle rises at 18 m a minute, which is twice the limit.
fn hurried() -> Plan {
  Plan {
    stops: [
      Stop { id: 0, subject: :seahorse, depth: 28, swim: 200, minutes: 10 },
      Stop { id: 1, subject: :turtle, depth: 10, swim: 60, minutes: 12 },
    ],
    last_swim: 100,
  }
}

fn after(changes: [Edit]) -> Plan {
  var draft = hurried()
  for change in changes { draft.apply(change) }
  draft
}

test "slowing down takes the fewest steps that keep to the limit" {
  expect swims_of(after([:slow_down(1)])) == [200, 120, 100]
  expect swims_of(after([:depth(0, 29), :slow_down(1)])) == [200, 135, 100]
}

test "slowing down leaves alone a swim that isn't too fast" {
  expect after([:slow_down(0), :slow_down(2)]) == hurried()
}

test "a new subject goes in by its depth, with gentle swims on both sides" {
  added = after([:add(:nudibranch)])
  expect added.stops.map(it => it.title()) == ["Seahorse", "Nudibranch", "Turtle"]
  expect swims_of(added) == [200, 75, 60, 100]
  expect swims_of(after([:add(:jellyfish)])) == [200, 60, 45, 100]
}

test "removing or moving a stop lengthens only the swims with a new end, and only if they need it" {
  expect swims_of(after([:remove(1)])) == [200, 195]
  expect swims_of(after([:remove(0)])) == [60, 100]
  expect swims_of(after([:move(0, 1)])) == [60, 200, 195]
  expect after([:move(0, 0)]) == hurried()
  expect swims_of(after([:remove(0), :remove(1)])) == [100]
}

test "a subject's swim goes with it, and isn't handed to the next one that's added" {
  expect swims_of(after([:remove(0), :add(:seahorse)])) == [105, 120, 100]
}

test "a plan fills up at eight stops, and takes another once one has gone" {
  adding = List.filled(7, Edit.add(:manta))
  expect after(adding).stops.size == 8
  expect after(adding + [Edit.remove(0), Edit.add(:wreck)]).stops[0].subject == :wreck
}

test "a change to a stop that has gone does nothing" {
  expect after([:depth(5, 9), :minutes(5, 9), :remove(5), :move(5, 0), :swim(3, 15)]) == hurried()
}

test "rearranging never makes a fast ascent" (
  subjects: List<Subject>,
  moves: List<(StopId, StopId)>,
) {
  var draft = Plan {}
  for subject in subjects { draft.apply(:add(subject)) }
  for (id, to) in moves {
    draft.apply(if id == to { :remove(id) } else { :move(id, to) })
  }

  expect draft.dive().fast_ascents().is_empty()
}
