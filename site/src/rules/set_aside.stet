// Her plans that a link or an example has replaced. Undo has them only until the tab is closed.
import json { Json }
import ./examples { Example }
import ./gear { Gear }
import ./plan { Plan }

// The newest comes last.
pub type SetAside { pub readonly plans: List<Plan> }

pub SetAside is Json

pub fn SetAside.new() -> SetAside { SetAside { plans: [] } }

// Keeps `hers`, which `next` is about to replace.
pub fn SetAside.keep(edit self, hers: Plan, next: Plan) {
  claim every kept in old @plans { @plans.has(kept) }
  claim @plans.has(hers) or hers == next or is_an_example(hers, next.gear)

  if hers == next or is_an_example(hers, next.gear) or @plans.has(hers) { return }
  @plans.push(hers)
}

// Whether a plan has nothing of hers in it, apart from gear that she'll still have.
fn is_an_example(planned: Plan, gear: Gear) -> Bool {
  Example.all.any(it => planned == it.plan(gear) or planned == it.plan(Gear {}))
}
