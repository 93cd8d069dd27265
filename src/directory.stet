// Changes to the directory that need no movers. Each edits a draft of the State, which is discarded
// if the change is refused.
import ./names { Equipment, Name }
import ./refusal { Refusal }
import ./state { Desk, max_desks, State }

pub type Edit = | put_desk(desk: Name, equipment: Equipment)

pub fn apply(edit state: State, change: Edit) {
  match change {
    :put_desk(desk, equipment) => put_desk(edit state, desk, equipment)
  }
}

// Adds a desk, or changes its equipment.
fn put_desk(edit state: State, desk: Name, equipment: Equipment) {
  if not state.desks.has(desk) and state.desks.size() >= max_desks { fail Refusal(:full, "desks") }
  state.desks.put(desk, Desk { equipment })
}
