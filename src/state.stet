// The stored data, and the rules that every change to it has to follow.
import server/saved_state
import server/store
import ./names { Equipment, Name }
import ./refusal { Refusal }
import ./seating { Seat, suits }

// Everyone has a desk, so this limits the number of employees too.
pub const max_desks = 50_000

pub data Desk { equipment: Equipment }

pub data SeatIndexes { desk: store.Index<Name> }

pub SeatIndexes is store.Indexes<Name, Seat> {
  fn add_keys(edit self, _person: Name, seat: Seat) { @desk.add_unique(seat.desk) }
}

pub type State {
  pub desks: store.Table<Name, Desk> = store.Table(max_rows: max_desks),

  // Where each employee sits. The index refuses a second person at a desk.
  pub seats: store.Table<Name, Seat, store.InMemory, SeatIndexes> =
    store.Table(max_rows: max_desks),
}

pub State is store.Tables

pub const database = saved_state.Database<State>.new()

pub State is saved_state.Stored {
  // This runs after every change, and nothing is saved if a rule is broken.
  fn rules(before: State, after: State, edit tx: saved_state.Tx) {
    tx.guard_rule("everyone's desk is suitable", seats_are_suitable(before, after))
  }
}

// ## Lookups

pub fn State.equipment(self, desk: Name) -> Equipment {
  (@desks.get(desk) else fail Refusal(:unknown, "desk {desk}")).equipment
}

pub fn State.seat(self, person: Name) -> Seat {
  @seats.get(person) else fail Refusal(:unknown, "person {person}")
}

pub fn State.occupant(self, desk: Name) -> (Name, Seat)? { @seats.find(it => it.desk, desk) }

pub fn State.check_suitable(self, person: Name, seat: Seat) {
  if not suits(@equipment(seat.desk), seat.needs) {
    fail Refusal(:unsuitable, "{seat.desk} {person}")
  }
}

// ## Rules

fn seats_are_suitable(before: State, after: State) -> Bool {
  after.seats.all_new_values(before.seats, seat => seat, seat => after.is_suitable(seat))
    and after.desks.all_changes(before.desks, (desk, _, _) => {
      (_, seat) = after.occupant(desk) else return true
      after.is_suitable(seat)
    })
}

fn State.is_suitable(self, seat: Seat) -> Bool {
  @desks.get(seat.desk) is some(desk) and suits(desk.equipment, seat.needs)
}
