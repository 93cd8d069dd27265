// Who sits where at one moment, and the rules for changing that. Other modules can't write a
// Floor's fields, so these rules hold of every Floor.
must not panic

import ./names { Equipment, Name }

// A person's desk, and what they need while they sit there.
pub data Seat { desk: Name, needs: Equipment }

pub fn Seat.text(self) -> Text { "{@desk} {names.format_equipment(@needs)}" }

pub data Move { person: Name, from: Seat, to: Seat }

pub fn suits(equipment: Equipment, needs: Equipment) -> Bool {
  claim result == every item in needs { equipment.has(item) }

  needs.all(item => equipment.has(item))
}

pub type Floor {
  pub readonly desks: Map<Name, Equipment>,
  pub readonly seats: Map<Name, Seat> = Map(),
  pub readonly occupants: Map<Name, Name> = Map(),
}
  // **One suitable desk.** Each person's desk exists, and has all that they need.
  claim every _, seat in @seats {
    @desks.get(seat.desk) is some(equipment) and every item in seat.needs { equipment.has(item) }
  }

  // **One occupant.** No two people have the same desk.
  claim every person, seat in @seats {
    every other, other_seat in @seats { other == person or other_seat.desk != seat.desk }
  }

  // `occupants` is `seats`, looked up the other way.
  claim every person, seat in @seats { @occupants.get(seat.desk) == person }
  claim every desk, person in @occupants { @seats.get(person) is some(seat) and seat.desk == desk }

pub fn Floor.new(take desks: Map<Name, Equipment>) -> Floor { Floor { desks } }

// Returns whether the seat's desk is empty and suitable.
fn Floor.is_available(self, seat: Seat) -> Bool {
  claim result == @is_empty_and_suitable(seat)

  equipment = @desks.get(seat.desk) else return false
  not @occupants.has(seat.desk) and suits(equipment, seat.needs)
}

spec fn Floor.is_empty_and_suitable(self, seat: Seat) -> Bool {
  (every _, taken in @seats { taken.desk != seat.desk })
    and @desks.get(seat.desk) is some(equipment)
    and every item in seat.needs { equipment.has(item) }
}

// Seats a person who has no desk yet. Returns false if that would break a rule.
pub fn Floor.add(edit self, person: Name, seat: Seat) -> Bool {
  claim result == (not (old @seats).has(person) and (old self).is_empty_and_suitable(seat))
  claim @seats.get(person) == if result { seat } else { (old @seats).get(person) }
  claim every other: Name {
    other == person or @seats.get(other) == (old @seats).get(other)
  }

  claim identical(@desks, old @desks)

  if @seats.has(person) or not @is_available(seat) { return false }
  @seats[person] = seat
  @occupants[seat.desk] = person
  true
}

// Makes a move. Returns false if that would break a rule.
pub fn Floor.apply(edit self, move: Move) -> Bool {
  // **Emptied first.** A move is allowed exactly when the person is where it begins, and the desk
  // where it ends is already empty, and is suitable.
  claim result
    == ((old @seats).get(move.person) == move.from and (old self).is_empty_and_suitable(move.to))
  claim @seats.get(move.person) == if result { move.to } else { (old @seats).get(move.person) }

  // Nobody else moves, arrives or loses their desk.
  claim every other: Name {
    other == move.person or @seats.get(other) == (old @seats).get(other)
  }

  claim identical(@desks, old @desks)

  if @seats.get(move.person) != move.from or not @is_available(move.to) { return false }
  @seats[move.person] = move.to
  _ = @occupants.swap_remove(move.from.desk)
  @occupants[move.to.desk] = move.person
  true
}
