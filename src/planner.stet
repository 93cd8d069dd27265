// Turns a project's moves into nightly bookings, around the ones that are committed already.
//
// All of the work is done in runs. A run begins at an empty desk and follows the vacancy: each move
// fills the desk that the last one emptied, unless a cycle borrows that desk first. Runs share
// nothing but the movers. A cycle that borrows a gap between committed moves is a run of its own.
part spares, proofs/refusals

import ./calendar { Calendar, Capacity, Closures, Load, MoveCount, Night }
import ./chains { Chain, Cycle, is_cycle_of, Tangle }
import ./gaps { Gaps }
import ./loans { Loan, Spare }
import ./names { Equipment, Name }
import ./seating { Floor, Move }
import ./turns { Bid, Turn }

// `capacity` is what the move's project allows on that night.
pub data Booking { night: Night, move: Move, capacity: MoveCount }

// The moves have to lead from the floor's seating to another that keeps the rules.
pub data Project {
  moves: List<Move>,
  start: Night,
  capacity: Capacity,
  closures: Closures = Closures {},
}

// The bookings are in order. On a shared night they come after the committed ones.
pub data Plan { bookings: List<Booking>, chains: Size, cycles: Size }

// The members of each cycle that can't be broken.
pub data NoSpare { cycles: List<List<Name>> }

// A move, and the first night that would suit it.
data Step { move: Move, earliest: Night }

type Schedule {
  start: Night,
  last_used: Map<Name, Night>,  // The last night on which a committed move uses each desk.
  calendar: Calendar,
  bookings: List<Booking> = [],
  moves: ProofOnly<List<Move>>,  // The project's.
}
  claim every booking in @bookings { is_mover(@moves, booking.move.person) }

  // The calendar has counted each booking, and each says what its night allows.
  claim every night: Night {
    (@calendar.booked.get(night) else 0) == moves_on(@bookings, night)
  }
  claim every booking in @bookings { booking.night >= @start }
  claim every booking in @bookings { booking.capacity == @calendar.capacity.on(booking.night) }

pub spec fn is_mover(moves: [Move], person: Name) -> Bool {
  any move in moves { move.person == person }
}

spec fn are_all_movers(moves: [Move], run: [Move]) -> Bool {
  every move in run { is_mover(moves, move.person) }
}

spec fn are_movers_turns(moves: [Move], waiting: [Turn]) -> Bool {
  every turn in waiting { are_all_movers(moves, turn.cycle) }
}

spec fn are_movers_steps(moves: [Move], borrowers: Map<Name, List<Step>>) -> Bool {
  every _, steps in borrowers {
    every step in steps { is_mover(moves, step.move.person) }
  }
}

pub spec fn moves_on(bookings: [Booking], night: Night) -> Int {
  bookings.count(booking => booking.night == night)
}

// Whether none of these cycles can ever begin. No empty desk suits any of their members, and nor
// does any desk that would be emptied if all of the project's other moves were made.
pub spec fn is_deadlock(blocked: [Cycle], moves: [Move], floor: Floor) -> Bool {
  every cycle in blocked {
    is_cycle_of(cycle, moves) and every desk: Name {
      if not floor.occupants.has(desk) or is_emptied_outside(blocked, moves, desk) {
        loans.suits_nobody(floor.desks, desk, cycle)
      }
    }
  }
}

pub spec fn is_emptied_outside(blocked: [Cycle], moves: [Move], desk: Name) -> Bool {
  any move in moves {
    move.from.desk == desk and every cycle in blocked { not cycle.has(move) }
  }
}

// Whether each list of names is the members of one of the cycles.
pub spec fn are_among(named: [List<Name>], cycles: [Cycle]) -> Bool {
  every members in named {
    any cycle in cycles { are_members_of(members, cycle) }
  }
}

pub spec fn are_members_of(members: [Name], cycle: [Move]) -> Bool {
  is_permutation(members, cycle.map(move => move.person))
}

// `committed` is the moves that are still to be made, in order, and `floor` is the seating after
// them.
pub fn plan(project: Project, floor: Floor, committed: [Booking]) -> Plan fails NoSpare {
  proved require chains.are_apart(project.moves)
  claim if succeeds {
    every booking in result.bookings { booking.night >= project.start }
  }

  // **Nobody else is moved.**
  claim if succeeds {
    every booking in result.bookings { is_mover(project.moves, booking.move.person) }
  }

  // **Capacity.** On a night when this project works, its moves and the committed ones together are
  // within its own capacity, and within that of each committed move.
  claim if succeeds {
    every booking in result.bookings {
      total = moves_on(result.bookings, booking.night) + moves_on(committed, booking.night)
      booking.capacity == project.capacity.on(booking.night)
        and total <= booking.capacity
        and every other in committed { other.night != booking.night or total <= other.capacity }
    }
  }

  // **Shut nights are passed over.**
  claim if succeeds {
    every booking in result.bookings { not project.closures.is_shut(booking.night) }
  }

  // **No usable spare.** Each name in a refusal is in one of the project's cycles, which is named
  // whole, and couldn't be broken except in a gap between committed moves.
  claim if fails NoSpare { cycles: named } {
    named.size > 0 and any blocked: List<Cycle> {
      is_deadlock(blocked, project.moves, floor) and are_among(named, blocked)
    }
  }

  var schedule = Schedule(project, committed)
  spec unbooked = schedule
  tangle = chains.untangle(project.moves)
  cycle_count = tangle.cycles.size
  waiting = schedule.choose_spares(floor, committed, tangle.chains, take tangle.cycles)
  var borrowers = line_up(waiting)
  heads = Map.of(tangle.chains, chain => (chain[0].to.desk, chain))
  prove every _, chain in heads { are_all_movers(project.moves, chain) }
  for desk in empty_desks(floor) {
    invariant schedule.has_same_limits(unbooked) and are_movers_steps(project.moves, borrowers)

    schedule.run(desk, heads.get(desk) else [], edit borrowers)
  }

  spec unsorted = schedule.bookings
  bookings = schedule.bookings.sorted_by(booking => booking.night)
  prove every night: Night { moves_on(bookings, night) == moves_on(unsorted, night) }
  prove every booking in bookings { moves_on(bookings, booking.night) > 0 }
  Plan { bookings, chains: tangle.chains.size, cycles: cycle_count }
}

// Returns the steps of the cycles that borrow each desk, in order. Nobody steps aside before the
// rest can follow, and a cycle that has to wait doesn't hold up one that can begin.
fn line_up(waiting: [Turn]) -> Map<Name, List<Step>> {
  claim every moves: List<Move> {
    if are_movers_turns(moves, waiting) { are_movers_steps(moves, result) }
  }

  var borrowers = Map<Name, List<Step>>()
  for Turn { cycle, loan, begin, .. } in waiting.sorted_by(turn => turn.begin) {
    invariant every moves: List<Move> {
      if are_movers_turns(moves, waiting) { are_movers_steps(moves, borrowers) }
    }

    Loan { spare, member } =
      loan else panic("a cycle with no loan has taken a gap, or been refused")
    edit steps = borrowers.get_or_insert(spare.desk, [])
    for move in take loans.break_cycle(cycle, member, spare.desk) {
      steps.push(Step { move, earliest: begin })
    }
  }

  borrowers
}

fn empty_desks(floor: Floor) -> List<Name> {
  floor.desks.keys().filter(desk => not floor.occupants.has(desk))
}

fn Schedule.new(project: Project, committed: [Booking]) -> Schedule {
  claim result.start == project.start and identical(result.calendar.capacity, project.capacity)
  claim identical(result.calendar.closures, project.closures)
  claim are_loads_of(result.calendar.committed, committed)
    and identical(result.moves, project.moves)

  var last_used = Map<Name, Night>()
  for Booking { night, move, .. } in committed {
    last_used[move.from.desk] = night
    last_used[move.to.desk] = night
  }

  calendar = Calendar(project.capacity, count_loads(committed), project.closures)
  Schedule { start: project.start, last_used, calendar, moves: proof_only(project.moves) }
}

fn count_loads(committed: [Booking]) -> Map<Night, Load> {
  claim are_loads_of(result, committed)

  var loads = Map<Night, Load>()
  for done, Booking { night, capacity, .. } in committed {
    invariant are_loads_of(loads, committed[..done])

    edit load = loads.get_or_insert(night, Load { moves: 0, capacity })
    load.moves += 1
    load.capacity = min(load.capacity, capacity)
  }

  loads
}

// Each night has its number of moves, and exactly the lowest of their capacities.
spec fn are_loads_of(loads: Map<Night, Load>, committed: [Booking]) -> Bool {
  (every night: Night {
    (loads.get(night)?.moves else 0) == moves_on(committed, night)
  })
    and (every booking in committed {
      loads.get(booking.night) is some(load) and load.capacity <= booking.capacity
    })
    and every night, load in loads {
      any booking in committed { booking.night == night and booking.capacity == load.capacity }
    }
}

// Whether it has the same limits as `was`.
spec fn Schedule.has_same_limits(self, was: Schedule) -> Bool {
  identical(@moves, was.moves)
    and @start == was.start
    and identical(@calendar.capacity, was.calendar.capacity)
    and identical(@calendar.closures, was.calendar.closures)
    and identical(@calendar.committed, was.calendar.committed)
}

// Returns the first night on which this project may empty or fill a desk. By then its occupant has
// no committed moves left either, since the last of those ends at this desk.
fn Schedule.ready(self, desk: Name) -> Night { max(@start, @last_used.get(desk) else @start) }

fn Schedule.ready_for_all(self, moves: [Move]) -> Night {
  claim result >= @start

  var night = @start
  for move in moves {
    night = max(night, max(@ready(move.from.desk), @ready(move.to.desk)))
  }

  night
}

// Books the chain that begins at an empty desk, if there is one. Whenever a desk is empty, the
// cycles that borrow it go first.
fn Schedule.run(edit self, desk: Name, chain: [Move], edit borrowers: Map<Name, List<Step>>) {
  proved require are_all_movers(@moves, chain) and are_movers_steps(@moves, borrowers)
  claim @has_same_limits(old self) and are_movers_steps(@moves, borrowers)

  // The next step is the last.
  var steps = chain.reversed().map(move => Step { move, earliest: @ready(move.from.desk) })
  var emptied = copy desk, night = @ready(desk)
  loop {
    invariant @has_same_limits(old self) and are_movers_steps(@moves, borrowers) and night >= @start
    invariant every step in steps { is_mover(@moves, step.move.person) }

    for step in reverse (borrowers.swap_remove(emptied) else []) { steps.push(step) }

    step = steps.pop() else return
    night = @book(step.move, max(night, step.earliest))
    emptied = step.move.from.desk
  }
}

fn Schedule.book(edit self, move: Move, earliest: Night) -> Night {
  proved require earliest >= @start and is_mover(@moves, move.person)
  claim @has_same_limits(old self) and result >= earliest

  night = @calendar.book(earliest)
  @bookings.push(Booking { night, move, capacity: @calendar.capacity.on(night) })
  night
}
