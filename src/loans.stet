// Finds a spare desk for each cycle. One member waits there while the others move.
//
// A desk needn't be empty for long to be a spare. Each desk of a chain is empty between two of its
// moves, and so is each desk of a cycle that has a spare itself.
import ./calendar { Night }
import ./chains { Cycle }
import ./names { Equipment, Name }
import ./seating { Move, Seat, suits }

// A desk that will be empty for a while, though not before `ready`.
pub data Spare { desk: Name, ready: Night }

// `member` is the position in the cycle of the person who waits.
pub data Loan { spare: Spare, member: Size }

data Borrower { cycle: Size, member: Size }

// Returns a loan for each cycle, or none if no desk that can be emptied suits any of its members.
// Each gets the first of `spares` that will do, or failing that, a desk of another cycle.
pub fn arrange(desks: Map<Name, Equipment>, cycles: [Cycle], spares: [Spare]) -> List<Loan?> {
  var waiting = borrowers_by_needs(cycles), loans = List<Loan?>.filled(cycles.size, none)
  var offers = Deque<Spare>(), tried = Set<Equipment>()
  for spare in spares { offers.push_back(spare) }

  while offers.pop_front() is some(spare) {
    equipment = desks[spare.desk]

    // A desk just like an earlier one can't suit anyone who's still waiting.
    if not tried.add(equipment) { continue }
    for borrower in take_suited(edit waiting, equipment) {
      if loans[borrower.cycle] is not none { continue }
      loans[borrower.cycle] = Loan { spare, member: borrower.member }
      for move in cycles[borrower.cycle] {
        offers.push_back(Spare { desk: move.from.desk, ready: spare.ready })
      }
    }
  }

  loans
}

fn borrowers_by_needs(cycles: [Cycle]) -> Map<Equipment, List<Borrower>> {
  var borrowers = Map<Equipment, List<Borrower>>()
  for cycle, moves in cycles {
    for member, move in moves {
      borrowers.get_or_insert(move.to.needs, []).push(Borrower { cycle, member })
    }
  }

  borrowers
}

// Removes and returns everyone whose needs the equipment meets.
fn take_suited(
  edit waiting: Map<Equipment, List<Borrower>>,
  equipment: Equipment,
) -> List<Borrower> {
  var suited = List<Borrower>()
  waiting.retain((needs, borrowers) => {
    is_suited = suits(equipment, needs)
    if is_suited { suited.extend(borrowers) }
    not is_suited
  })

  suited
}

// Returns a cycle's moves in an order that works: one member steps aside, the others follow each
// other round, and that member takes the last desk to be emptied.
pub fn break_cycle(cycle: Cycle, member: Size, spare: Name) -> List<Move> {
  require member < cycle.size
  claim result.size == cycle.size + 1

  aside = cycle[member]
  borrowed = Seat { desk: spare, needs: aside.to.needs }
  var moves: List<Move> = [Move { ..aside, to: borrowed }]
  moves.extend(cycle[member + 1..])
  moves.extend(cycle[..member])
  moves.push(Move { ..aside, from: borrowed })
  moves
}
