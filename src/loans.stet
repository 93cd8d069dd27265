// Finds a spare desk for each cycle. One member waits there while the others move.
//
// A desk needn't be empty for long to be a spare. Each desk of a chain is empty between two of its
// moves, and so is each desk of a cycle that has a spare itself.
import ./calendar { Night }
import ./catalog { Catalog }
import ./chains { Cycle }
import ./names { Equipment, Name }
import ./seating { Move, Seat }

// A desk that will be empty for a while, though not before `ready`.
pub data Spare { desk: Name, ready: Night }

// `member` is the position in the cycle of the person who waits.
pub data Loan { spare: Spare, member: Size }

// Returns a loan for each cycle, or none if no desk that can be emptied suits any of its members.
// Each gets the first of `spares` that will do, or failing that, a desk of another cycle.
pub fn arrange(desks: Map<Name, Equipment>, cycles: [Cycle], spares: [Spare]) -> List<Loan?> {
  var loans = List<Loan?>.filled(cycles.size, none), waiting = List.filled_by(cycles.size, i => i)
  var offers = copy spares
  while not offers.is_empty() and not waiting.is_empty() {
    catalog = Catalog(offers.map(spare => desks[spare.desk]))
    var next_offers = List<Spare>()
    waiting.retain(i => {
      (index, member) = first_for_any(catalog, cycles[i], offers.size, _ => true) else return true
      spare = offers[index]
      loans[i] = Loan { spare, member }
      for move in cycles[i] { next_offers.push(Spare { ..spare, desk: move.from.desk }) }

      false
    })

    offers = next_offers
  }

  loans
}

// Returns the first desk below `end` that's accepted and suits a member of the cycle, and that
// member.
pub fn first_for_any(
  catalog: Catalog,
  cycle: Cycle,
  end: Size,
  accept: fn(Size) -> Bool,
) -> (Size, Size)? {
  var best: (Size, Size)? = none
  for member, move in cycle {
    if catalog.find(move.to.needs, best?.0 else end, accept) is some(index) {
      best = (index, member)
    }
  }

  best
}

// Returns a cycle's moves in an order that works: one member steps aside, the others follow each
// other round, and that member takes the last desk to be emptied.
pub fn break_cycle(cycle: Cycle, member: Size, spare: Name) -> List<Move> {
  require member < cycle.size
  claim result.size == cycle.size + 1

  // The member goes to the spare with their new needs, and from there to their own desk.
  spec waiting = Seat { desk: spare, needs: cycle[member].to.needs }
  claim result[0] == Move { ..cycle[member], to: waiting }
  claim result[cycle.size] == Move { ..cycle[member], from: waiting }

  // Everyone else makes just their own move.
  claim result[1..cycle.size] == cycle[member + 1..] + cycle[..member]

  // **Emptied first.** After the first move, each fills the desk that the one before it emptied.
  claim if chains.is_closed(cycle) { chains.is_linked(result) }

  aside = cycle[member]
  borrowed = Seat { desk: spare, needs: aside.to.needs }
  var moves: List<Move> = [Move { ..aside, to: borrowed }]
  moves.extend(cycle[member + 1..])
  moves.extend(cycle[..member])
  moves.push(Move { ..aside, from: borrowed })
  moves
}
