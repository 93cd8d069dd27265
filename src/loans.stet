// Finds a spare desk for each cycle. One member waits there while the others move.
//
// A desk needn't be empty for long to be a spare. Each desk of a chain is empty between two of its
// moves, and so is each desk of a cycle that has a spare itself.
import ./calendar { Night }
import ./catalog { Catalog }
import ./chains { Cycle }
import ./names { Equipment, Name }
import ./seating { Move, Seat }

// A desk that will be empty for a while.
pub data Spare { desk: Name, empty_from: Night }

// `member` is the position in the cycle of the person who waits.
pub data Loan { spare: Spare, member: Size }

// Whether a desk has all that a move's person will need.
pub spec fn would_suit(desks: Map<Name, Equipment>, desk: Name, move: Move) -> Bool {
  desks.get(desk) is some(equipment) and every item in move.to.needs { equipment.has(item) }
}

pub spec fn suits_nobody(desks: Map<Name, Equipment>, desk: Name, cycle: [Move]) -> Bool {
  every move in cycle { not would_suit(desks, desk, move) }
}

// Whether a desk is one of the spares, or is emptied by a cycle that has a loan.
pub spec fn is_on_offer(desk: Name, spares: [Spare], cycles: [Cycle], loans: [Loan?]) -> Bool {
  (any spare in spares { spare.desk == desk }) or any i, cycle in cycles {
    loans.get(i) is some(some(_)) and any move in cycle { move.from.desk == desk }
  }
}

// Returns a loan for each cycle, or none if no desk that can be emptied suits any of its members.
// Each gets the first of `spares` that will do, or failing that, a desk of another cycle.
pub fn arrange(desks: Map<Name, Equipment>, cycles: [Cycle], spares: [Spare]) -> List<Loan?> {
  claim result.size == cycles.size

  // A loan is of a desk that's on offer, and suits the member who waits there.
  claim every i, cycle in cycles {
    if result[i] is some(Loan { spare, member }) {
      member < cycle.size
        and would_suit(desks, spare.desk, cycle[member])
        and is_on_offer(spare.desk, spares, cycles, result)
    }
  }

  // **No usable spare.** A cycle goes without only if no desk that's on offer suits any member.
  claim every i, cycle in cycles {
    every desk: Name {
      if result[i] is none and is_on_offer(desk, spares, cycles, result) {
        suits_nobody(desks, desk, cycle)
      }
    }
  }

  var loans = List<Loan?>.filled(cycles.size, none), waiting = List.filled_by(cycles.size, i => i)
  var offers = copy spares
  while not offers.is_empty() and not waiting.is_empty() {
    invariant loans.size == cycles.size and are_sound(desks, cycles, spares, loans)
    invariant every i in waiting { 0 <= i < cycles.size }
    invariant every i in 0..cycles.size { loans[i] is not none or waiting.has(i) }
    invariant every spare in offers { is_on_offer(spare.desk, spares, cycles, loans) }
    invariant every desk: Name {
      if is_on_offer(desk, spares, cycles, loans) and not has_desk(offers, desk) {
        every i in waiting { suits_nobody(desks, desk, cycles[i]) }
      }
    }

    catalog = Catalog(offers.map(spare => desks[spare.desk]))
    var next_offers = List<Spare>(), still_waiting = List<Size>()
    spec earlier = loans
    for done, i in waiting {
      invariant loans.size == cycles.size and are_sound(desks, cycles, spares, loans)
      invariant every j in 0..cycles.size {
        loans[j] is not none or still_waiting.has(j) or waiting[done..].has(j)
      }

      invariant every j in still_waiting {
        waiting.has(j) and every spare in offers { suits_nobody(desks, spare.desk, cycles[j]) }
      }

      invariant every desk: Name {
        is_on_offer(desk, spares, cycles, loans)
          == (is_on_offer(desk, spares, cycles, earlier) or has_desk(next_offers, desk))
      }

      spec was = loans
      spec were = next_offers
      (index, member) = first_for_any(catalog, cycles[i], offers.size, _ => true) else {
        prove every at, spare in offers { suits_nobody(desks, spare.desk, cycles[i]) } by {
          prove every move in cycles[i] { not catalog.offers(at, move.to.needs) }
        }

        still_waiting.push(i)
        continue
      }

      spare = offers[index]
      prove would_suit(desks, spare.desk, cycles[i][member])
        and is_on_offer(spare.desk, spares, cycles, loans)
      loans[i] = Loan { spare, member }
      proof offers_grow(spares, cycles, was, loans, i)
      next_offers.extend(cycles[i].map(move => Spare { ..spare, desk: move.from.desk }))
      prove every desk: Name {
        has_desk(next_offers, desk)
          == (has_desk(were, desk) or any move in cycles[i] { move.from.desk == desk })
      }
    }

    (offers, waiting) = (next_offers, still_waiting)
  }

  loans
}

pub spec fn has_desk(spares: [Spare], desk: Name) -> Bool {
  any spare in spares { spare.desk == desk }
}

spec fn are_sound(
  desks: Map<Name, Equipment>,
  cycles: [Cycle],
  spares: [Spare],
  loans: [Loan?],
) -> Bool {
  every i, cycle in cycles {
    if loans.get(i) is some(some(Loan { spare, member })) {
      0 <= member < cycle.size
        and would_suit(desks, spare.desk, cycle[member])
        and is_on_offer(spare.desk, spares, cycles, loans)
    }
  }
}

proof fn offers_grow(spares: [Spare], cycles: [Cycle], was: [Loan?], now: [Loan?], lender: Int) {
  require 0 <= lender < cycles.size,
    was.size == cycles.size,
    now.size == cycles.size,
    now[lender] is not none
  require every i in 0..cycles.size { i == lender or now[i] == was[i] }

  claim every desk: Name {
    is_on_offer(desk, spares, cycles, now)
      == (is_on_offer(desk, spares, cycles, was)
        or any move in cycles[lender] { move.from.desk == desk })
  }
}

// Returns the first desk below `end` that's accepted and suits a member of the cycle, and that
// member.
pub fn first_for_any(
  catalog: Catalog,
  cycle: Cycle,
  end: Size,
  accept: fn(Size) -> Bool,
) -> (Size, Size)? {
  claim if result is some((index, member)) {
    index < end and member < cycle.size and catalog.offers(index, cycle[member].to.needs)
  }

  claim every index in 0..(result?.0 else end) {
    every move in cycle { not (catalog.offers(index, move.to.needs) and accept(index)) }
  }

  var best: (Size, Size)? = none
  for member, move in cycle {
    if catalog.find(move.to.needs, 0, best?.0 else end, accept) is some(index) {
      best = (index, member)
    }
  }

  best
}

// Returns a cycle's moves in an order that works: one member steps aside, the others follow each
// other round, and that member takes the last desk to be emptied.
pub fn break_cycle(cycle: Cycle, member: Size, spare: Name) -> List<Move> {
  require member < cycle.size
  claim result.size == cycle.size + 1

  // The member goes to the spare with their new needs, and from there to their own desk.
  spec waiting = Seat { desk: spare, needs: cycle[member].to.needs }
  claim result[0] == Move { ..cycle[member], to: waiting }
  claim result[cycle.size] == Move { ..cycle[member], from: waiting }

  // Everyone else makes just their own move.
  claim result[1..cycle.size] == cycle[member + 1..] + cycle[..member]

  claim every move in result {
    any own in cycle { own.person == move.person }
  }

  // **Emptied first.** After the first move, each fills the desk that the one before it emptied.
  claim if chains.is_closed(cycle) { chains.is_linked(result) }

  aside = cycle[member]
  borrowed = Seat { desk: spare, needs: aside.to.needs }
  var moves: List<Move> = [Move { ..aside, to: borrowed }]
  moves.extend(cycle[member + 1..])
  moves.extend(cycle[..member])
  moves.push(Move { ..aside, from: borrowed })
  moves
}
