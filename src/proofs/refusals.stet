// Why the cycles that get no loan are deadlocked.
part of planner

spec fn has_every_spare(spares: [Spare], floor: Floor, chains: [Chain]) -> Bool {
  (every desk, _ in floor.desks { floor.occupants.has(desk) or loans.has_desk(spares, desk) })
    and every chain in chains {
      every move in chain { loans.has_desk(spares, move.from.desk) }
    }
}

spec fn without_loans(cycles: [Cycle], arranged: [Loan?]) -> List<Cycle> {
  claim result.size <= cycles.size
  claim every i, cycle in cycles { arranged.get(i) is some(some(_)) or result.has(cycle) }
  claim every cycle in result {
    any i in 0..cycles.size { arranged.get(i) is not some(some(_)) and cycles[i] == cycle }
  }

  last = cycles.last() else return []
  earlier = without_loans(cycles[..cycles.size - 1], arranged)
  if arranged.get(cycles.size - 1) is some(some(_)) { earlier } else { earlier + [last] }
}

proof fn the_rest_are_deadlocked(
  moves: [Move],
  floor: Floor,
  tangle: Tangle,
  cycles: [Cycle],
  spares: [Spare],
  arranged: [Loan?],
) {
  require is_permutation(cycles, tangle.cycles), arranged.size == cycles.size
  require every cycle in tangle.cycles { chains.is_cycle_of(cycle, moves) }
  require every move in moves { tangle.has(move) }
  require has_every_spare(spares, floor, tangle.chains)
  require every i, cycle in cycles {
    every desk: Name {
      if arranged[i] is none and loans.is_on_offer(desk, spares, cycles, arranged) {
        loans.suits_nobody(floor.desks, desk, cycle)
      }
    }
  }

  claim is_deadlock(without_loans(cycles, arranged), moves, floor)

  spec blocked = without_loans(cycles, arranged)
  prove every move in moves {
    if every cycle in blocked { not cycle.has(move) } {
      loans.is_on_offer(move.from.desk, spares, cycles, arranged)
    }
  }
}
