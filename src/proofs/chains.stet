// Why `untangle` finds whole chains, and leaves only cycles.
part of chains

// The run is what has been removed from `was` to leave `now`.
spec fn is_taken(run: [Move], was: Map<Name, Move>, now: Map<Name, Move>) -> Bool {
  is_linked(run)
    and run.all_distinct(move => move.to.desk)
    and now.size + run.size == was.size
    and (every move in run { was.get(move.to.desk) == move and not now.has(move.to.desk) })
    and every desk: Name {
      now.get(desk) == was.get(desk)
        or (not now.has(desk) and any move in run { move.to.desk == desk })
    }
}

// Each move is either left in `arrivals`, or is in the tangle along with whatever follows it.
spec fn is_progress(moves: [Move], arrivals: Map<Name, Move>, tangle: Tangle) -> Bool {
  (every to, move in arrivals { move.to.desk == to and moves.has(move) })
    and (every move in moves {
      arrivals.has(move.to.desk) or (tangle.has(move) and not arrivals.has(move.from.desk))
    })
    and tangle.move_count() + arrivals.size == moves.size
    and (every chain in tangle.chains { is_chain_of(chain, moves) })
    and every cycle in tangle.cycles { is_cycle_of(cycle, moves) }
}

proof fn takes_a_run(
  moves: [Move],
  was: Map<Name, Move>,
  now: Map<Name, Move>,
  run: List<Move>,
  before: Tangle,
  after: Tangle,
) {
  require are_apart(moves), is_progress(moves, was, before), is_taken(run, was, now)
  require run.last() is some(last) and not now.has(last.from.desk)
  require (is_chain_of(run, moves)
      and after.chains == before.chains + [run]
      and after.cycles == before.cycles)
    or (is_cycle_of(run, moves)
      and after.cycles == before.cycles + [run]
      and after.chains == before.chains)

  claim is_progress(moves, now, after)

  prove every i, move in run { not now.has(move.from.desk) } by {
    if i + 1 < run.size { prove run[i + 1].to.desk == move.from.desk }
  }

  prove every move in moves { not before.has(move) or after.has(move) }
  prove every move in moves {
    now.has(move.to.desk) == was.has(move.to.desk) or run.has(move)
  }
}

// If each move that's left waits for another, then each has another waiting for it, since there are
// as many desks to empty as to fill.
proof fn the_rest_go_round(moves: [Move], arrivals: Map<Name, Move>, tangle: Tangle) {
  require are_apart(moves), is_progress(moves, arrivals, tangle)
  require every move in moves {
    not arrivals.has(move.to.desk) or any other in moves { other.from.desk == move.to.desk }
  }

  claim every _, move in arrivals { arrivals.has(move.from.desk) }

  spec left = arrivals.entry_list()
  spec emptied = left.map(entry => entry.value.from.desk)

  pigeonhole(left, entry => entry.key, emptied)
}

proof fn comes_back(moves: [Move], was: Map<Name, Move>, now: Map<Name, Move>, run: List<Move>) {
  require are_apart(moves), is_taken(run, was, now)
  require every _, move in was { moves.has(move) and was.has(move.from.desk) }
  require run.last() is some(last) and not now.has(last.from.desk)

  claim is_cycle_of(run, moves)

  spec end = run[run.size - 1]
  prove every move in run { moves.has(move) }
  prove any move in run { move.to.desk == end.from.desk }
  prove every i in 1..run.size { run[i - 1].from.desk != end.from.desk }
}
