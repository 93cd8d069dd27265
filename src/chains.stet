// Sorts a project's moves into chains and cycles.
part proofs/chains

import ./names { Name }
import ./seating { Move }

// In both, each move fills the desk that the one before it emptied. A chain's first move is to a
// desk that nobody is leaving, and a cycle's is to the desk that its last move empties.
pub type Chain = List<Move> where it.size >= 1
pub type Cycle = List<Move> where it.size >= 2

pub data Tangle { chains: List<Chain> = [], cycles: List<Cycle> = [] }

// No two moves begin at the same desk, or end at the same one, and none stays where it is.
pub spec fn are_apart(moves: [Move]) -> Bool {
  moves.all_distinct(move => move.from.desk)
    and moves.all_distinct(move => move.to.desk)
    and every move in moves { move.from.desk != move.to.desk }
}

// Each move fills the desk that the one before it emptied.
pub spec fn is_linked(run: [Move]) -> Bool {
  every i in 1..run.size { run[i].to.desk == run[i - 1].from.desk }
}

pub spec fn is_drawn_from(run: [Move], moves: [Move]) -> Bool {
  run.all_distinct(move => move.to.desk) and every move in run { moves.has(move) }
}

pub spec fn is_chain_of(run: [Move], moves: [Move]) -> Bool {
  run.size > 0
    and is_drawn_from(run, moves)
    and is_linked(run)
    and every move in moves { move.from.desk != run[0].to.desk }
}

pub spec fn is_closed(run: [Move]) -> Bool {
  run.size > 0 and is_linked(run) and run[0].to.desk == run[run.size - 1].from.desk
}

pub spec fn is_cycle_of(run: [Move], moves: [Move]) -> Bool {
  is_drawn_from(run, moves) and is_closed(run)
}

pub spec fn Tangle.has(self, move: Move) -> Bool {
  (any chain in @chains { chain.has(move) }) or any cycle in @cycles { cycle.has(move) }
}

pub spec fn Tangle.move_count(self) -> Int {
  @chains.sum(chain => chain.size) + @cycles.sum(cycle => cycle.size)
}

pub fn untangle(moves: [Move]) -> Tangle {
  proved require are_apart(moves)
  claim every chain in result.chains { is_chain_of(chain, moves) }
  claim every cycle in result.cycles { is_cycle_of(cycle, moves) }

  // Each move is in the result, and only once.
  claim every move in moves { result.has(move) }
  claim result.move_count() == moves.size

  vacated = Set.of(moves.map(move => move.from.desk))
  var arrivals = Map.of(moves, move => (move.to.desk, move)), tangle = Tangle {}
  for done, move in moves {
    invariant is_progress(moves, arrivals, tangle)
    invariant every i, each in moves {
      vacated.has(each.to.desk) or arrivals.has(each.to.desk) == (i >= done)
    }

    if not vacated.has(move.to.desk) {
      spec was = arrivals
      spec before = tangle
      chain: Chain = follow(edit arrivals, move.to.desk)
      spec run = chain
      tangle.chains.push(chain)
      prove is_chain_of(run, moves)
      proof takes_a_run(moves, was, arrivals, run, before, tangle)
    }
  }

  // Whatever is left can't begin, since it's waiting for itself.
  for done, move in moves {
    invariant is_progress(moves, arrivals, tangle)
    invariant every i, each in moves {
      not arrivals.has(each.to.desk) or (i >= done and vacated.has(each.to.desk))
    }

    if arrivals.has(move.to.desk) {
      spec was = arrivals
      spec before = tangle
      proof the_rest_go_round(moves, was, tangle)
      cycle: Cycle = follow(edit arrivals, move.to.desk)
      spec run = cycle
      tangle.cycles.push(cycle)
      proof comes_back(moves, was, arrivals, run)
      proof takes_a_run(moves, was, arrivals, run, before, tangle)
    }
  }

  tangle
}

// Removes and returns the move that ends at `desk`, then the one that ends where that began, and so
// on.
fn follow(edit arrivals: Map<Name, Move>, desk: Name) -> List<Move> {
  proved require every to, move in arrivals { move.to.desk == to }
  claim result.first()?.to.desk == if (old arrivals).has(desk) { desk } else { none }
  claim is_taken(result, old arrivals, arrivals)
  claim result.last() is not some(move) or not arrivals.has(move.from.desk)

  var found = List<Move>(), emptied = copy desk
  while arrivals.swap_remove(emptied) is some(move) {
    invariant is_taken(found, old arrivals, arrivals)
    invariant emptied == (found.last()?.from.desk else desk)

    emptied = move.from.desk
    found.push(move)
  }

  found
}
