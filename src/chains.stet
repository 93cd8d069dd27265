// Sorts a project's moves into chains and cycles.
import ./names { Name }
import ./seating { Move }

// In both, each move fills the desk that the one before it emptied. A chain's first move is to a
// desk that nobody is leaving, and a cycle's is to the desk that its last move empties.
pub type Chain = List<Move> where it.size >= 1
pub type Cycle = List<Move> where it.size >= 2

pub data Tangle { chains: List<Chain> = [], cycles: List<Cycle> = [] }

// No two moves may begin at the same desk, or end at the same one, and none may stay where it is.
pub fn untangle(moves: [Move]) -> Tangle {
  vacated = Set.of(moves.map(move => move.from.desk))
  var arrivals = Map.of(moves, move => (move.to.desk, move)), tangle = Tangle {}
  for move in moves {
    if not vacated.has(move.to.desk) { tangle.chains.push(follow(edit arrivals, move.to.desk)) }
  }

  // Whatever is left can't begin, since it's waiting for itself.
  for move in moves {
    if arrivals.has(move.to.desk) { tangle.cycles.push(follow(edit arrivals, move.to.desk)) }
  }

  tangle
}

// Removes and returns the move that ends at `desk`, then the one that ends where that began, and so
// on.
fn follow(edit arrivals: Map<Name, Move>, desk: Name) -> List<Move> {
  var found = List<Move>(), emptied = copy desk
  while arrivals.swap_remove(emptied) is some(move) {
    emptied = move.from.desk
    found.push(move)
  }

  found
}
