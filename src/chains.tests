import ./helpers { seat }

// Each person is named after the desk that they leave.
fn move(from: Int, to: Int) -> Move {
  Move { person: "{from}", from: seat("{from}"), to: seat("{to}") }
}

fn people(moves: [Move]) -> Text { moves.map(each => each.person).join(" ") }

test "chains begin at their empty desk, and the rest are cycles" {
  tangle = untangle([move(1, 2), move(2, 3), move(4, 5), move(5, 6), move(6, 4), move(7, 8)])
  expect tangle.chains.map(chain => people(chain)) == ["2 1", "7"]
  expect tangle.cycles.map(cycle => people(cycle)) == ["4 6 5"]
  expect untangle([]) == Tangle {}
}

type SmallDesk = Int where 0 <= it < 8

test "every move is in one chain or cycle, after the move that empties its desk" (
  pairs: List<(SmallDesk, SmallDesk)>,
) {
  var moves = List<Move>()
  for (from, to) in pairs {
    next = move(from, to)
    if from != to and moves.all(each => each.from != next.from and each.to != next.to) {
      moves.push(next)
    }
  }

  tangle = untangle(moves)
  var found = List<Move>()
  for chain in tangle.chains {
    expect moves.all(each => each.from != chain[0].to)
    expect every_move_follows(chain)
    found.extend(chain)
  }

  for cycle in tangle.cycles {
    expect cycle[0].to == cycle[cycle.size - 1].from
    expect every_move_follows(cycle)
    found.extend(cycle)
  }

  expect found.sorted_by(each => each.person) == moves.sorted_by(each => each.person)
}

fn every_move_follows(moves: [Move]) -> Bool {
  every i in 1..moves.size { moves[i].to == moves[i - 1].from }
}
