import ./helpers { seat }

fn move(person: Name, from: Name, to: Name, needs: Equipment = []) -> Move {
  Move { person, from: seat(from), to: seat(to, needs) }
}

// Two people swap desks {prefix}1 and {prefix}2.
fn swap_with(prefix: Str, first_needs: Equipment, second_needs: Equipment) -> Cycle {
  [
    move("{prefix}-first", "{prefix}1", "{prefix}2", first_needs),
    move("{prefix}-second", "{prefix}2", "{prefix}1", second_needs),
  ]
}

fn lent(cycles: [Cycle], spares: [Name]) -> List<Text> {
  desks = Map<Name, Equipment>.of_pairs([
    ("bare", []),
    ("wired", ["phone"]),
    ("a1", ["phone"]),
    ("a2", ["lamp", "phone"]),
    ("b1", ["lamp"]),
    ("b2", ["lamp"]),
  ])

  arrange(desks, cycles, spares.map(desk => Spare { desk, empty_from: 0 })).map(loan => match loan {
    some(Loan { spare, member }) => "{spare.desk} to {member}"
    none => "none"
  })
}

test "a cycle gets the first spare that suits any of its members" {
  expect lent([swap_with("a", ["phone"], [])], ["bare", "wired"]) == ["bare to 1"]
  expect lent([swap_with("a", ["phone"], ["phone"])], ["bare", "wired"]) == ["wired to 0"]
  expect lent([swap_with("a", ["phone"], ["phone"])], ["bare"]) == ["none"]
  expect lent([swap_with("a", [], [])], []) == ["none"]
}

test "a cycle can borrow from another, but only if that one can be broken" {
  cycles = [swap_with("b", ["lamp"], ["lamp"]), swap_with("a", ["phone"], ["phone"])]
  expect lent(cycles, ["wired"]) == ["a2 to 0", "wired to 0"]
  expect lent(cycles, ["bare"]) == ["none", "none"]
}

test "a broken cycle begins and ends at the spare" {
  cycle: Cycle = [move("ann", "d1", "d3"), move("bob", "d2", "d1"), move("cy", "d3", "d2")]
  expect break_cycle(cycle, 1, "s").map(each => "{each.person} {each.from.desk} {each.to.desk}")
    == ["bob d2 s", "cy d3 d2", "ann d1 d3", "bob s d1"]
}
