// Chooses where each cycle's member waits, and when. This is the whole order of preference.
//
// First each cycle is given a loan, of a desk that no committed move is still to use by then:
//   1. An unused desk.
//   2. Else whichever desk is empty soonest, counting those partway through the project's chains.
//      It changes to another of these if that keeps it or a chain from waiting.
//   3. Else a desk partway through another cycle, which then has to wait until both can begin.
//
// A cycle gives up its loan for a gap between committed moves, if it can begin sooner there. It
// can't while it lends a desk, since a borrower might keep it from finishing in time. Gaps are
// taken for good, one at a time, and are offered in this order:
//   a. To the cycles with no loan. If one of those fits in no gap, the project is refused.
//   b. To those that would wait for their loan's desk to be emptied.
//   c. To borrowers that would wait for their lenders, or keep them waiting, and so to each
//      lender in turn once its own borrowers have taken gaps.
//   d. To the rest, which by now may be waiting for other cycles.
//
// In a tie, the cycle that's ready first chooses first, and then the one that was assigned first.
part of planner

// Books the cycles that take gaps, and returns the others' turns, each of which has a loan.
fn Schedule.choose_spares(
  edit self,
  floor: Floor,
  committed: [Booking],
  chains: [Chain],
  take unsorted: List<Cycle>,
) -> List<Turn> fails NoSpare {
  proved require every cycle in unsorted { is_cycle_of(cycle, @moves) }
  proved require every move in @moves { Tangle { chains, cycles: unsorted }.has(move) }
  claim @has_same_limits(old self)
  claim if succeeds { are_movers_turns(@moves, result) }
  claim if fails NoSpare { cycles: named } {
    named.size > 0 and any blocked: List<Cycle> {
      is_deadlock(blocked, old @moves, floor) and are_among(named, blocked)
    }
  }

  // 1 to 3. The gaps are searched fastest if the cycles are in this order.
  spec tangle = Tangle { chains, cycles: unsorted }
  cycles = unsorted.sorted_by(cycle => @ready_for_all(cycle))
  spares = @spares(floor, chains)
  arranged = loans.arrange(floor.desks, cycles, spares)
  spec blocked = without_loans(cycles, arranged)
  proof the_rest_are_deadlocked(@moves, floor, tangle, cycles, spares, arranged)
  var waiting = @first_turns(cycles, arranged)

  // a and b.
  var gaps = Gaps(floor.desks, committed, @start)
  first_takers = @offer_gaps(edit gaps, waiting, turns.bids_of_non_lenders(waiting))
  waiting = without(waiting, first_takers)
  prove every turn in waiting { turn.loan is not none or blocked.has(turn.cycle) }
  check_none_is_stuck(waiting)

  loop {
    invariant @has_same_limits(old self) and @can_book(waiting)

    // c. A borrower that takes a gap may let its lender go sooner. That changes which chains wait,
    // and so other cycles' nights, so the turns are settled again from the start.
    settled = turns.settle(waiting, floor.desks, spares, chains)
    takers = @offer_gaps(edit gaps, settled, turns.bids_of_borrowers(settled))
    if takers.is_empty() {
      // d. These leave the other turns as they are.
      last_takers = @offer_gaps(edit gaps, settled, turns.bids_of_non_lenders(settled))
      return without(settled, last_takers)
    }

    waiting = without(waiting, takers)
  }
}

// Returns the desks that are empty or that a chain will empty, the earliest first. In a tie, a desk
// that nobody is waiting for comes first. The unused ones lead the list, since borrowing a desk
// that another project empties would keep that project from being canceled.
fn Schedule.spares(self, floor: Floor, chains: [Chain]) -> List<Spare> {
  claim has_every_spare(result, floor, chains)

  heads = Set.of(chains.map(chain => chain[0].to.desk))
  unwanted = empty_desks(floor).filter(desk => not heads.has(desk))
  var spares = unwanted.map(desk => Spare { desk, empty_from: @ready(desk) })
  spares.sort_by(spare => @last_used.has(spare.desk))
  prove every desk, _ in floor.desks {
    floor.occupants.has(desk) or heads.has(desk) or loans.has_desk(spares, desk)
  }

  for done, chain in chains {
    invariant every earlier in chains[..done] {
      loans.has_desk(spares, earlier[0].to.desk)
        and every move in earlier { loans.has_desk(spares, move.from.desk) }
    }

    var empty_from = @ready(chain[0].to.desk)
    spares.push(Spare { desk: chain[0].to.desk, empty_from })
    for at, move in chain {
      invariant every earlier in chain[..at] { loans.has_desk(spares, earlier.from.desk) }

      empty_from = max(empty_from, @ready(move.from.desk))
      spares.push(Spare { desk: move.from.desk, empty_from })
    }
  }

  spares.sort_by(spare => spare.empty_from)
  spares
}

fn Schedule.first_turns(self, take cycles: List<Cycle>, arranged: [Loan?]) -> List<Turn> {
  claim result.size == (old cycles).size and every i, turn in result {
    turn.cycle == (old cycles)[i] and turn.loan == arranged[i] and turn.ready >= @start
  }

  var waiting = List<Turn>()
  for i, cycle in take cycles {
    ready = @ready_for_all(cycle)
    waiting.push(Turn(cycle, ready, arranged[i]))
  }

  waiting
}

spec fn Schedule.can_book(self, waiting: [Turn]) -> Bool {
  are_movers_turns(@moves, waiting) and every turn in waiting { turn.ready >= @start }
}

// Books each bidder that fits in a gap, and returns their positions.
fn Schedule.offer_gaps(edit self, edit gaps: Gaps, waiting: [Turn], bids: [Bid]) -> Set<Size> {
  proved require @can_book(waiting)
  claim @has_same_limits(old self)

  var takers = Set<Size>()
  for bid in bids {
    if bid.borrowers.any(borrower => not takers.has(borrower)) { continue }
    if @book_in_gap(edit gaps, waiting[bid.turn], bid.deadline) { _ = takers.add(bid.turn) }
  }

  takers
}

// Books a cycle if there's a gap that it fits in, and could begin in before `deadline`.
fn Schedule.book_in_gap(edit self, edit gaps: Gaps, turn: Turn, deadline: Night) -> Bool {
  proved require are_all_movers(@moves, turn.cycle) and turn.ready >= @start
  claim @has_same_limits(old self)

  Loan { spare, member } =
    gaps.lend(edit @calendar, turn.cycle, turn.ready, deadline) else return false
  for move in loans.break_cycle(turn.cycle, member, spare.desk) {
    _ = @book(move, spare.empty_from)
  }

  true
}

fn without(take waiting: List<Turn>, takers: Set<Size>) -> List<Turn> {
  claim every turn in result { (old waiting).has(turn) }

  var left = List<Turn>()
  for i, turn in take waiting {
    if not takers.has(i) { left.push(turn) }
  }

  left
}

// Fails with the members of each cycle that has no loan.
fn check_none_is_stuck(waiting: [Turn]) {
  claim if fails NoSpare { cycles: named } {
    named.size > 0 and every members in named {
      any turn in waiting { turn.loan is none and are_members_of(members, turn.cycle) }
    }
  }

  var stuck = List<List<Name>>()
  for turn in waiting {
    if turn.loan is none { stuck.push(turn.cycle.map(move => move.person).sorted()) }
  }

  if not stuck.is_empty() { fail NoSpare { cycles: stuck.sorted() } }
}
