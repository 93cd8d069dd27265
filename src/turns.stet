// Works out when each cycle would take its turn at its spare, and what a gap would have to offer
// it. spares.stet has the order in which these are used.
import ./calendar { Night }
import ./catalog { Catalog }
import ./chains { Chain, Cycle }
import ./loans { Loan, Spare }
import ./names { Equipment, Name }

const no_night = Int.max_value()

// A cycle that's still to be booked. Committed moves leave its members free from `ready` on. It may
// also have to wait for its spare or its borrowers, so `begin` is when it can use its loan.
pub data Turn { cycle: Cycle, ready: Night, loan: Loan?, begin: Night }

// Until it's settled, a turn takes no account of the others.
pub fn Turn.new(take cycle: Cycle, ready: Night, take loan: Loan?) -> Turn {
  begin = max(ready, loan?.spare.empty_from else no_night)
  Turn { cycle, ready, loan, begin }
}

// ## Who lends

// Returns the position of the turn that each one borrows a desk from, if it does.
fn lenders_of(turns: [Turn]) -> List<Size?> {
  var owners = Map<Name, Size>()
  for i, turn in turns {
    for move in turn.cycle { owners[move.from.desk] = i }
  }

  turns.map(turn => owners.get((try turn.loan).spare.desk))
}

// Returns the positions of the turns that borrow from each.
fn borrowers_of(lenders: [Size?]) -> List<List<Size>> {
  var borrowers = List.filled(lenders.size, List<Size>())
  for i, lender in lenders {
    if lender is some(at) { borrowers[at].push(i) }
  }

  borrowers
}

// ## Bidding for gaps

// A turn would take a gap where it could begin before `deadline`, once all of its `borrowers` have
// taken gaps themselves.
pub data Bid { turn: Size, deadline: Night, borrowers: List<Size> = [] }

// Each turn that lends no desk bids to begin sooner. Those with no loan come first.
pub fn bids_of_non_lenders(turns: [Turn]) -> List<Bid> {
  borrowers = borrowers_of(lenders_of(turns))
  List
    .filled_by(turns.size, turn => Bid { turn, deadline: turns[turn].begin })
    .filter(bid => borrowers[bid.turn].is_empty())
    .sorted_by(bid => turns[bid.turn].loan is not none)
}

// A turn in a line of loans, with the number of lenders above it and the deadline that they give
// it.
data Link { turn: Size, depth: Size, deadline: Night }

// Each settled turn that borrows from another bids to begin before the lender at the top does,
// since they all go together. If that would keep any of its lenders waiting, a gap on the same
// night is worth taking too. The deepest come first, so that each is before its lender.
pub fn bids_of_borrowers(turns: [Turn]) -> List<Bid> {
  lenders = lenders_of(turns)
  borrowers = borrowers_of(lenders)
  var bidders = List<Link>()
  for top, Turn { begin, .. } in turns {
    if lenders[top] is not none { continue }

    var stack: List<Link> = [Link { turn: top, depth: 0, deadline: begin }]
    while stack.pop() is some(lender) {
      deadline = if turns[lender.turn].ready < begin { begin + 1 } else { lender.deadline }
      for turn in borrowers[lender.turn] {
        borrower = Link { turn, depth: lender.depth + 1, deadline }
        bidders.push(borrower)
        stack.push(borrower)
      }
    }
  }

  bidders.sort_by(each => (-each.depth, each.turn))
  bidders.map(each => Bid {
    turn: each.turn,
    deadline: each.deadline,
    borrowers: borrowers[each.turn],
  })
}

// ## Settling

// Returns the turns as they'd really come, once each has waited for the others. A cycle that has to
// wait for committed moves also keeps waiting whoever needs the desk that it borrows.
pub fn settle(
  turns: [Turn],
  desks: Map<Name, Equipment>,
  spares: [Spare],
  chains: [Chain],
) -> List<Turn> {
  claim are_same_cycles(result, turns)

  var settled = copy turns
  wait_for_borrowers(edit settled)
  prefer_idle_spares(edit settled, desks, spares, chains)
  settled
}

pub spec fn are_same_cycles(now: [Turn], were: [Turn]) -> Bool {
  now.size == were.size
    and every i, turn in now { turn.cycle == were[i].cycle and turn.ready == were[i].ready }
}

// Puts off each cycle that lends a desk until its borrowers can begin, and theirs in turn.
// Otherwise one of its members would spend that time at a spare, which no other cycle could use.
fn wait_for_borrowers(edit turns: [Turn]) {
  claim are_same_cycles(turns, old turns)

  lenders = lenders_of(turns)
  for i in latest_first(turns) {
    night = turns[i].begin
    var borrower = i
    while lenders[borrower] is some(lender) and turns[lender].begin < night {
      turns[lender].begin = night
      borrower = lender
    }
  }
}

// Gives a cycle another spare if its own isn't idle on its night, and another is. Failing that, the
// chain that needs its spare has to wait for it, and so may the cycles that borrow from that chain.
// Each of those goes as soon as any spare lets it. `spares` has the earliest first.
fn prefer_idle_spares(
  edit turns: [Turn],
  desks: Map<Name, Equipment>,
  spares: [Spare],
  chains: [Chain],
) {
  claim are_same_cycles(turns, old turns)

  // A new loan suits the member who waits there.
  claim every i, turn in turns {
    turn.loan == (old turns)[i].loan
      or (turn.loan is some(Loan { spare, member })
        and member < turn.cycle.size
        and loans.would_suit(desks, spare.desk, turn.cycle[member]))
  }

  catalog = Catalog(spares.map(spare => desks[spare.desk]))
  var vacancies = Vacancies(spares, chains)
  for i in latest_first(turns) {
    Turn { cycle, loan, begin: earliest, .. } = turns[i]

    // A cycle only borrows from another, or has no loan, if none of `spares` suits it.
    Loan { spare: borrowed, .. } = loan else continue
    own = vacancies.positions.get(borrowed.desk) else continue
    if vacancies.is_idle(own, earliest) { continue }

    night = vacancies.first_night(catalog, cycle, own, earliest)
    end = spares.partition_point(spare => spare.empty_from <= night)
    (at, member) = loans.first_for_any(catalog, cycle, end, at => vacancies.is_idle(at, night))
      else loans.first_for_any(catalog, cycle, end, at => vacancies.all[at].from <= night)
      else panic("a spare is empty by its first night")

    vacancies.hold(at, night)
    turns[i].loan = Loan { spare: spares[at], member }
    turns[i].begin = night
  }
}

// In this order, nothing is put off twice.
fn latest_first(turns: [Turn]) -> List<Int> {
  List.filled_by(turns.size, i => i).sorted_by(i => -turns[i].begin)
}

// A spare is empty from one night, until a chain's move fills it and so empties the `next`.
data Vacancy { from: Night, next: Size? = none }

// They're in the order of the spares.
type Vacancies { all: List<Vacancy>, positions: Map<Name, Size> }

fn Vacancies.new(spares: [Spare], chains: [Chain]) -> Vacancies {
  var all = spares.map(spare => Vacancy { from: spare.empty_from }), positions = Map<Name, Size>()
  for at, spare in spares { positions[spare.desk] = at }

  for chain in chains {
    for move in chain {
      all[positions[move.to.desk]].next = positions[move.from.desk]
    }
  }

  Vacancies { all, positions }
}

// Whether a cycle could borrow a spare on this night, without waiting or holding up a chain.
fn Vacancies.is_idle(self, at: Size, night: Night) -> Bool {
  @all[at].from <= night and (@all[at].next is not some(next) or @all[next].from >= night)
}

// Returns the first night, from `earliest` on, by which a spare that suits a cycle has been
// emptied. Its `own` is one of those.
fn Vacancies.first_night(
  self,
  catalog: Catalog,
  cycle: Cycle,
  own: Size,
  earliest: Night,
) -> Night {
  var first = @all[own].from
  for move in cycle {
    var start: Size = 0
    while first > earliest
        and catalog.find(move.to.needs, start, @all.size, at => @all[at].from < first)
          is some(sooner) {
      first = @all[sooner].from
      start = sooner + 1
    }
  }

  max(first, earliest)
}

// Keeps a spare empty until this night, which puts off the rest of its chain.
fn Vacancies.hold(edit self, spare: Size, night: Night) {
  var at = spare
  while @all[at].next is some(next) and @all[next].from < night {
    @all[next].from = night
    at = next
  }
}
