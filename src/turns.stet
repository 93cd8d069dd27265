// Settles when and where each cycle takes its turn at a spare. A cycle that has to wait for
// committed moves also keeps waiting whoever needs the desk that it borrows.
import ./calendar { Night }
import ./catalog { Catalog }
import ./chains { Chain, Cycle }
import ./loans { Loan, Spare }
import ./names { Equipment, Name }

// `night` is the first on which the cycle may begin.
pub data Turn { cycle: Cycle, loan: Loan, night: Night }

// Puts off each cycle that lends a desk until its borrowers can begin, and theirs in turn.
// Otherwise one of its members would spend that time at a spare, which no other cycle could use.
pub fn wait_for_borrowers(edit turns: [Turn]) {
  claim every i, turn in turns { turn.cycle == (old turns)[i].cycle }

  var lenders = Map<Name, Size>()
  for i, turn in turns {
    for move in turn.cycle { lenders[move.from.desk] = i }
  }

  for i in latest_first(turns) {
    night = turns[i].night
    var borrower = i
    while lenders.get(turns[borrower].loan.spare.desk) is some(lender)
        and turns[lender].night < night {
      turns[lender].night = night
      borrower = lender
    }
  }
}

// Gives a cycle another spare if its own isn't idle on its night, and another is. Failing that, the
// chain that needs its spare has to wait for it. `spares` has the earliest first.
pub fn prefer_idle_spares(
  edit turns: [Turn],
  desks: Map<Name, Equipment>,
  spares: [Spare],
  chains: [Chain],
) {
  claim every i, turn in turns { turn.cycle == (old turns)[i].cycle }

  // A new loan suits the member who waits there.
  claim every i, turn in turns {
    turn.loan == (old turns)[i].loan
      or (turn.loan.member < turn.cycle.size
        and loans.would_suit(desks, turn.loan.spare.desk, turn.cycle[turn.loan.member]))
  }

  catalog = Catalog(spares.map(spare => desks[spare.desk]))
  var vacancies = Vacancies(spares, chains)
  for i in latest_first(turns) {
    Turn { cycle, loan, night } = turns[i]

    // A cycle only borrows from another if none of `spares` suits it.
    own = vacancies.positions.get(loan.spare.desk) else continue
    if vacancies.is_idle(own, night) { continue }

    end = spares.partition_point(spare => spare.ready <= night)
    match loans.first_for_any(catalog, cycle, end, at => vacancies.is_idle(at, night)) {
      some((at, member)) => turns[i].loan = Loan { spare: spares[at], member }
      none => vacancies.hold(own, night)
    }
  }
}

// In this order, nothing is put off twice.
fn latest_first(turns: [Turn]) -> List<Int> {
  List.filled_by(turns.size, i => i).sorted_by(i => -turns[i].night)
}

// A spare is empty from one night, until a chain's move fills it and so empties the `next`.
data Vacancy { from: Night, next: Size? = none }

// They're in the order of the spares.
type Vacancies { all: List<Vacancy>, positions: Map<Name, Size> }

fn Vacancies.new(spares: [Spare], chains: [Chain]) -> Vacancies {
  var all = spares.map(spare => Vacancy { from: spare.ready }), positions = Map<Name, Size>()
  for at, spare in spares { positions[spare.desk] = at }

  for chain in chains {
    for move in chain {
      all[positions[move.to.desk]].next = positions[move.from.desk]
    }
  }

  Vacancies { all, positions }
}

// Whether a cycle could borrow a spare on this night, without waiting or holding up a chain.
fn Vacancies.is_idle(self, at: Size, night: Night) -> Bool {
  @all[at].from <= night and (@all[at].next is not some(next) or @all[next].from >= night)
}

// Keeps a spare empty until this night, which puts off the rest of its chain.
fn Vacancies.hold(edit self, spare: Size, night: Night) {
  var at = spare
  while @all[at].next is some(next) and @all[next].from < night {
    @all[next].from = night
    at = next
  }
}
