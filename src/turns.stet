// Settles when and where each cycle takes its turn at a spare. A cycle that has to wait for
// committed moves also keeps waiting whoever needs the desk that it borrows.
import ./calendar { Night }
import ./catalog { Catalog }
import ./chains { Chain, Cycle }
import ./loans { Loan, Spare }
import ./names { Equipment, Name }

// Committed moves leave the cycle's members free from `ready` on. It may also have to wait for its
// spare or its borrowers, so `begin` is the first night on which it can use the loan.
pub data Turn { cycle: Cycle, loan: Loan, ready: Night, begin: Night }

// Returns the position of the turn that each one borrows a desk from, if it does.
fn lenders_of(turns: [Turn]) -> List<Size?> {
  var owners = Map<Name, Size>()
  for i, turn in turns {
    for move in turn.cycle { owners[move.from.desk] = i }
  }

  turns.map(turn => owners.get(turn.loan.spare.desk))
}

// Puts off each cycle that lends a desk until its borrowers can begin, and theirs in turn.
// Otherwise one of its members would spend that time at a spare, which no other cycle could use.
pub fn wait_for_borrowers(edit turns: [Turn]) {
  claim every i, turn in turns { turn.cycle == (old turns)[i].cycle }

  lenders = lenders_of(turns)
  for i in latest_first(turns) {
    night = turns[i].begin
    var borrower = i
    while lenders[borrower] is some(lender) and turns[lender].begin < night {
      turns[lender].begin = night
      borrower = lender
    }
  }
}

// Gives a cycle another spare if its own isn't idle on its night, and another is. Failing that, the
// chain that needs its spare has to wait for it, and so may the cycles that borrow from that chain.
// Each of those goes as soon as any spare lets it. `spares` has the earliest first.
pub fn prefer_idle_spares(
  edit turns: [Turn],
  desks: Map<Name, Equipment>,
  spares: [Spare],
  chains: [Chain],
) {
  claim every i, turn in turns { turn.cycle == (old turns)[i].cycle }

  // A new loan suits the member who waits there.
  claim every i, turn in turns {
    turn.loan == (old turns)[i].loan
      or (turn.loan.member < turn.cycle.size
        and loans.would_suit(desks, turn.loan.spare.desk, turn.cycle[turn.loan.member]))
  }

  catalog = Catalog(spares.map(spare => desks[spare.desk]))
  var vacancies = Vacancies(spares, chains)
  for i in latest_first(turns) {
    Turn { cycle, loan, begin: earliest, .. } = turns[i]

    // A cycle only borrows from another if none of `spares` suits it.
    own = vacancies.positions.get(loan.spare.desk) else continue
    if vacancies.is_idle(own, earliest) { continue }

    night = vacancies.first_night(catalog, cycle, own, earliest)
    end = spares.partition_point(spare => spare.empty_from <= night)
    (at, member) = loans.first_for_any(catalog, cycle, end, at => vacancies.is_idle(at, night))
      else loans.first_for_any(catalog, cycle, end, at => vacancies.all[at].from <= night)
      else panic("a spare is empty by its first night")

    vacancies.hold(at, night)
    turns[i].loan = Loan { spare: spares[at], member }
    turns[i].begin = night
  }
}

// A turn's claim on a gap, which is worth taking if it could begin there before `deadline`.
pub data Bid { turn: Size, lender: Size?, deadline: Night }

// Returns a bid for each of the settled turns. Borrowers come before their lenders, and the turns
// that borrow from no other are last.
pub fn bids(turns: [Turn]) -> List<Bid> {
  lenders = lenders_of(turns)
  borrowers = List.filled_by(turns.size, i => i).group_by(i => lenders[i])

  // A borrower begins when its lender does, whatever its own turn says.
  var nights = turns.map(turn => turn.begin), bids = List<Bid>()
  var level =
    (borrowers.get(none) else []).map(turn => Bid { turn, lender: none, deadline: nights[turn] })
  while not level.is_empty() {
    var next = List<Bid>()
    for Bid { turn: lender, deadline, .. } in level {
      // If the lender is kept waiting, a gap on that same night may let it go sooner.
      night = nights[lender]
      latest = if turns[lender].ready < night { night + 1 } else { deadline }
      for turn in borrowers.get(lender) else [] {
        nights[turn] = night
        next.push(Bid { turn, lender, deadline: latest })
      }
    }

    bids.extend(level.reversed())
    level = next.sorted_by(bid => bid.turn)
  }

  bids.reversed()
}

// In this order, nothing is put off twice.
fn latest_first(turns: [Turn]) -> List<Int> {
  List.filled_by(turns.size, i => i).sorted_by(i => -turns[i].begin)
}

// A spare is empty from one night, until a chain's move fills it and so empties the `next`.
data Vacancy { from: Night, next: Size? = none }

// They're in the order of the spares.
type Vacancies { all: List<Vacancy>, positions: Map<Name, Size> }

fn Vacancies.new(spares: [Spare], chains: [Chain]) -> Vacancies {
  var all = spares.map(spare => Vacancy { from: spare.empty_from }), positions = Map<Name, Size>()
  for at, spare in spares { positions[spare.desk] = at }

  for chain in chains {
    for move in chain {
      all[positions[move.to.desk]].next = positions[move.from.desk]
    }
  }

  Vacancies { all, positions }
}

// Whether a cycle could borrow a spare on this night, without waiting or holding up a chain.
fn Vacancies.is_idle(self, at: Size, night: Night) -> Bool {
  @all[at].from <= night and (@all[at].next is not some(next) or @all[next].from >= night)
}

// Returns the first night, from `earliest` on, by which a spare that suits a cycle has been
// emptied. Its `own` is one of those.
fn Vacancies.first_night(
  self,
  catalog: Catalog,
  cycle: Cycle,
  own: Size,
  earliest: Night,
) -> Night {
  var first = @all[own].from
  for move in cycle {
    var start: Size = 0
    while first > earliest
        and catalog.find(move.to.needs, start, @all.size, at => @all[at].from < first)
          is some(sooner) {
      first = @all[sooner].from
      start = sooner + 1
    }
  }

  max(first, earliest)
}

// Keeps a spare empty until this night, which puts off the rest of its chain.
fn Vacancies.hold(edit self, spare: Size, night: Night) {
  var at = spare
  while @all[at].next is some(next) and @all[next].from < night {
    @all[next].from = night
    at = next
  }
}
