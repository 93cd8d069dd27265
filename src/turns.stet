// Settles when each cycle takes its turn at a spare. A cycle that has to wait for committed moves
// also keeps waiting whoever needs the desk that it borrows.
import ./calendar { Night }
import ./chains { Cycle }
import ./loans { Loan }
import ./names { Name }

// `night` is the first on which the cycle may begin.
pub data Turn { cycle: Cycle, loan: Loan, night: Night }

// Puts off each cycle that lends a desk until its borrowers can begin, and theirs in turn.
// Otherwise one of its members would spend that time at a spare, which no other cycle could use.
pub fn wait_for_borrowers(edit turns: [Turn]) {
  claim every i, turn in turns { turn.cycle == (old turns)[i].cycle }

  var lenders = Map<Name, Size>()
  for i, turn in turns {
    for move in turn.cycle { lenders[move.from.desk] = i }
  }

  for i in latest_first(turns) {
    night = turns[i].night
    var borrower = i
    while lenders.get(turns[borrower].loan.spare.desk) is some(lender)
        and turns[lender].night < night {
      turns[lender].night = night
      borrower = lender
    }
  }
}

// In this order, nothing is put off twice.
fn latest_first(turns: [Turn]) -> List<Int> {
  List.filled_by(turns.size, i => i).sorted_by(i => -turns[i].night)
}
