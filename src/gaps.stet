// Lends a desk that a committed project is going to use, to a cycle that will be done before then.
import ./calendar { Calendar, Night }
import ./catalog { Catalog }
import ./chains { Cycle }
import ./loans { Loan, Spare }
import ./names { Equipment, Name }
import ./planner { Booking }

const moves_in_a_swap = 3  // No cycle takes fewer.

// A desk is empty from the end of one night's sheet, until a committed move fills it. New moves go
// at the end of a sheet, so a borrower has to be gone before that night.
data Gap {
  desk: Name,
  from: Night,
  until: Night,
  too_many: Size? = none,  // The fewest moves that have been tried here, and didn't fit.
}

// The gaps are in the order of `openings`, which has each one's first night before any was lent.
pub type Gaps {
  all: List<Gap>,
  openings: List<Night>,
  catalog: Catalog,
  last_ready: Night,  // When the last cycle to be offered was ready.
}

pub fn Gaps.new(desks: Map<Name, Equipment>, committed: [Booking], start: Night) -> Gaps {
  var all = List<Gap>(), emptied = Map<Name, Night>()
  for Booking { night, move, .. } in committed {
    from = max(start, emptied.get(move.to.desk) else start)
    if from < night { all.push(Gap { desk: move.to.desk, from, until: night }) }
    emptied[move.from.desk] = night
  }

  all.sort_by(gap => gap.from)
  Gaps {
    openings: all.map(gap => gap.from),
    catalog: Catalog(all.map(gap => desks[gap.desk])),
    all,
    last_ready: start,
  }
}

// Takes the first gap that a cycle fits in, if it begins from `ready` on but before `deadline`. The
// caller has to book the cycle's moves next.
//
// Nights only fill up, so what didn't fit in a gap isn't tried there again, until a cycle comes
// that's ready sooner. For speed, offer those that are ready soonest first.
pub fn Gaps.lend(
  edit self,
  edit calendar: Calendar,
  cycle: Cycle,
  ready: Night,
  deadline: Night,
) -> Loan? {
  claim calendar.has_same_bookings(old calendar)
  claim if result is some(loan) { loan.spare.ready >= ready }

  if ready >= deadline { return none }
  if ready < @last_ready { @forget_trials() }
  @last_ready = ready

  count = cycle.size + 1
  end = @openings.partition_point(night => night < deadline)

  var used_up = List<Size>(), trial_begin = ready, trial_finish = calendar.finish(ready, count)
  found = loans.first_for_any(@catalog, cycle, end, index => {
    edit gap = @all[index]
    begin = max(gap.from, ready)
    if begin >= deadline or (gap.too_many is some(limit) and count >= limit) { return false }

    // A trial visits every night of a long cycle. Beginning later can't end sooner, so one trial
    // rules out many gaps.
    if begin < trial_begin or trial_finish < gap.until {
      trial_begin = begin
      trial_finish = calendar.finish(begin, count)
    }

    if trial_finish < gap.until { return true }

    gap.too_many = count
    if calendar.finish(begin, moves_in_a_swap) >= gap.until { used_up.push(index) }
    false
  })

  for index in used_up { @catalog.remove(index) }

  (index, member) = try found
  edit gap = @all[index]
  begin = max(gap.from, ready)
  gap.from = calendar.finish(begin, count)
  Loan { spare: Spare { desk: gap.desk, ready: begin }, member }
}

fn Gaps.forget_trials(edit self) {
  for edit gap in @all { gap.too_many = none }

  @catalog.restore_all()
}
