// Lends a desk that a committed project is going to use, to a cycle that will be done before then.
import ./calendar { Calendar, Night }
import ./catalog { Catalog }
import ./chains { Cycle }
import ./loans { Loan, Spare }
import ./names { Equipment, Name }
import ./planner { Booking }

const moves_in_a_swap = 3  // No cycle takes fewer.

// A desk is empty from the end of one night's sheet, until a booked move fills it. New moves go at
// the end of a sheet, so a borrower has to be gone before that night.
data Spell { from: Night, until: Night }

// `spells` is what's left of it before, between and after its loans, in order.
data Gap { desk: Name, spells: List<Spell> }

// Where a cycle fits: the positions of a gap, of its spell, and of the member who waits there.
data Fit { gap: Size, spell: Size, member: Size, begin: Night }

// The gaps are in the order of `openings`, which has each one's first night before any was lent.
pub type Gaps {
  all: List<Gap>,
  openings: List<Night>,
  catalog: Catalog,
  last_ready: Night,  // When the last cycle to be offered was ready.

  // For each gap, the fewest moves that have been tried there, and didn't fit. A long cycle reads
  // all of these for each of its members, which is faster if they're apart from the gaps.
  too_many: List<Size?>,

  // By each cycle's first desk, the last deadline that it was offered with. A search may be slow,
  // and gaps only shrink, so it takes a later deadline to search again.
  deadlines: Map<Name, Night> = Map(),
}

pub fn Gaps.new(desks: Map<Name, Equipment>, committed: [Booking], start: Night) -> Gaps {
  var all = List<Gap>(), emptied = Map<Name, Night>()
  for Booking { night, move, .. } in committed {
    from = max(start, emptied.get(move.to.desk) else start)
    if from < night {
      all.push(Gap { desk: move.to.desk, spells: [Spell { from, until: night }] })
    }

    emptied[move.from.desk] = night
  }

  all.sort_by(gap => gap.spells[0].from)
  Gaps {
    openings: all.map(gap => gap.spells[0].from),
    catalog: Catalog(all.map(gap => desks[gap.desk])),
    too_many: List.filled(all.size, none),
    all,
    last_ready: start,
  }
}

// Takes the gap that lets a cycle begin soonest, if that's from `ready` on but before `deadline`.
// The caller has to book the cycle's moves next.
//
// Nights only fill up, so what didn't fit in a gap isn't tried there again, until a cycle comes
// that's ready sooner. For speed, offer those that are ready soonest first.
pub fn Gaps.lend(
  edit self,
  edit calendar: Calendar,
  cycle: Cycle,
  ready: Night,
  deadline: Night,
) -> Loan? {
  claim calendar.has_same_bookings(old calendar)
  claim if result is some(loan) { loan.spare.empty_from >= ready }

  if deadline <= (@deadlines.get(cycle[0].from.desk) else ready) { return none }
  @deadlines[cycle[0].from.desk] = deadline

  if ready < @last_ready { @forget_trials() }
  @last_ready = ready

  // The first gap to open is the soonest, unless the cycle would wait there for another borrower.
  var best = try @first_fit(edit calendar, cycle, ready, deadline)
  while best.begin > calendar.finish(max(@openings[best.gap], ready), 1)
      and @first_fit(edit calendar, cycle, ready, best.begin) is some(sooner) {
    best = sooner
  }

  edit gap = @all[best.gap]
  from = gap.spells[best.spell].from
  gap.spells[best.spell].from = calendar.finish(best.begin, cycle.size + 1)
  if from < best.begin {
    gap.spells.insert(best.spell, Spell { from, until: best.begin })
  }

  Loan { spare: Spare { desk: gap.desk, empty_from: best.begin }, member: best.member }
}

fn Gaps.first_fit(
  edit self,
  edit calendar: Calendar,
  cycle: Cycle,
  ready: Night,
  deadline: Night,
) -> Fit? {
  claim calendar.has_same_bookings(old calendar)
  claim if result is some(fit) { fit.begin >= ready }

  moves = cycle.size + 1
  end = @openings.partition_point(night => night < deadline)
  var trial = Trial { moves, ready, deadline, begin: ready, finish: calendar.finish(ready, moves) }
  var used_up = List<Size>()
  found = loans.first_for_any(@catalog, cycle, end, gap => {
    if @too_many[gap] is some(limit) and moves >= limit { return false }

    verdict = trial.judge(edit calendar, @all[gap].spells)
    if verdict is :too_short | :used_up { @too_many[gap] = moves }
    if verdict is :used_up { used_up.push(gap) }
    verdict is :fits(_)
  })

  for gap in used_up { @catalog.remove(gap) }

  (gap, member) = try found
  :fits(spell) = trial.judge(edit calendar, @all[gap].spells) else panic("it has just fitted")
  Fit { gap, spell, member, begin: max(@all[gap].spells[spell].from, ready) }
}

fn Gaps.forget_trials(edit self) {
  @too_many = List.filled(@all.size, none)
  @catalog.restore_all()
}

// Tries one cycle in gap after gap. It has to begin from `ready` on, but before `deadline`. `begin`
// and `finish` are the nights of its first and last moves, where it was last tried.
data Trial { moves: Size, ready: Night, deadline: Night, begin: Night, finish: Night }

type Verdict =
  | fits(spell: Size)  // This is the first spell that it fits in.
  | too_late           // It fits in none that begins before the deadline.
  | too_short          // It fits in none, though a shorter cycle might.
  | used_up            // Not even a swap would fit.

fn Trial.judge(edit self, edit calendar: Calendar, spells: [Spell]) -> Verdict {
  claim calendar.has_same_bookings(old calendar)

  var has_room = false
  for at in spells.partition_point(spell => spell.until <= @ready)..spells.size {
    Spell { from, until } = spells[at]
    begin = max(from, @ready)
    if begin >= @deadline { return :too_late }
    if @ends_before(edit calendar, begin, until) { return :fits(at) }
    has_room = has_room or calendar.finish(begin, moves_in_a_swap) < until
  }

  if has_room { :too_short } else { :used_up }
}

// Finding the finish visits every night of a long cycle. Beginning later can't end sooner, so one
// finish rules out many gaps.
fn Trial.ends_before(edit self, edit calendar: Calendar, begin: Night, until: Night) -> Bool {
  claim calendar.has_same_bookings(old calendar)

  if begin < @begin or (begin > @begin and @finish < until) {
    (@begin, @finish) = (begin, calendar.finish(begin, @moves))
  }

  @finish < until
}
