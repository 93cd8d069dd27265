// Lends a desk that a committed project is going to use, to a cycle that will be done before then.
import ./calendar { Calendar, Night }
import ./chains { Cycle }
import ./loans { Loan, Spare }
import ./names { Equipment, Name }
import ./planner { Booking }
import ./seating { suits }

// A desk is empty from the end of one night's sheet, until a committed move fills it. New moves go
// at the end of a sheet, so a borrower has to be gone before that night.
data Gap {
  desk: Name,
  from: Night,
  until: Night,

  // This many moves didn't fit. Nights only fill up, so there's no use in trying them again.
  too_many: Size? = none,
}

pub type Gaps { all: List<Gap> = [], by_equipment: Map<Equipment, List<Size>> = Map() }

pub fn Gaps.new(desks: Map<Name, Equipment>, committed: [Booking], start: Night) -> Gaps {
  var gaps = Gaps {}, emptied = Map<Name, Night>()
  for Booking { night, move, .. } in committed {
    desk = move.to.desk
    from = max(start, emptied.get(desk) else start)
    if from < night {
      gaps.by_equipment.get_or_insert(desks[desk], []).push(gaps.all.size)
      gaps.all.push(Gap { desk, from, until: night })
    }

    emptied[move.from.desk] = night
  }

  gaps
}

// Takes the gap that lets a cycle begin soonest, from `ready` on but before `deadline`. The caller
// has to book the cycle's moves next.
pub fn Gaps.lend(
  edit self,
  edit calendar: Calendar,
  cycle: Cycle,
  ready: Night,
  deadline: Night,
) -> Loan? {
  count = cycle.size + 1
  var chosen: (Size, Size)? = none, soonest = deadline
  for equipment, indexes in @by_equipment {
    if soonest <= ready { break }
    member = cycle.find_where(move => suits(equipment, move.to.needs)) else continue
    for index in indexes {
      edit gap = @all[index]
      begin = max(gap.from, ready)
      if begin >= soonest or (gap.too_many is some(limit) and count >= limit) { continue }
      if calendar.finish(begin, count) < gap.until {
        chosen = (index, member)
        soonest = begin
      } else {
        gap.too_many = count
      }
    }
  }

  (index, member) = try chosen
  edit gap = @all[index]
  gap.from = calendar.finish(soonest, count)
  Loan { spare: Spare { desk: gap.desk, ready: soonest }, member }
}
