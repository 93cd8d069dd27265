// Books one project's moves on nights when the movers have room.

// A night has the day number of the date on which it begins.
pub type Night = Int

pub type MoveCount = Int where 0 <= it <= 1_000_000
pub type UsualCapacity = MoveCount where it >= 1

// How many moves the movers can make on each night, as one project's planner gave it.
pub data Capacity { usual: UsualCapacity, exceptions: Map<Night, MoveCount> = Map() }

pub fn Capacity.on(self, night: Night) -> MoveCount {
  claim result == if @exceptions.has(night) { @exceptions[night] } else { @usual }

  @exceptions.get(night) else @usual
}

pub type Weekday = mon | tue | wed | thu | fri | sat | sun

pub fn weekday_of(night: Night) -> Weekday {
  Weekday.all[(night.floor_mod(7) + 3) % 7]  // Night 0 is a Thursday.
}

// One day has to stay open, or a search for a night with room might never end.
pub type ShutDays = Set<Weekday> where it.size < 7

// What has been said of a night: whether the movers can work then.
pub type Status = open | shut

// The nights when the movers can't work, for any project.
pub data Closures { days: ShutDays = Set(), dates: Map<Night, Status> = Map() }

// What was said of a date holds over its day of the week.
pub fn Closures.is_shut(self, night: Night) -> Bool {
  match @dates.get(night) {
    some(status) => status is :shut
    none => @days.has(weekday_of(night))
  }
}

// The moves that other projects have on one night, and the lowest capacity among those projects.
pub data Load { moves: MoveCount, capacity: MoveCount }

pub type Calendar {
  pub readonly capacity: Capacity,
  pub readonly closures: Closures,
  pub readonly committed: Map<Night, Load>,
  pub readonly booked: Map<Night, Size> = Map(),

  // Leads from a night with no room to a later one, past only such nights, so that a search doesn't
  // visit them all again.
  shortcuts: Map<Night, Night> = Map(),
}
  // **Capacity.** On a night when this project works, its moves and the committed ones together are
  // within its own capacity, and within the committed projects'.
  claim every night, moves in @booked {
    if @committed.get(night) is some(load) {
      moves + load.moves <= min(@capacity.on(night), load.capacity)
    } else {
      moves <= @capacity.on(night)
    }
  }

  // **Nothing is booked on a shut night.**
  claim every night, _ in @booked { not @closures.is_shut(night) }

  claim every from, to in @shortcuts {
    from < to
      and every night in from..to { room(@capacity, @closures, @committed, @booked, night) <= 0 }
  }

pub fn Calendar.new(
  take capacity: Capacity,
  take committed: Map<Night, Load>,
  take closures: Closures = Closures {},
) -> Calendar {
  Calendar { capacity, closures, committed }
}

fn room(
  capacity: Capacity,
  closures: Closures,
  committed: Map<Night, Load>,
  booked: Map<Night, Size>,
  night: Night,
) -> Int {
  // A night has room exactly when it's open, and one more move would be within everyone's capacity.
  spec total = (committed.get(night)?.moves else 0) + (booked.get(night) else 0) + 1
  claim (result > 0)
    == (not closures.is_shut(night)
      and total <= capacity.on(night)
      and (committed.get(night) is not some(load) or total <= load.capacity))

  if closures.is_shut(night) { return 0 }
  free = match committed.get(night) {
    some(load) => min(capacity.on(night), load.capacity) - load.moves
    none => capacity.on(night)
  }

  free - (booked.get(night) else 0)
}

// Whether this is `was`, apart from what its searches have learned.
pub spec fn Calendar.has_same_bookings(self, was: Calendar) -> Bool {
  identical(@capacity, was.capacity)
    and identical(@closures, was.closures)
    and identical(@committed, was.committed)
    and identical(@booked, was.booked)
}

// Returns how many more moves fit on a night.
fn Calendar.room_on(self, night: Night) -> Int {
  room(@capacity, @closures, @committed, @booked, night)
}

// Returns the first night with room, from `earliest` on.
fn Calendar.first_open(edit self, earliest: Night) -> Night {
  claim result >= earliest and @room_on(result) > 0
  claim every night in earliest..result { @room_on(night) <= 0 }
  claim identical(self, Calendar { ..old self, shortcuts: @shortcuts })

  var open = earliest, passed = List<Night>()
  while @room_on(open) <= 0 {
    invariant open >= earliest and every night in passed { earliest <= night < open }
    invariant every night in earliest..open { @room_on(night) <= 0 }

    passed.push(open)
    open = @shortcuts.get(open) else (open + 1)
  }

  for night in passed { @shortcuts[night] = open }

  open
}

// Returns the night of the last of `count` moves, if they were booked from `earliest` on.
pub fn Calendar.finish(edit self, earliest: Night, count: Size) -> Night {
  claim @has_same_bookings(old self)

  var night = @first_open(earliest), left = count - @room_on(night)
  while left > 0 {
    night = @first_open(night + 1)
    left -= @room_on(night)
  }

  night
}

// Books one move, and returns its night.
pub fn Calendar.book(edit self, earliest: Night) -> Night {
  // **No waiting.** It's the first night with room, from `earliest` on.
  claim result >= earliest and (old self).room_on(result) > 0
  claim every night in earliest..result { (old self).room_on(night) <= 0 }

  // The move is counted, on that night alone.
  claim @booked.get(result) == ((old @booked).get(result) else 0) + 1
  claim every other: Night {
    other == result or @booked.get(other) == (old @booked).get(other)
  }

  claim identical(@capacity, old @capacity) and identical(@committed, old @committed)
  claim identical(@closures, old @closures)

  night = @first_open(earliest)
  @booked[night] = (@booked.get(night) else 0) + 1
  night
}
