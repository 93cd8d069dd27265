import random { Rng }
import ./helpers { equipment, seat }

// `floor` is the seating after the committed moves.
type Office { original: Floor, floor: Floor, committed: List<Booking> = [] }

// Each desk is written as "name equipment occupant", or without the occupant if it's empty.
fn Office.new(desks: [Str]) -> Office {
  rows = desks.map(desk => desk.words().list())
  var floor = Floor(Map.of(rows, row => (Name(row[0]), equipment(row[1]))))
  for row in rows {
    if row is [desk, _, person] { expect floor.add(person, seat(desk)) }
  }

  Office { original: floor, floor }
}

// Plans assignments such as "ann d2 phone", and commits the result, which it returns as lines of
// "night person from to".
fn Office.commit(edit self, assignments: [Str], capacity: Int = 9, start: Night = 1) -> List<Text> {
  moves = assignments.map(assignment => {
    words = assignment.words().list()
    to = seat(words[1], equipment(words.get(2) else "-"))
    Move { person: words[0], from: @floor.seats[words[0]], to }
  })

  @book(Project { moves, start, capacity: Capacity { usual: capacity } })
    .map(each => "{each.night} {each.move.person} {each.move.from.desk} {each.move.to.desk}")
}

fn Office.book(edit self, project: Project) -> List<Booking> {
  bookings = plan(project, @floor, @committed).bookings
  @committed.extend(bookings)
  @committed.sort_by(booking => booking.night)

  @floor = @original
  for booking in @committed { expect @floor.apply(booking.move) }

  bookings
}

test "a chain begins at its empty desk, and is split by the capacity" {
  var office = Office(["d1 - ann", "d2 - bob", "d3 - cy", "d4 -"])
  expect office.commit(["ann d2", "bob d3", "cy d4"], capacity: 2)
    == ["1 cy d3 d4", "1 bob d2 d3", "2 ann d1 d2"]
}

test "a swap parks whoever the spare desk suits" {
  var office = Office(["d1 - ann", "d2 phone bob", "s -"])
  expect office.commit(["ann d2 phone", "bob d1"], capacity: 1)
    == ["1 bob d2 s", "2 ann d1 d2", "3 bob s d1"]
}

test "cycles take turns at one spare" {
  var office = Office(["d1 - ann", "d2 - bob", "d3 - cy", "d4 - dee", "s -"])
  expect office.commit(["ann d2", "bob d1", "cy d4", "dee d3"], capacity: 4)
    == ["1 ann d1 s", "1 bob d2 d1", "1 ann s d2", "1 cy d3 s", "2 dee d4 d3", "2 cy s d4"]
}

test "a cycle borrows a desk in the middle of a chain, if nothing else will do" {
  var office = Office(["p1 phone ann", "p2 phone bob", "p3 phone cy", "d1 - dee", "d2 -"])
  expect office.commit(["ann p2 phone", "bob p1 phone", "cy d2", "dee p3"])
    == ["1 cy p3 d2", "1 ann p1 p3", "1 bob p2 p1", "1 ann p3 p2", "1 dee d1 p3"]
}

test "a cycle borrows a desk in the middle of another cycle" {
  var office = Office(["p1 phone ann", "p2 phone bob", "p3 phone cy", "d1 - dee", "s -"])
  expect office.commit(["ann p2 phone", "bob p1 phone", "cy d1", "dee p3"])
    == ["1 cy p3 s", "1 ann p1 p3", "1 bob p2 p1", "1 ann p3 p2", "1 dee d1 p3", "1 cy s d1"]
}

test "just the cycles with no usable spare are named" {
  var office = Office(["p1 phone bob", "p2 phone ann", "d1 - cy", "d2 - dee", "s -"])
  expect office.commit(["bob p2 phone", "ann p1 phone", "cy d2", "dee d1"]) fails NoSpare {
    cycles: [["ann", "bob"]],
  }
}

test "a project uses the room that committed ones leave" {
  var office = Office(["d1 - ann", "d2 - bob", "d3 - cy", "s1 -", "s2 -", "s3 -"])
  expect office.commit(["ann s1"], capacity: 2) == ["1 ann d1 s1"]
  expect office.commit(["bob s2", "cy s3"]) == ["1 bob d2 s2", "2 cy d3 s3"]
}

test "a night that two committed projects share keeps to the lower of their capacities" {
  var office = Office(["d1 - ann", "d2 - bob", "d3 - cy", "d4 - dee", "a -", "b -", "c -", "d -"])
  (first, second) = each((3, 9), (9, 3))
  expect office.commit(["ann a"], capacity: first) == ["1 ann d1 a"]
  expect office.commit(["bob b"], capacity: second) == ["1 bob d2 b"]
  expect office.commit(["cy c", "dee d"]) == ["1 cy d3 c", "2 dee d4 d"]
}

test "only the moves that depend on a committed one wait for it" {
  var office = Office(["d1 - ann", "d2 - bob", "d3 - cy", "s1 -", "s2 -", "s3 -"])
  expect office.commit(["ann s1"], start: 5) == ["5 ann d1 s1"]
  expect office.commit(["bob d1", "ann s3", "cy s2"])
    == ["1 cy d3 s2", "5 bob d2 d1", "5 ann s1 s3"]
}

test "nobody waits at a spare desk for a member who has a committed move" {
  var office = Office(["d1 - ann", "d2 - bob", "d3 - cy", "d4 - dee", "s1 -", "s2 -"])
  expect office.commit(["bob s1"], start: 5) == ["5 bob d2 s1"]
  expect office.commit(["ann s1", "bob d1", "cy d4", "dee d3"])
    == ["1 cy d3 s2", "1 dee d4 d3", "1 cy s2 d4", "5 ann d1 s2", "5 bob s1 d1", "5 ann s2 s1"]
}

test "a cycle that lends a desk waits for its borrower before it begins, and lets others go first" {
  var office = Office([
    "p1 phone ann", "d0 - bob", "p2 phone", "p3 phone cy", "d1 - dee", "d2 - eve", "d3 - fay",
    "s -",
  ])

  expect office.commit(["bob p2"], start: 5) == ["5 bob d0 p2"]
  expect office.commit(["ann p2 phone", "bob p1 phone", "cy d1", "dee p3", "eve d3", "fay d2"]) == [
    "1 eve d2 s", "1 fay d3 d2", "1 eve s d3", "5 cy p3 s", "5 ann p1 p3", "5 bob p2 p1",
    "5 ann p3 p2", "5 dee d1 p3", "5 cy s d1",
  ]
}

test "a cycle that has to wait doesn't hold up a chain, if another spare will do as well" {
  var office = Office(["d1 - ann", "d2 - bob", "d3 - cy", "s1 -", "s2 -"])
  expect office.commit(["bob s1"], start: 5) == ["5 bob d2 s1"]
  expect office.commit(["ann s1", "bob d1", "cy s2"])
    == ["1 cy d3 s2", "5 ann d1 d3", "5 bob s1 d1", "5 ann d3 s1"]
}

test "a cycle doesn't wait behind a chain that another cycle has to hold up" {
  var office = Office([
    "p1 phone ann", "d1 - bob", "p2 phone", "p3 phone", "l1 lamp cy", "l2 lamp dee", "l3 lamp eve",
    "l4 lamp",
  ])

  expect office.commit(["bob p2"], start: 9) == ["9 bob d1 p2"]
  expect office.commit(["eve l4"], start: 5) == ["5 eve l3 l4"]
  expect office.commit(["ann p2 phone", "bob p1 phone", "cy p3", "dee l4 lamp", "eve l2 lamp"]) == [
    "5 dee l2 l3", "5 eve l4 l2", "5 dee l3 l4", "9 ann p1 p3", "9 bob p2 p1", "9 ann p3 p2",
    "9 cy l1 p3",
  ]
}

test "a cycle whose spare is held up takes the next one to be emptied" {
  var office = Office([
    "h tall", "c phone cy", "s phone sam", "t -", "x0 - ann", "x1 tall", "x2 tall bob",
    "y1 phone dee", "y2 phone eve",
  ])

  expect office.commit(["sam t"], start: 2) == ["2 sam s t"]
  expect office.commit(["ann x1 tall"], start: 9) == ["9 ann x0 x1"]
  expect office.commit(["cy h", "ann x2 tall", "bob x1 tall", "dee y2 phone", "eve y1 phone"]) == [
    "2 dee y1 s", "2 eve y2 y1", "2 dee s y2", "9 ann x1 h", "9 bob x2 x1", "9 ann h x2",
    "9 cy c h",
  ]
}

test "a cycle waits for its borrower's borrower too" {
  var office = Office([
    "d1 - ann", "l1 lamp bob", "l2 lamp cy", "l3 lamp,phone dee", "p1 phone eve", "d2 - fay",
    "p2 phone", "s -",
  ])

  expect office.commit(["fay p2"], capacity: 10, start: 5) == ["5 fay d2 p2"]
  swaps = ["ann l1", "bob d1", "cy l3 lamp", "dee l2 lamp", "eve p2 phone", "fay p1 phone"]
  expect office.commit(swaps, capacity: 10) == [
    "5 ann d1 s", "5 bob l1 d1", "5 cy l2 l1", "5 dee l3 l2", "5 eve p1 l3", "5 fay p2 p1",
    "5 eve l3 p2", "5 cy l1 l3", "5 ann s l1",
  ]
}

test "a cycle borrows a desk before a committed project needs it, if it's done in time" {
  var office = Office(["d1 - ann", "d2 - bob", "d3 - cy", "s -"])
  expect office.commit(["cy s"], start: 4) == ["4 cy d3 s"]

  var late = copy office
  expect office.commit(["ann d2", "bob d1"], capacity: 1)
    == ["1 ann d1 s", "2 bob d2 d1", "3 ann s d2"]
  expect late.commit(["ann d2", "bob d1"], capacity: 1, start: 2)
    == ["5 ann d1 d3", "6 bob d2 d1", "7 ann d3 d2"]
}

test "a gap goes first to a cycle that has no other spare" {
  var office =
    Office(["d1 - ann", "d2 - bob", "p1 phone cy", "p2 phone dee", "d3 - eve", "p3 phone"])
  expect office.commit(["eve p3"], start: 2) == ["2 eve d3 p3"]

  swaps = ["ann d2", "bob d1", "cy p2 phone", "dee p1 phone"]
  expect office.commit(swaps, capacity: 2) fails NoSpare { cycles: [["cy", "dee"]] }
  expect office.commit(swaps, capacity: 3)
    == ["1 cy p1 p3", "1 dee p2 p1", "1 cy p3 p2", "2 ann d1 d3", "2 bob d2 d1", "3 ann d3 d2"]
}

test "a gap that's too short for one cycle is still offered to a shorter one" {
  var office = Office([
    "p1 phone ann", "p2 phone bob", "p3 phone cy", "p4 phone dee", "p5 phone eve", "d1 - fay",
    "p6 phone",
  ])

  expect office.commit(["fay p6"], start: 4) == ["4 fay d1 p6"]

  cycles = ["ann p2 phone", "bob p3 phone", "cy p1 phone", "dee p5 phone", "eve p4 phone"]
  expect office.commit(cycles, capacity: 1) fails NoSpare { cycles: [["ann", "bob", "cy"]] }
}

test "a gap that's too early for one cycle is still offered to another that's ready sooner" {
  var office =
    Office(["d1 - ann", "d2 - bob", "d3 - cy", "p2 phone dee", "d4 - eve", "p1 phone", "p3 phone"])
  expect office.commit(["cy p1"], start: 5) == ["5 cy d3 p1"]
  expect office.commit(["eve p3"], start: 9) == ["9 eve d4 p3"]
  expect office.commit(["ann d2", "bob d1", "cy p2 phone", "dee p1 phone"])
    == ["1 ann d1 p1", "1 bob d2 d1", "1 ann p1 d2", "5 cy p1 p3", "5 dee p2 p1", "5 cy p3 p2"]
}

// Ann and Bob can only swap by way of g, once Ann has arrived. Cy and Dee could wait for u instead.
fn swap_around_a_loan(arrival: Night, capacity: Int) -> List<Text> {
  var office = Office([
    "g phone,tall", "h phone", "u phone uma", "v - val", "t - ann", "a1 tall", "a2 tall bob",
    "b1 phone cy", "b2 phone dee",
  ])

  _ = office.commit(["uma g", "val h"], start: 20)
  _ = office.commit(["ann a1"], start: arrival)
  office.commit(["ann a2 tall", "bob a1 tall", "cy b2 phone", "dee b1 phone"], capacity)
}

test "a gap is still lent for the nights before another cycle borrows it" {
  expect swap_around_a_loan(arrival: 9, capacity: 9)
    == ["1 cy b1 g", "1 dee b2 b1", "1 cy g b2", "9 ann a1 g", "9 bob a2 a1", "9 ann g a2"]
}

test "a cycle doesn't wait for another to finish with a gap, if a second is free" {
  expect swap_around_a_loan(arrival: 2, capacity: 2)
    == ["1 cy b1 h", "1 dee b2 b1", "2 ann a1 g", "3 bob a2 a1", "3 ann g a2", "4 cy h b2"]
}

test "a late borrower and its own borrower take a gap, so that their lender needn't wait" {
  var office = Office([
    "d1 - ann", "l1 lamp bob", "l2 lamp", "l3 lamp,phone dee", "p1 phone eve", "p2 phone", "s -",
    "d2 - cy", "d3 - fay", "d4 - uma", "g lamp,phone",
  ])

  _ = office.commit(["uma g"], start: 20)
  _ = office.commit(["cy l2", "fay p2"], start: 5)
  swaps = ["ann l1", "bob d1", "cy l3 lamp", "dee l2 lamp", "eve p2 phone", "fay p1 phone"]
  expect office.commit(swaps) == [
    "1 ann d1 s", "1 bob l1 d1", "1 ann s l1", "5 eve p1 g", "5 fay p2 p1", "5 eve g p2",
    "5 cy l2 g", "5 dee l3 l2", "5 cy g l3",
  ]
}

test "a desk isn't borrowed while a committed project has someone waiting there" {
  var office = Office(["d1 - ann", "d2 - bob", "d3 - cy", "d4 - dee", "s -"])
  expect office.commit(["ann d2", "bob d1"], capacity: 1).size == 3
  expect office.commit(["cy d4", "dee d3"]) == ["4 cy d3 s", "4 dee d4 d3", "4 cy s d4"]
}

test "a gap doesn't begin until its desk has been emptied" {
  var office = Office(["d1 - ann", "d2 - bob", "d3 - cy", "s -"])
  expect office.commit(["cy s"], start: 3) == ["3 cy d3 s"]
  expect office.commit(["cy d3"], start: 6) == ["6 cy s d3"]
  expect office.commit(["ann d2", "bob d1"], capacity: 2, start: 2)
    == ["3 ann d1 d3", "4 bob d2 d1", "4 ann d3 d2"]
}

test "a cycle that lends a desk to another waits for a spare with no deadline" {
  var office =
    Office(["p1 phone ann", "p2 phone bob", "p3 phone cy", "d1 - dee", "d2 - eve", "s -"])
  expect office.commit(["eve s"], start: 2) == ["2 eve d2 s"]
  expect office.commit(["ann p2 phone", "bob p1 phone", "cy d1", "dee p3"])
    == ["2 cy p3 d2", "2 ann p1 p3", "2 bob p2 p1", "2 ann p3 p2", "2 dee d1 p3", "2 cy d2 d1"]
}

// ## What a plan did

// A project's bookings, with the moves that were committed before it and the seating after those.
data Outcome {
  project: Project,
  cycles: List<Cycle>,
  floor: Floor,
  committed: List<Booking>,
  bookings: List<Booking>,
}

// Commits a project, unless it's refused.
fn Office.outcome_of(edit self, project: Project) -> Outcome? {
  Office { floor, committed, .. } = copy self
  bookings = @book(project) catch _ { return none }
  Outcome { project, cycles: chains.untangle(project.moves).cycles, floor, committed, bookings }
}

fn Booking.uses_desk(self, desk: Name) -> Bool { @move.from.desk == desk or @move.to.desk == desk }

fn Booking.is_in(self, cycle: Cycle) -> Bool { cycle.any(move => move.person == @move.person) }

// Whether a committed move uses a desk on a later night, so that it's at most a gap on this one.
fn Outcome.is_wanted_after(self, desk: Name, night: Night) -> Bool {
  @committed.any(booking => booking.night > night and booking.uses_desk(desk))
}

// Whether committed moves keep the project from a desk until this night.
fn Outcome.is_released_on(self, desk: Name, night: Night) -> Bool {
  @committed.last_where(booking => booking.uses_desk(desk))?.night == night
}

// Whether the project moves a desk's own occupant out on this night.
fn Outcome.is_vacated_on(self, desk: Name, night: Night) -> Bool {
  occupant = @floor.occupants.get(desk) else return false
  @bookings.first_where(booking => booking.move.person == occupant)?.night == night
}

fn Outcome.is_unused(self, desk: Name) -> Bool {
  not @floor.occupants.has(desk)
    and not @committed.any(booking => booking.uses_desk(desk))
    and @project.moves.all(move => move.to.desk != desk)
}

// Returns the first night on which the project may move all of a cycle's members.
fn Outcome.ready(self, cycle: Cycle) -> Night {
  last = @committed.last_where(booking => cycle.any(move => booking.uses_desk(move.from.desk)))
  max(@project.start, last?.night else @project.start)
}

// Returns the move to a cycle's spare.
fn Outcome.opening(self, cycle: Cycle) -> Booking {
  @bookings.first_where(booking => booking.is_in(cycle)) else panic("it wasn't booked")
}

// Returns the cycles that borrow a desk partway through this one, and their borrowers in turn.
fn Outcome.borrowers(self, cycle: Cycle) -> List<Cycle> {
  direct = @cycles.filter(other => {
    Booking { night, move, .. } = @opening(other)
    cycle.any(own => own.from.desk == move.to.desk) and not @is_wanted_after(move.to.desk, night)
  })

  direct + direct.flat_map(other => @borrowers(other))
}

fn Outcome.desks_suiting(self, cycle: Cycle) -> List<Name> {
  @floor.desks.keys()
    .filter(desk => cycle.any(move => seating.suits(@floor.desks[desk], move.to.needs)))
}

// Returns the desks where a cycle could have begun at the end of a night's sheet, and finished
// before any other move needs them.
fn Outcome.idle_desks(self, cycle: Cycle, night: Night) -> List<Name> {
  others = (@committed + @bookings.filter(each => not each.is_in(cycle))).sorted_by(it => it.night)
  var end = night, left = cycle.size + 1
  loop {
    sheet = others.filter(booking => booking.night == end)
    room = (sheet.map(it => it.capacity) + [@project.capacity.on(end)]).min() else panic("none")
    if end == night and sheet.size >= room { return [] }
    left -= max(room - sheet.size, 0)
    if left <= 0 { break }
    end += 1
  }

  @desks_suiting(cycle).filter(desk => {
    if cycle.any(move => move.from.desk == desk) { return false }
    visits = others.filter(booking => booking.uses_desk(desk))
    match (visits.first_where(booking => booking.night > night), visits.last()) {
      (some(next), _) => next.move.to.desk == desk and next.night > end
      (none, some(last)) => last.move.from.desk == desk
      (none, none) => not @floor.occupants.has(desk)
    }
  })
}

// ## Random projects

const plenty_of_movers = 999

// Returns chains and cycles of up to three people, for a few of the employees or for most.
fn random_moves(floor: Floor, edit rng: Rng) -> List<Move> {
  var people = floor.seats.keys(), empty = empty_desks(floor), moves = List<Move>()
  rng.shuffle(edit people)
  rng.shuffle(edit empty)
  people.truncate(if rng.below(2) == 0 { 1 + rng.below(2) } else { people.size })
  while not people.is_empty() {
    group = people.split_off(max(0, people.size - 1 - rng.below(3)))
    var desks = group[1..].map(person => floor.seats[person].desk)
    is_chain = not empty.is_empty() and (group.size == 1 or rng.below(3) == 0)
    desks.push(if is_chain { empty.remove(0) } else { floor.seats[group[0]].desk })
    for i, person in group {
      to = seat(desks[i], floor.desks[desks[i]].filter(_ => rng.below(6) > 0))
      moves.push(Move { person, from: floor.seats[person], to })
    }
  }

  moves.filter(move => move.from.desk != move.to.desk)
}

fn random_office(edit rng: Rng) -> Office {
  people = 11 + rng.below(3)
  desks = List.filled_by(14, i => {
    items = ["-", "lamp", "phone", "lamp,phone"][rng.below(4)]
    if i < people { "d{i} {items} p{i}" } else { "d{i} {items}" }
  })

  Office(desks.map(desk => desk[..]))
}

// Plans projects in random offices, and hands each that isn't refused to `check`. They have more
// movers than they can use, so a move that waits needs another reason.
fn with_random_projects(seed: u64, check: fn(Outcome)) {
  var rng = random.new(seed)
  for _ in 0..5 {
    var office = random_office(edit rng)
    for _ in 0..6 {
      start = rng.below(20)
      moves = random_moves(office.floor, edit rng)
      project = Project { moves, start, capacity: Capacity { usual: plenty_of_movers } }
      if office.outcome_of(project) is some(outcome) { check(outcome) }
    }
  }
}

// Returns swaps for most of the employees, and moves to empty desks for a few.
fn random_swaps(floor: Floor, edit rng: Rng) -> List<Move> {
  var people = floor.seats.keys(), targets = List<(Name, Name)>()
  rng.shuffle(edit people)
  for desk in empty_desks(floor) {
    if rng.below(3) == 0 and people.pop() is some(person) { targets.push((person, desk)) }
  }

  while people.pop() is some(one) and people.pop() is some(other) {
    targets.extend([(one, floor.seats[other].desk), (other, floor.seats[one].desk)])
  }

  targets.map(((person, desk)) => {
    to = seat(desk, floor.desks[desk].filter(_ => rng.below(6) > 0))
    Move { person, from: floor.seats[person], to }
  })
}

// A few people move at scattered times, which leaves gaps, and then nearly everyone moves. Each
// desk has two of four items, so that few spares suit any one cycle.
fn with_random_restacks(seed: u64, capacity: Int, check: fn(Outcome)) {
  var rng = random.new(seed)
  for _ in 0..50 {
    people = 10 + rng.below(3)
    desks = List.filled_by(14, i => {
      "d{i} {rng.below(4)},{rng.below(4)} {if i < people { "p{i}" } else { "" }}"
    })

    var office = Office(desks.map(desk => desk[..]))
    for _ in 0..1 + rng.below(6) {
      person = "p{rng.below(people)}"
      desk = rng.choice(empty_desks(office.floor)) else panic("no desk is empty")
      _ = office.commit(["{person} {desk}"], start: rng.below(30))
    }

    moves = random_swaps(office.floor, edit rng)
    project = Project { moves, start: rng.below(5), capacity: Capacity { usual: capacity } }
    if office.outcome_of(project) is some(outcome) { check(outcome) }
  }
}

// ## The choice of spare

test "a cycle borrows an unused desk, if one suits any of its members" (seed: u64) {
  with_random_projects(seed, outcome => {
    for cycle in outcome.cycles {
      unused = outcome.desks_suiting(cycle).filter(desk => outcome.is_unused(desk))
      expect unused.is_empty() or unused.has(outcome.opening(cycle).move.to.desk)
    }
  })
}

test "a cycle takes one night, and only waits for its spare, its members and its borrowers" (
  seed: u64,
) {
  with_random_projects(seed, outcome => {
    for cycle in outcome.cycles {
      Booking { night, move, .. } = outcome.opening(cycle)
      expect outcome.bookings.all(booking => not booking.is_in(cycle) or booking.night == night)

      together = outcome.borrowers(cycle) + [cycle]
      bookings = outcome.bookings.filter(booking => together.any(each => booking.is_in(each)))
      expect night == outcome.project.start
        or outcome.is_wanted_after(move.to.desk, night)  // Another cycle may have had it first.
        or outcome.is_vacated_on(move.to.desk, night)
        or bookings.any(booking => outcome.is_released_on(booking.move.to.desk, night))
    }
  })
}

test "a chain only waits for a cycle that has no other spare on that night" (seed: u64) {
  with_random_projects(seed, outcome => {
    for booking in outcome.bookings {
      Booking { night, move, .. } = booking
      is_on_time = night == outcome.project.start
        or outcome.is_released_on(move.from.desk, night)
        or outcome.is_released_on(move.to.desk, night)
        or outcome.is_vacated_on(move.to.desk, night)
      if is_on_time or outcome.cycles.any(cycle => booking.is_in(cycle)) { continue }

      expect outcome.cycles.any(cycle => {
        opening = outcome.opening(cycle)
        opening.move.to.desk == move.to.desk
          and opening.night == night
          and outcome.idle_desks(cycle, night).all(desk => outcome.is_wanted_after(desk, night))
      })
    }
  })
}

test "no cycle waits while a desk that suits it stands idle, unless it lends a desk" (seed: u64) {
  set_time_limit(120s)
  with_random_restacks(seed, each(2, 9), outcome => {
    for cycle in outcome.cycles {
      // A lender waits for its borrowers, and can't use a gap.
      borrowers = outcome.borrowers(cycle)
      ready = (borrowers + [cycle]).map(it => outcome.ready(it)).max() else panic("no cycle")
      for night in ready..outcome.opening(cycle).night {
        expect outcome.idle_desks(cycle, night)
          .all(desk => not borrowers.is_empty() and outcome.is_wanted_after(desk, night))
      }
    }
  })
}

test "a cycle only waits to lend a desk if its borrower has no gap on that night" (seed: u64) {
  set_time_limit(120s)
  with_random_restacks(seed, 9, outcome => {
    for cycle in outcome.cycles {
      (ready, night) = (outcome.ready(cycle), outcome.opening(cycle).night)
      if ready == night or outcome.idle_desks(cycle, ready).is_empty() { continue }
      for borrower in outcome.borrowers(cycle).filter(it => outcome.borrowers(it).is_empty()) {
        expect outcome.idle_desks(borrower, night)
          .all(desk => not outcome.is_wanted_after(desk, night))
      }
    }
  })
}

// ## Shut nights

// Returns a project's bookings, and the cycles that it's refused for.
fn Office.attempt(edit self, project: Project) -> (List<Booking>, List<List<Name>>) {
  bookings = @book(project) catch stuck { return ([], stuck.cycles) }
  (bookings, [])
}

test "a shut night is planned around just as one with a capacity of 0 is" (seed: u64) {
  var rng = random.new(seed), closures = Closures {}
  for _ in 0..rng.below(7) { _ = closures.days.add(calendar.Weekday.all[rng.below(7)]) }
  for _ in 0..rng.below(12) {
    closures.dates[rng.below(40)] = if rng.below(2) == 0 { :open } else { :shut }
  }

  // No plan here lasts this long.
  shut = List.filled_by(1_000, night => night).filter(night => closures.is_shut(night))
  exceptions = Map.of(shut, night => (night, MoveCount(0)))
  var office = random_office(edit rng), by_hand = copy office
  for _ in 0..6 {
    project = Project {
      moves: random_moves(office.floor, edit rng),
      start: rng.below(30),
      capacity: Capacity { usual: 1 + rng.below(4) },
    }

    with_zeros = Project { ..project, capacity: Capacity { ..project.capacity, exceptions } }
    expect office.attempt(Project { ..project, closures }) == by_hand.attempt(with_zeros)
  }
}
