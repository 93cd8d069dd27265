// Runs random projects, revisions, closures, hires, departures and days in a small office, and
// compares what the cursors say with a model. The model is written from the spec, and shares no
// code with the server.
import random { Rng }
import time { Date }
import ./calendar { Status, Weekday }
import ./closures { Nights }
import ./cursors { Cursor, Listing }
import ./directory
import ./drafts { Assignment, Draft }
import ./helpers { attempt }
import ./names { Equipment }
import ./projects
import ./refusal { Refusal }
import ./revisions
import ./safeguards
import ./seating { Seat }
import ./state { State }

const desk_count = 7
const end_of_time = 999  // No office here has a move on this day, or later.

// People, desks and days are numbers, and equipment is a pair of bits.
data Place { desk: Int, needs: Int }

// A move on a sheet. One that the model is only trying out has no number, stay or project.
data Line {
  night: Int,
  person: Int,
  from: Int,
  to: Place,
  capacity: Int,
  number: Int = 0,
  stay: Text = "",
  project: Text = "",
}

fn Line.row(self) -> Text {
  "{date(@night)} {@number} {@person} {@from} {@to.desk} {@stay} {@project}"
}

type Model {
  today: Int = 0,
  equipment: List<Int>,
  places: Map<Int, Place> = Map(),  // as of this morning
  lines: List<Line> = [],           // from tonight on
  made: List<Line> = [],
  arrivals: Map<Int, Line> = Map(),  // the last move that was made under each name
  terms: Map<Text, Terms> = Map(),   // of each project
  said: Map<Text, Text> = Map(),     // "shut" or "open", by the date or the day of the week
}

const day_names: List<Text> = ["mon", "tue", "wed", "thu", "fri", "sat", "sun"]

fn Model.is_shut(self, night: Int) -> Bool {
  if @said.is_empty() { return false }
  (@said.get("{date(night)}") else @said.get(day_names[date(night).weekday() - 1])) == "shut"
}

fn Model.capacity(self, terms: Terms, night: Int) -> Int {
  if @is_shut(night) { 0 } else { terms.capacity(night) }
}

fn Model.advance_to(edit self, morning: Int) {
  @places = @places_on(morning)
  for line in @lines.filter(each => each.night < morning) {
    @made.push(line)
    @arrivals[line.person] = line
  }

  @lines.retain(line => line.night >= morning)
  @today = morning
}

fn date(day: Int) -> Date { Date.from_day_number(21_000 + day) }

fn items(bits: Int) -> Equipment {
  match bits {
    0 => []
    1 => ["lamp"]
    2 => ["phone"]
    else => ["lamp", "phone"]
  }
}

fn listed(bits: Int) -> Text {
  if bits == 0 { "-" } else { items(bits).join(",") }
}

fn Model.fits(self, place: Place) -> Bool { (@equipment[place.desk] & place.needs) == place.needs }

// Makes the moves before a morning, and checks the rules at each.
fn Model.places_on(self, morning: Int) -> Map<Int, Place> {
  var places = copy @places
  expect places.all((_, place) => @fits(place))
  for line in @lines.filter(each => each.night < morning) {
    expect places[line.person].desk == line.from
    expect places.all((_, place) => place.desk != line.to.desk) and @fits(line.to)
    expect @lines.count(other => other.night == line.night) <= line.capacity
    expect not @is_shut(line.night)
    places[line.person] = line.to
  }

  places
}

fn Model.final_places(self) -> Map<Int, Place> { @places_on(end_of_time) }

// Tries every order of moves, and returns the movers who can never reach their new desks.
fn Model.stuck_people(self, targets: Map<Int, Place>) -> List<Int> {
  before = @final_places()
  people = before.keys()
  first = people.map(person => before[person].desk)
  var seen = Set.of([first]), queue: List<List<Int>> = [first]
  var stuck = targets.keys().filter(person => targets[person].desk != before[person].desk)
  movers = copy stuck
  while queue.pop() is some(desks) {
    stuck.retain(person => desks[people.find(person) else panic("no one")] != targets[person].desk)
    if stuck.is_empty() { break }
    for i, person in people {
      for desk in 0..desk_count {
        if not movers.has(person) or desks.has(desk) { continue }
        var next = copy desks
        next[i] = desk
        if @fits(Place { desk, needs: targets[person].needs }) and seen.add(next) {
          queue.push(next)
        }
      }
    }
  }

  stuck.sorted()
}

// ## Gaps between committed moves

// When a project may work.
data Terms { start: Int, usual: Int, odd_night: Int, odd_capacity: Int }

fn Terms.capacity(self, night: Int) -> Int {
  if night == @odd_night { @odd_capacity } else { @usual }
}

fn Line.uses_desk(self, desk: Int) -> Bool { @from == desk or @to.desk == desk }

// Returns a cycle's members: this person, whoever takes their desk, and so on.
fn cycle_from(person: Int, places: Map<Int, Place>, targets: Map<Int, Place>) -> List<Int> {
  var cycle: List<Int> = [person]
  loop {
    emptied = places[cycle[cycle.size - 1]].desk
    next = targets.keys().first_where(other => targets[other].desk == emptied) else panic("a chain")
    if next == person { return cycle }
    cycle.push(next)
  }
}

// Puts a move at the end of the first sheet with room, and returns its night.
fn Model.book(edit self, terms: Terms, earliest: Int, person: Int, from: Int, to: Place) -> Int {
  var night = earliest
  loop {
    sheet = @lines.filter(line => line.night == night)
    if sheet.size < @capacity(terms, night) and sheet.all(line => sheet.size < line.capacity) {
      break
    }

    night += 1
  }

  at = @lines.count(line => line.night <= night)
  @lines.insert(at, Line { night, person, from, to, capacity: terms.capacity(night) })
  night
}

// Whether a desk is empty when a night's sheet is done.
fn Model.is_empty_after(self, night: Int, desk: Int) -> Bool {
  match @lines.last_where(line => line.night <= night and line.uses_desk(desk)) {
    some(line) => line.from == desk
    none => @places.all((_, place) => place.desk != desk)
  }
}

// Returns the office after each way of booking a cycle in a gap, with its first member waiting. It
// tries every desk, from every night on which that desk or the cycle becomes free.
fn Model.ways_to_borrow(self, terms: Terms, cycle: [Int], targets: Map<Int, Place>) -> List<Model> {
  places = @final_places()
  busy = @lines.filter(line => cycle.any(person => line.uses_desk(places[person].desk)))
  ready = max(terms.start, busy.last()?.night else terms.start)
  var ways = List<Model>()
  for desk in 0..desk_count {
    spare = Place { ..targets[cycle[0]], desk }
    for begin in ready..=(@lines.last()?.night else ready) {
      is_freed = begin == ready or @lines.any(line => line.night == begin and line.from == desk)
      if not (is_freed and @fits(spare) and @is_empty_after(begin, desk)) { continue }

      var way = copy self
      var night = way.book(terms, begin, cycle[0], places[cycle[0]].desk, spare)
      for person in cycle[1..] {
        night = way.book(terms, night, person, places[person].desk, targets[person])
      }

      end = way.book(terms, night, cycle[0], desk, targets[cycle[0]])
      if not @lines.any(line => begin < line.night <= end and line.uses_desk(desk)) {
        ways.push(way)
      }
    }
  }

  ways
}

// Whether just `named` would be left of `stuck`, if their cycles took gaps one at a time in some
// order. A cycle is only left if it fits in no gap at its turn.
fn Model.could_leave(
  self,
  named: [Int],
  stuck: [Int],
  terms: Terms,
  targets: Map<Int, Place>,
) -> Bool {
  if stuck.is_empty() { return true }
  places = @final_places()
  stuck.any(person => {
    cycle = cycle_from(person, places, targets)
    rest = stuck.filter(other => not cycle.has(other))
    if named.has(person) {
      cycle.all(member => {
        named.has(member)
          and @ways_to_borrow(terms, cycle_from(member, places, targets), targets).is_empty()
      }) and @could_leave(named, rest, terms, targets)
    } else {
      cycle.all(member => not named.has(member))
        and @ways_to_borrow(terms, cycle, targets)
          .any(way => way.could_leave(named, rest, terms, targets))
    }
  })
}

// ## Comparing

fn rows(state: State, listing: Listing) -> List<Text> {
  var cursor = Cursor(copy state, listing), all = List<Text>()
  loop {
    page = cursor.fetch(3)
    all.extend(page)
    if page.size < 3 { return all }
  }
}

fn sheets(state: State) -> List<Text> { rows(state, :sheets(none, date(end_of_time))) }

fn compare(state: State, model: Model) {
  expect sheets(state) == model.lines.map(line => line.row())
  for morning in model.today..=(model.lines.last()?.night else model.today) + 1 {
    places = model.places_on(morning)
    expect rows(state, :directory(date(morning)))
      == places.map((person, place) => "{person} {place.desk} {listed(place.needs)}").sorted()
    expect rows(state, :desks(date(morning))) == List.filled_by(desk_count, desk => {
      here = places.keys().filter(person => places[person].desk == desk).map(person => "{person}")
      "{desk} {listed(model.equipment[desk])} {here.first() else "-"}"
    })
  }
}

// These come by the thousand, so none may take a replay of the whole office to check.
fn edit_directory(edit state: State, change: directory.Edit) -> Refusal? {
  before = copy state
  refusal = attempt(edit state, draft => directory.apply(edit draft, change))
  expect safeguards.needs_no_replay(before, state)
  refusal
}

fn hire(edit state: State, edit model: Model, person: Int, place: Place) {
  is_free = model.places.all((_, other) => other.desk != place.desk)
    and model.lines.all(line => line.to.desk != place.desk)
  seat = Seat { desk: "{place.desk}", needs: items(place.needs) }
  refusal = edit_directory(edit state, :hire("{person}", seat))
  expect (refusal is none) == (is_free and model.fits(place) and not model.places.has(person))
  if refusal is none { model.places[person] = place }
}

fn leave(edit state: State, edit model: Model, person: Int) {
  refusal = edit_directory(edit state, :leave("{person}"))
  expect (refusal is none) == (model.places.swap_remove(person) is not none)
  model.lines.retain(line => line.person != person)
}

fn equip(edit state: State, edit model: Model, desk: Int, bits: Int) {
  var changed = copy model
  changed.equipment[desk] = bits
  refusal = edit_directory(edit state, :put_desk("{desk}", items(bits)))
  expect (refusal is none)
    == (model.places.all((_, place) => changed.fits(place))
      and model.lines.all(line => changed.fits(line.to)))
  if refusal is none { model = changed }
}

// Shuffles some people among their own desks, and sometimes the empty ones too.
fn random_targets(model: Model, edit rng: Rng) -> Map<Int, Place> {
  places = model.final_places()
  people = places.keys().filter(_ => rng.below(4) > 0)
  var desks = people.map(person => places[person].desk), targets = Map<Int, Place>()
  for desk in 0..desk_count {
    if places.all((_, place) => place.desk != desk) and rng.below(3) == 0 { desks.push(desk) }
  }

  rng.shuffle(edit desks)
  for i, person in people {
    targets[person] = Place {
      desk: desks[i],
      needs: model.equipment[desks[i]] & (rng.below(4) | rng.below(4)),
    }
  }

  targets
}

fn random_terms(start: Int, edit rng: Rng) -> Terms {
  Terms {
    start,
    usual: 1 + rng.below(5),
    odd_night: start + rng.below(3),
    odd_capacity: rng.below(4),
  }
}

fn run_random_project(edit state: State, edit model: Model, edit rng: Rng, name: Str) {
  targets = random_targets(model, edit rng)
  start = model.today + if rng.below(2) == 0 { rng.below(2) } else { rng.below(12) }
  _ = run_project(edit state, edit model, name, targets, random_terms(start, edit rng))
}

// Returns the people that a refusal named.
fn run_project(
  edit state: State,
  edit model: Model,
  name: Str,
  targets: Map<Int, Place>,
  terms: Terms,
) -> List<Int> {
  Terms { start, usual, odd_night, odd_capacity } = terms
  var draft = Draft(state, name)
  draft.stage(state, :start(date(start)))
  draft.stage(state, :capacity(usual))
  draft.stage(state, :capacity_on(date(odd_night), odd_capacity))
  for person, Place { desk, needs } in targets {
    draft.stage(state, :assign("{person}", Assignment { desk: "{desk}", needs: items(needs) }))
  }

  commit(edit state, edit model, draft, name, targets, terms)
}

// Returns the desks that nobody has or is going to use, and that suit someone in a person's cycle.
fn Model.unused_desks_for(self, person: Int, targets: Map<Int, Place>) -> List<Int> {
  cycle = cycle_from(person, @final_places(), targets)
  List.filled_by(desk_count, desk => desk).filter(desk => {
    @places.all((_, place) => place.desk != desk)
      and @lines.all(line => not line.uses_desk(desk))
      and targets.all((_, place) => place.desk != desk)
      and cycle.any(member => @fits(Place { ..targets[member], desk }))
  })
}

// Commits a draft that has these targets and terms, and returns the people that a refusal named.
fn commit(
  edit state: State,
  edit model: Model,
  draft: Draft,
  name: Str,
  targets: Map<Int, Place>,
  terms: Terms,
) -> List<Int> {
  start = terms.start

  // With no committed moves, just the impossible cycles are refused. With some, so are those
  // of them that fit in no gap.
  stuck = model.stuck_people(targets)
  if attempt(edit state, next => { _ = projects.commit(edit next, draft) }) is some(refusal) {
    named = refusal.about.replace(",", " ").words().map(number).sorted()
    expect refusal.reason is :cycle and named.size >= 2 and named.all(person => stuck.has(person))
    expect named == stuck or not model.lines.is_empty()
    expect model.could_leave(named, stuck, terms, targets)
    places = model.final_places()
    for members in refusal.about.words() {
      cycle = members.split(',').map(number)
      expect cycle == cycle_from(cycle[0], places, targets).sorted()
    }

    return named
  }

  expect model.could_leave([], stuck, terms, targets)

  model.terms[name] = terms
  before = copy model
  old_lines = Map.of(before.lines, line => (line.row(), line))
  model.lines = sheets(state).map(row => {
    if old_lines.get(row) is some(line) { return line }
    [day, position, person, from, to, stay, project] = row.words().list() else panic("a bad line")
    night = time.days_between(date(0), Date.parse(day) else panic("a bad date"))
    target = targets[number(person)]
    expect project == name and night >= start and (stay == "final") == (number(to) == target.desk)
    Line {
      night,
      person: number(person),
      from: number(from),
      to: Place { ..target, desk: number(to) },
      capacity: terms.capacity(night),
      number: number(position),
      stay,
      project,
    }
  })

  expect before.lines.all(line => model.lines.has(line))
  for line in model.pending(name).filter(each => each.to.desk != targets[each.person].desk) {
    unused = before.unused_desks_for(line.person, targets)
    expect unused.is_empty() or unused.has(line.to.desk)
  }

  // Those who stay put get their new needs when they arrive, or now if they're there already.
  var expected = before.final_places()
  for person, target in targets {
    moves = model.lines.count(line => line.person == person and not before.lines.has(line))
    expect if target.desk == expected[person].desk { moves == 0 } else { 1 <= moves <= 2 }
    match model.lines.find_last_where(line => line.person == person) {
      some(last) => model.lines[last].to.needs = target.needs
      none => model.places[person] = Place { ..expected[person], needs: target.needs }
    }

    expected[person] = target
  }

  expect model.final_places() == expected

  // With nothing in its way, a project fills every night but its last.
  if before.lines.is_empty() {
    for night in start..(model.lines.last()?.night else start) {
      expect model.lines.count(line => line.night == night) == model.capacity(terms, night)
    }
  }

  []
}

fn number(word: Str) -> Int { word.to_int() else panic("a bad number") }

// Returns an office whose desks have this equipment. Each person is at the desk of their number.
fn new_office(equipment: [Int], people: Int) -> (State, Model) {
  var state = State { today: date(0) }, model = Model { equipment: List.filled(desk_count, 0) }
  for desk, bits in equipment { equip(edit state, edit model, desk, bits) }
  for person in 0..people {
    hire(edit state, edit model, person, Place { desk: person, needs: 0 })
  }

  (state, model)
}

fn pass_days(edit state: State, edit model: Model, days: Int) {
  model.advance_to(model.today + days)
  state.advance_to(date(model.today))
}

fn run_office(seed: u64) {
  var rng = random.new(seed)
  equipment = List.filled_by(desk_count, _ => rng.below(4))
  var (state, model) = new_office(equipment, people: 5 + rng.below(2))
  for step in 0..20 {
    match rng.below(10) {
      0 => leave(edit state, edit model, rng.below(9))
      1 | 2 => hire(edit state, edit model, rng.below(9), Place {
        desk: rng.below(desk_count),
        needs: rng.below(2),
      })
      3 => equip(edit state, edit model, rng.below(desk_count), rng.below(4))
      4..=6 => pass_days(edit state, edit model, 1 + rng.below(5))
      else => run_random_project(edit state, edit model, edit rng, "p{step}")
    }

    compare(state, model)
  }
}

test "the sheets and directories agree with the model" (seed: u64) {
  set_time_limit(120s)
  for office in 0..5 { run_office(seed +% u64(office)) }
}

// Random offices seldom have a cycle that needs a gap. Here people 0 to 3 change places and need
// equipment, while 4 and 5 come and go at the only other desks that may have it. Returns how many
// people needed a gap, and how many of those were refused.
fn run_crowded_office(seed: u64, has_closures: Bool = false) -> (Size, Size) {
  var rng = random.new(seed)
  var (state, model) = new_office([3, 3, 3, 3, 0, 1 + rng.below(3), 1 + rng.below(3)], people: 6)
  var start = 0
  for step in 0..4 {
    var desks: List<Int> = if step == 3 { [5, 6] } else { [4, 5, 6] }
    rng.shuffle(edit desks)
    var moves = Map.of([4, 5], person => (person, Place { desk: desks[person - 4], needs: 0 }))
    if step < 3 and rng.below(4) == 0 {
      (one, other) = (rng.below(2), 2 + rng.below(2))
      places = model.final_places()
      (moves[one], moves[other]) = (places[other], places[one])
    }

    if has_closures { _ = mark_random_night(edit state, edit model, edit rng) }
    start += rng.below(5)
    expect run_project(edit state, edit model, "p{step}", moves, random_terms(start, edit rng))
      .is_empty()
  }

  places = model.final_places()
  order =
    rng.choice([[1, 0, 3, 2], [2, 3, 0, 1], [1, 2, 0, 3], [1, 2, 3, 0]]) else panic("no order")
  var targets = Map<Int, Place>()
  for person, other in order {
    targets[person] = Place { desk: places[other].desk, needs: 1 + rng.below(3) }
  }

  stuck = model.stuck_people(targets)
  named = run_project(
    edit state,
    edit model,
    "last",
    targets,
    random_terms(rng.below(start + 1), edit rng),
  )
  compare(state, model)
  (stuck.size, named.size)
}

test "a cycle that needs a gap is refused just when it fits in none" (seed: u64) {
  set_time_limit(120s)
  _ = run_crowded_office(seed)
}

test "the crowded offices have cycles that fit, that don't, and that compete" {
  set_time_limit(120s)
  results = List.filled_by(300, seed => run_crowded_office(u64(seed)))
  for outcome in [(4, 0), (4, 2), (4, 4), (3, 0), (3, 3)] {
    expect results.count(result => result == outcome) >= 10
  }
}

// ## Canceling and amending

fn Model.pending(self, project: Str) -> List<Line> {
  @lines.filter(line => line.project == project)
}

// Returns the office without these people's moves in a project.
fn Model.without(self, project: Str, people: [Int]) -> Model {
  var after = copy self
  after.lines.retain(line => line.project != project or not people.has(line.person))
  after
}

// Returns the moves that would find their person elsewhere or their desk taken, if this person
// stopped just before their first move in the project.
fn Model.blocked_by(self, project: Str, person: Int) -> List<Line> {
  first = @lines.find_where(line => line.project == project and line.person == person)
    else panic("they have no move")
  @lines[first..].filter(line => line.person == person or line.to.desk == @lines[first].from)
}

fn Model.refusal(self, project: Str, dropped: [Int]) -> Text? {
  if not @terms.has(project) { return "ERR unknown project {project}" }
  if @pending(project).is_empty() { return "ERR finished {project}" }
  blocked = dropped.flat_map(person => @blocked_by(project, person))
  others = Set.of(blocked.map(line => line.project)).keys().filter(name => name != project)
  if others.is_empty() { none } else { "ERR depends {others.sorted().join(",")}" }
}

fn Model.movers(self, project: Str) -> List<Int> {
  Set.of(@pending(project).map(line => line.person)).keys()
}

fn Model.is_waiting(self, project: Str, person: Int) -> Bool {
  @arrivals.get(person) is some(line)
    and line.stay == "temporary"
    and line.project == project
    and @places[person].desk == line.to.desk
}

// Compares a project's row with its moves on the sheets, and the made moves with the model's.
fn compare_history(state: State, model: Model, project: Str) {
  expect rows(state, :sheets(date(0), date(end_of_time)))
    == (model.made + model.lines).map(it => it.row())
  nights = (model.made + model.lines)
    .filter(line => line.project == project)
    .map(line => "{date(line.night)}")
  row = rows(state, :projects).first_where(each => each.starts_with("{project} "))
  expect (row is not none) == model.terms.has(project)
  if row is some(text) {
    expect text.contains(" moves={nights.size} ")
    expect text.ends_with(" first={nights.first() else "-"} last={nights.last() else "-"}")
  }
}

// This and `amend` return a word for what happened.
fn cancel(edit state: State, edit model: Model, project: Str) -> Text {
  var dropped = model.movers(project).filter(person => not model.is_waiting(project, person))
  while dropped.find_where(person => {
    model.blocked_by(project, person)
      .any(line => line.project == project and not dropped.has(line.person))
  }) is some(at) {
    _ = dropped.remove(at)
  }

  var counts: revisions.Cancellation? = none
  refusal = attempt(edit state, next => { counts = revisions.cancel(edit next, project) })
  expect refusal?.reply() == model.refusal(project, dropped)
  if refusal is some(each) { return "cancel {each.reason.name}" }

  before = copy model
  model = before.without(project, dropped)
  kept = model.pending(project).size
  expect counts == revisions.Cancellation { dropped: before.lines.size - model.lines.size, kept }
  if (model.made + model.lines).all(line => line.project != project) {
    _ = model.terms.swap_remove(project)
  }

  compare_history(state, model, project)

  // Nobody is stranded: whoever was going to leave a temporary desk still does.
  var end = copy model
  end.advance_to(end_of_time)
  expect before.movers(project).all(person => not end.is_waiting(project, person))
  if kept == 0 { "dropped" } else if dropped.is_empty() { "kept" } else { "some kept" }
}

fn amend(edit state: State, edit model: Model, edit rng: Rng, project: Str) -> Text {
  movers = model.movers(project)
  var draft = Draft.amending(state, project) catch refusal {
    expect refusal.reply() == model.refusal(project, movers)
    return "amend {refusal.reason.name}"
  }

  expect model.refusal(project, movers) is none

  // Another planner may give one of them new needs meanwhile.
  if rng.below(3) == 0 and rng.choice(movers) is some(person) {
    desk = model.final_places()[person].desk
    refit = Map.of_pairs([(person, Place { desk, needs: model.equipment[desk] & rng.below(4) })])
    name = "fit{rng.below(1 << 40)}"
    expect run_project(edit state, edit model, name, refit, random_terms(model.today, edit rng))
      .is_empty()
  }

  ends = model.final_places()
  var after = model.without(project, movers), targets = Map.of(movers, it => (it, ends[it]))
  var terms = Terms { ..model.terms[project], start: model.pending(project)[0].night }
  if rng.below(2) == 0 {
    terms.start = model.today + rng.below(4)
    draft.stage(state, :start(date(terms.start)))
  }

  if rng.below(3) > 0 {
    targets = random_targets(after, edit rng)
    for person in movers { draft.stage(state, :unassign("{person}")) }
    for person, Place { desk, needs } in targets {
      given: Equipment? = if needs == ends[person].needs { none } else { items(needs) }
      draft.stage(state, :assign("{person}", Assignment { desk: "{desk}", needs: given }))
    }
  }

  if not commit(edit state, edit after, draft, project, targets, terms).is_empty() {
    return "amend cycle"
  }

  was_waiting = movers.any(person => model.is_waiting(project, person))
  model = after
  compare_history(state, model, project)
  if was_waiting { "amended from a spare" } else { "amended" }
}

// The movers are slow and the days are single, so that projects are caught partway.
fn run_revised_office(seed: u64, has_closures: Bool = false) -> List<Text> {
  var rng = random.new(seed), outcomes = List<Text>()
  equipment = List.filled_by(desk_count, _ => rng.below(4) | rng.below(4))
  var (state, model) = new_office(equipment, people: 5 + rng.below(2))

  // It's hard to shut most of the week once there are moves.
  if has_closures {
    for _ in 0..rng.below(25) {
      outcomes.push(mark_random_night(edit state, edit model, edit rng))
    }
  }

  for step in 0..30 {
    if has_closures {
      outcomes.push(mark_random_night(edit state, edit model, edit rng))
    }

    project = if rng.below(8) > 0 and rng.choice(model.lines) is some(line) {
      line.project
    } else {
      "p{rng.below(step + 1)}"
    }

    match rng.below(12) {
      0 => {
        person = rng.below(6)
        leave(edit state, edit model, person)
        for desk in reverse 0..desk_count {
          hire(edit state, edit model, person, Place { desk, needs: 0 })
        }
      }
      1..=4 => pass_days(edit state, edit model, 1)
      5 | 6 => outcomes.push(cancel(edit state, edit model, project))
      7 | 8 => outcomes.push(amend(edit state, edit model, edit rng, project))
      else => {
        name = if model.terms.has(project) { "p{step}" } else { project }
        terms = random_terms(model.today + rng.below(3), edit rng)
        targets = random_targets(model, edit rng)
        _ = run_project(edit state, edit model, name, targets, Terms {
          ..terms,
          usual: 1 + rng.below(2),
        })
      }
    }

    compare(state, model)
  }

  outcomes
}

test "cancellations and amendments agree with the model" (seed: u64) {
  set_time_limit(120s)
  _ = run_revised_office(seed)
}

test "the revised offices have each kind of cancellation and amendment" {
  set_time_limit(120s)
  outcomes = List.filled_by(150, seed => run_revised_office(u64(seed))).flat_map(each => each)
  for kind in [
    "dropped",
    "kept",
    "some kept",
    "cancel unknown",
    "cancel finished",
    "cancel depends",
    "amended",
    "amended from a spare",
    "amend unknown",
    "amend finished",
    "amend depends",
    "amend cycle",
  ] {
    expect outcomes.count(outcome => outcome == kind) >= 5
  }
}

// ## Shut nights

// Shuts or reopens a date or a day of the week, and returns a word for what happened.
fn mark_random_night(edit state: State, edit model: Model, edit rng: Rng) -> Text {
  day = day_names[rng.below(7)]
  night = model.today - 1 + rng.below(14)
  is_weekly = rng.below(2) == 0
  status: Status = if rng.below(4) == 0 { :open } else { :shut }

  var after = copy model
  after.said[if is_weekly { day } else { "{date(night)}" }] = status.name
  expected: Text? = if not is_weekly and night < model.today {
    "ERR past {date(model.today)}"
  } else if day_names.all(name => after.said.get(name) == "shut") {
    "ERR full nights"
  } else {
    after.lines
      .first_where(line => after.is_shut(line.night))
      .map(line => "ERR booked {date(line.night)}")
  }

  nights: Nights = if is_weekly {
    :weekly(Weekday.from_name(day) else panic("a bad day"))
  } else {
    :date(date(night))
  }

  refusal = attempt(edit state, next => closures.mark(edit next, nights, status))
  expect refusal?.reply() == expected
  if refusal is none { model = after }

  days = day_names.filter(name => model.said.get(name) == "shut")
  dates =
    model.said.keys().filter(name => not day_names.has(name) and name >= "{date(model.today)}")
  expect rows(state, :closures) == (days + dates.sorted()).map(name => "{name} {model.said[name]}")
  "{if is_weekly { "day" } else { "date" }} {refusal?.reason.name else status.name}"
}

test "offices whose nights are shut and reopened agree with the model" (seed: u64) {
  set_time_limit(120s)
  _ = run_revised_office(seed, has_closures: true)
  _ = run_crowded_office(seed, has_closures: true)
}

test "those offices have each answer to SHUT and REOPEN" {
  set_time_limit(120s)
  outcomes = List
    .filled_by(100, seed => run_revised_office(u64(seed), has_closures: true))
    .flat_map(each => each)
  for kind in [
    "day shut",
    "day open",
    "day booked",
    "day full",
    "date shut",
    "date open",
    "date booked",
    "date past",
    "amended",
    "amended from a spare",
  ] {
    expect outcomes.count(outcome => outcome == kind) >= 5
  }
}
