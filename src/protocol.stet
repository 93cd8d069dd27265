// Parses a line into a request. README.md describes the commands.
import time { Date }
import ./calendar { MoveCount, Status, UsualCapacity, Weekday }
import ./closures { Nights }
import ./cursors { Listing, PageSize }
import ./directory
import ./drafts { Assignment, Staging }
import ./names { Equipment, Name }
import ./refusal { Refusal }
import ./seating { Seat }

pub type Request =
  | quit
  | directory(directory.Edit)
  | locate(person: Name, morning: Date?)
  | begin(project: Name)
  | amend(project: Name)
  | stage(Staging)
  | plan
  | commit
  | rollback
  | cancel(project: Name)
  | mark(nights: Nights, status: Status)
  | open(cursor: Name, listing: Listing)
  | preview(cursor: Name, listing: Listing)
  | fetch(cursor: Name, count: PageSize)
  | close(cursor: Name)

const usages: List<Text> = [
  "QUIT",
  "DESK desk [equipment]",
  "RETIRE desk",
  "HIRE person desk [needs]",
  "LEAVE person",
  "WHERE person [morning]",
  "BEGIN project",
  "AMEND project",
  "ASSIGN person desk [needs]",
  "UNASSIGN person",
  "CAPACITY moves [night]",
  "START night",
  "PLAN",
  "COMMIT",
  "ROLLBACK",
  "CANCEL project",
  "SHUT night",
  "REOPEN night",
  "OPEN cursor listing",
  "PREVIEW cursor listing",
  "FETCH cursor count",
  "CLOSE cursor",
]

// Returns the token in a connection's first line.
pub fn parse_login(line: [u8]) -> Text? {
  [verb, token] = (try line.utf8()).words().list() else return none
  if verb.equals_no_case_ascii("LOGIN") { token } else { none }
}

pub fn parse(line: [u8]) -> Request {
  text = line.utf8() else fail Refusal(:command)
  words = text.words().list()
  verb = (words.first() else fail Refusal(:command)).upper_ascii()
  match (verb[..], words[1..]) {
    ("QUIT", []) => :quit
    ("DESK", [desk]) => :directory(:put_desk(name(desk), []))
    ("DESK", [desk, items]) => :directory(:put_desk(name(desk), equipment(items)))
    ("RETIRE", [desk]) => :directory(:retire(name(desk)))
    ("HIRE", [person, desk]) =>
      :directory(:hire(name(person), Seat { desk: name(desk), needs: [] }))
    ("HIRE", [person, desk, needs]) =>
      :directory(:hire(name(person), Seat { desk: name(desk), needs: equipment(needs) }))
    ("LEAVE", [person]) => :directory(:leave(name(person)))
    ("WHERE", [person]) => :locate(name(person), none)
    ("WHERE", [person, morning]) => :locate(name(person), date(morning))
    ("BEGIN", [project]) => :begin(name(project))
    ("AMEND", [project]) => :amend(name(project))
    ("ASSIGN", [person, desk]) => assign(person, desk, none)
    ("ASSIGN", [person, desk, needs]) => assign(person, desk, equipment(needs))
    ("UNASSIGN", [person]) => :stage(:unassign(name(person)))
    ("CAPACITY", [moves]) =>
      :stage(:capacity(UsualCapacity.of(move_count(moves)) else fail Refusal(:bad, "number")))
    ("CAPACITY", [moves, night]) => :stage(:capacity_on(date(night), move_count(moves)))
    ("START", [night]) => :stage(:start(date(night)))
    ("PLAN", []) => :plan
    ("COMMIT", []) => :commit
    ("ROLLBACK", []) => :rollback
    ("CANCEL", [project]) => :cancel(name(project))
    ("SHUT", [night]) => :mark(nights(night), :shut)
    ("REOPEN", [night]) => :mark(nights(night), :open)
    ("OPEN", [cursor, _, ..]) => :open(name(cursor), listing(words[2], words[3..]))
    ("PREVIEW", [cursor, _, ..]) => :preview(name(cursor), listing(words[2], words[3..]))
    ("FETCH", [cursor, count]) =>
      :fetch(name(cursor), PageSize.of(number(count)) else fail Refusal(:bad, "number"))
    ("CLOSE", [cursor]) => :close(name(cursor))
    else => {
      usage = usages.first_where(each => each.cut(' ').0 == verb) else fail Refusal(:command)
      fail Refusal(:usage, usage)
    }
  }
}

fn listing(kind: Str, words: [Str]) -> Listing {
  dates = words.map(word => date(word))
  match (kind.upper_ascii()[..], dates.size) {
    ("DIRECTORY", 0..=1) => :directory(dates.first())
    ("DESKS", 0..=1) => :desks(dates.first())
    ("SHEET", 0..=2) => :sheets(dates.first(), dates.get(1))
    ("PROJECTS", 0) => :projects
    ("CLOSURES", 0) => :closures
    else => fail Refusal(
      :usage,
      "DIRECTORY [morning] | DESKS [morning] | SHEET [night [last]] | PROJECTS | CLOSURES",
    )
  }
}

fn assign(person: Str, desk: Str, take needs: Equipment?) -> Request {
  :stage(:assign(name(person), Assignment { desk: name(desk), needs }))
}

fn date(word: Str) -> Date { Date.parse(word) else fail Refusal(:bad, "date") }

fn nights(word: Str) -> Nights {
  if Weekday.from_name(word.lower_ascii()) is some(day) { return :weekly(day) }
  :date(Date.parse(word) else fail Refusal(:bad, "night"))
}

fn number(word: Str) -> Int { word.parse_digits(10) else fail Refusal(:bad, "number") }

fn move_count(word: Str) -> MoveCount {
  MoveCount.of(number(word)) else fail Refusal(:bad, "number")
}

fn name(word: Str) -> Name { names.parse_name(word) else fail Refusal(:bad, "name") }

fn equipment(word: Str) -> Equipment {
  names.parse_equipment(word) else fail Refusal(:bad, "equipment")
}
