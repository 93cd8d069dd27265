// Parses a line into a request. README.md describes the commands.
import ./directory
import ./names { Equipment, Name }
import ./refusal { Refusal }
import ./seating { Seat }

pub type Request = quit | directory(directory.Edit) | locate(person: Name)

const usages: List<Text> = [
  "QUIT",
  "DESK desk [equipment]",
  "RETIRE desk",
  "HIRE person desk [needs]",
  "LEAVE person",
  "WHERE person",
]

// Returns the token in a connection's first line.
pub fn parse_login(line: [u8]) -> Text? {
  [verb, token] = (try line.utf8()).words().list() else return none
  if verb.equals_no_case_ascii("LOGIN") { token } else { none }
}

pub fn parse(line: [u8]) -> Request {
  text = line.utf8() else fail Refusal(:command)
  words = text.words().list()
  verb = (words.first() else fail Refusal(:command)).upper_ascii()
  match (verb[..], words[1..]) {
    ("QUIT", []) => :quit
    ("DESK", [desk]) => :directory(:put_desk(name(desk), []))
    ("DESK", [desk, items]) => :directory(:put_desk(name(desk), equipment(items)))
    ("RETIRE", [desk]) => :directory(:retire(name(desk)))
    ("HIRE", [person, desk]) =>
      :directory(:hire(name(person), Seat { desk: name(desk), needs: [] }))
    ("HIRE", [person, desk, needs]) =>
      :directory(:hire(name(person), Seat { desk: name(desk), needs: equipment(needs) }))
    ("LEAVE", [person]) => :directory(:leave(name(person)))
    ("WHERE", [person]) => :locate(name(person))
    else => {
      usage = usages.first_where(each => each.cut(' ').0 == verb) else fail Refusal(:command)
      fail Refusal(:usage, usage)
    }
  }
}

fn name(word: Str) -> Name { names.parse_name(word) else fail Refusal(:bad, "name") }

fn equipment(word: Str) -> Equipment {
  names.parse_equipment(word) else fail Refusal(:bad, "equipment")
}
