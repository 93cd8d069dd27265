// Names, and lists of equipment. Each one's limits are part of its type, so they're checked once,
// where it's read from a request or from the disk.
must not panic

const max_name_size = 64
const max_item_size = 32
const max_items = 16

// The name of a person, a desk, a project or a cursor.
pub type Name = Text where it.size <= max_name_size and is_word(it)

// One piece of equipment, such as "standing" or "dual-monitor".
pub type Item = Text where it.size <= max_item_size and is_word(it)

// What a desk has, or what a person needs.
pub type Equipment = List<Item> where it.size <= max_items

// A word can't begin with a mark, so "-" is free to mean "none" in a reply.
fn is_word(text: Str) -> Bool {
  text.get(0) is some('a'..='z' | '0'..='9')
    and text.bytes.all(c => c is 'a'..='z' | '0'..='9' | '-' | '_' | '.' | '@')
}

// "Ann" and "ann" are the same person.
pub fn parse_name(word: Str) -> Name? { Name.of(word.lower_ascii()) }

// Reads a list such as "standing,phone", or "-" for an empty one. The result is sorted and has no
// repeats, so two lists of the same items are equal.
pub fn parse_equipment(word: Str) -> Equipment? {
  var items = List<Item>()
  if word != "-" {
    for part in word.split(',') { items.push(try Item.of(part.lower_ascii())) }
  }

  items.sort()
  items.dedup()
  Equipment.of(items)
}

pub fn format_equipment(equipment: Equipment) -> Text {
  if equipment.is_empty() { "-" } else { equipment.join(",") }
}
