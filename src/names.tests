test "a name is one short word, in any case" {
  expect parse_name("Ann.Lee@HQ") == "ann.lee@hq"
  expect parse_name("a".repeat(64)) is not none
  for word in ["", "-", "-a", "a,b", "a b", "é", "a\r"] { expect parse_name(word) is none }
  expect parse_name("a".repeat(65)) is none
}

test "equipment is a set, however it's written" {
  expect parse_equipment("Standing,phone,standing").map(format_equipment) == "phone,standing"
  expect parse_equipment("-").map(format_equipment) == "-"
  for word in ["", ",", "phone,", "phone,-"] { expect parse_equipment(word) is none }
}

test "a list has at most 16 items of 32 bytes" {
  expect parse_equipment(List.filled_by(16, i => i.zero_pad(32)).join(",")) is not none
  expect parse_equipment(List.filled_by(17, i => "{i}").join(",")) is none
  expect parse_equipment("a".repeat(33)) is none
}
