fn day(number: Int) -> Date { Date.from_day_number(21_000 + number) }

test "there's room for 5,000 dates from tonight on" {
  var state = State { today: day(0) }
  for i in 0..5_000 {
    mark(edit state, :date(day(i)), if i % 2 == 0 { :shut } else { :open })
  }

  for status in Status.all {
    expect mark(edit state, :date(day(5_000)), status) fails Refusal {
      reason: :full,
      about: "nights",
    }

    mark(edit state, :date(day(0)), status)
    mark(edit state, :weekly(:sat), status)
  }

  state.advance_to(day(1))
  mark(edit state, :date(day(5_000)), :shut)
  expect mark(edit state, :date(day(5_001)), :shut) fails Refusal { reason: :full, about: "nights" }
}
