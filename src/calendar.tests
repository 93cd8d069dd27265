import time { Date }

fn book_many(edit calendar: Calendar, earliest: Night, count: Size) -> List<Night> {
  var nights = List<Night>()
  for _ in 0..count { nights.push(calendar.book(earliest)) }

  nights
}

test "nights fill in order, each to its own capacity" {
  var calendar =
    Calendar(Capacity { usual: 2, exceptions: Map.of_pairs([(11, 0), (12, 3)]) }, Map())
  expect book_many(edit calendar, 10, 6) == [10, 10, 12, 12, 12, 13]
  expect book_many(edit calendar, 9, 4) == [9, 9, 13, 14]
}

test "a shared night keeps to the lowest capacity" {
  committed = Map.of_pairs([
    (1, Load { moves: 1, capacity: 2 }),
    (2, Load { moves: 1, capacity: 9 }),
    (3, Load { moves: 5, capacity: 9 }),
  ])

  var calendar = Calendar(Capacity { usual: 3 }, committed)
  expect book_many(edit calendar, 1, 4) == [1, 2, 2, 4]
}

test "a night's day of the week is its date's" (date: Date) {
  expect weekday_of(date.day_number()) == Weekday.all[date.weekday() - 1]
}

// Night 2 is a Saturday.
test "shut nights are passed over whatever their capacity, and a date holds over its day" {
  closures = Closures {
    days: Set.of([Weekday.sat, Weekday.sun]),
    dates: Map.of_pairs([(4, Status.shut), (9, Status.open)]),
  }

  capacity = Capacity { usual: 1, exceptions: Map.of_pairs([(2, 5), (4, 5), (6, 0)]) }
  var calendar = Calendar(capacity, Map(), closures)
  expect book_many(edit calendar, 2, 5) == [5, 7, 8, 9, 11]
}

test "a long run of full nights is passed quickly" {
  var calendar = Calendar(Capacity { usual: 1 }, Map())
  expect book_many(edit calendar, 0, 50_000).last() == 49_999
}

type Few = Int where 0 <= it <= 4

test "finish foretells the night of the last booking" (
  exceptions: List<(Few, Few)>,
  committed: List<(Few, Few, Few)>,
  shut_days: List<Weekday>,
  named: List<(Few, Status)>,
  earlier: List<Few>,
  earliest: Few,
  more: Few,
) {
  capacity = Capacity {
    usual: 2,
    exceptions: Map.of(exceptions, each => (Night(each.0), MoveCount(each.1))),
  }

  loads = Map.of(committed, each => (Night(each.0), Load { moves: each.1, capacity: each.2 }))
  closures = Closures {
    days: Set.of(shut_days.first_items(6)),
    dates: Map.of(named, each => (Night(each.0), each.1)),
  }

  var calendar = Calendar(capacity, loads, closures)
  for night in earlier { _ = calendar.book(night) }

  foretold = calendar.finish(earliest, more + 1)
  expect book_many(edit calendar, earliest, more + 1).last() == foretold
}
