fn on_day(number: Int) -> Moment { Moment.epoch() + day * number }

test "notice runs from the last replacement, whatever order they're listed in" {
  expect deadline([some(on_day(3)), some(on_day(20)), some(on_day(7))], 30) == on_day(50)
  expect deadline([some(on_day(7)), some(on_day(7))], 1) == on_day(8)
  expect deadline([some(on_day(1_000_000))], 730) == on_day(1_000_730)
}

test "one missing replacement means no deadline" {
  expect deadline([some(on_day(3)), none], 30) is none
  expect deadline([none, some(on_day(3))], 30) is none
}

test "a team has notice left until the very moment of its deadline" {
  end = on_day(30)
  expect standing(end, none, end - 1ms) == :running(end)
  expect standing(end, none, end) == :expired(end)
  expect standing(none, none, on_day(9_999)) == :waiting
}

test "a team that has moved isn't waiting, even if it never had a deadline" {
  expect standing(none, on_day(2), on_day(3)) == :moved(on_day(2))
}

test "the earliest shutdown is the last deadline that's still ahead" {
  (early, late) = (Standing.running(on_day(5)), Standing.running(on_day(9)))
  expect outlook([early, late, early, :moved(on_day(20))]) == :not_before(on_day(9))
  expect outlook([late, :waiting]) == :no_date
  expect outlook([Standing.expired(on_day(1)), :moved(on_day(2))]) == :any_time
  expect outlook([]) == :any_time
}

test "a day that has begun counts as a day left" {
  expect days_left(on_day(30), on_day(0)) == 30
  expect days_left(on_day(30), on_day(0) + 1s) == 30
  expect days_left(on_day(30), on_day(30) - 1s) == 1
  expect days_left(on_day(30), on_day(40)) == 0
}
