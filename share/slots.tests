pub fn day(text: Str) -> Date { Date.parse(text) else panic("that's no date") }

pub fn hours(start: Int, end: Int) -> Slot { Slot { start: start * 60, end: end * 60 } }

test "one meeting may start just as another ends" {
  expect not hours(9, 10).overlaps(hours(10, 11)) and not hours(10, 11).overlaps(hours(9, 10))
  expect hours(9, 12).overlaps(each(hours(8, 10), hours(10, 11), hours(9, 12), hours(0, 24)))
}

test "a time is reached on its first minute" {
  clock = OfficeTime { today: day("2027-03-01"), minute: 600 }
  expect clock.has_reached(day("2027-03-01"), 600) and clock.has_reached(day("2027-02-28"), 1440)
  expect not clock.has_reached(day("2027-03-01"), 615)
    and not clock.has_reached(day("2027-03-02"), 0)
}

test "a slot that's moved keeps its length, but ends by midnight" {
  expect hours(9, 11).starting_at(14 * 60) == hours(14, 16)
  expect hours(9, 11).starting_at(23 * 60) == hours(23, 24)
}
