import ./slots { day, hours }

// Tuesdays from 10 to 11, for six people. March 2027 has five, from the 2nd to the 30th.
pub fn tuesdays(
  from: Str = "2027-03-01",
  until: Str = "2027-03-31",
  head_count: Seats = 6,
) -> Request {
  Request { weekday: 2, slot: hours(10, 11), head_count, from: day(from), until: day(until) }
}

fn listed(request: Request) -> List<Text> { request.dates().map(date => "{date}") }

test "a run includes both of its ends" {
  expect listed(tuesdays("2027-03-02", "2027-03-16")) == ["2027-03-02", "2027-03-09", "2027-03-16"]
  expect listed(tuesdays("2027-03-03", "2027-03-15")) == ["2027-03-09"]
  expect listed(tuesdays("2027-03-09", "2027-03-09")) == ["2027-03-09"]
}

test "a run can cross a new year or a leap day" {
  expect listed(tuesdays("2027-12-27", "2028-01-05")) == ["2027-12-28", "2028-01-04"]
  expect listed(tuesdays("2028-02-22", "2028-03-07")) == ["2028-02-22", "2028-02-29", "2028-03-07"]
}

test "a run that's backwards, or misses the weekday, has no dates" {
  expect tuesdays("2027-03-31", "2027-03-01").dates().is_empty()
  expect tuesdays("2027-03-03", "2027-03-08").dates().is_empty()
}
