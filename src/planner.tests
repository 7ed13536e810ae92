fn march(day: Int) -> Date { Date.of(2027, 3, day) else panic("March has no such day") }

fn vacancy(name: Str, seats: Int, free_days: [Int]) -> Vacancy {
  Vacancy { room: RoomLabel { id: name, name, seats }, free_dates: free_days.map(march) }
}

// Plans March 1 to 4 for six people, and gives the usual room and then each date's.
fn outline(vacancies: [Vacancy]) -> Text {
  made = place(vacancies, 6, [1, 2, 3, 4].map(march)) else return "nothing fits"
  "{made.usual.name}: {made.placements.map(it => it.room?.name else "-").join(" ")}"
}

test "the room that's free most often is the usual one, and the smallest fills its gaps" {
  vacancies = [
    vacancy("Hall", 40, [3]),
    vacancy("Oak", 12, [1, 2]),
    vacancy("Nook", 5, [1, 2, 3, 4]),
    vacancy("Elm", 6, [3]),
  ]
  expect outline(vacancies) == "Oak: Oak Oak Elm -"
}

test "a series stays in its usual room when a smaller one is free too" {
  expect outline([vacancy("Elm", 6, [1, 2, 3]), vacancy("Oak", 12, [1, 2, 3, 4])])
    == "Oak: Oak Oak Oak Oak"
}

test "a tie goes to the smaller room, and then to the first" {
  expect outline([vacancy("Oak", 12, [1, 2]), vacancy("Elm", 6, [3, 4])]) == "Elm: Oak Oak Elm Elm"
  expect outline([vacancy("Ash", 6, [1]), vacancy("Elm", 6, [2]), vacancy("Fir", 6, [2])])
    == "Ash: Ash Elm - -"
}

test "every date is left over if the rooms are all taken, and there's no plan if none fits" {
  expect outline([vacancy("Oak", 12, [])]) == "Oak: - - - -"
  expect outline([vacancy("Nook", 5, [1, 2, 3, 4])]) == "nothing fits"
  expect outline([]) == "nothing fits"
}
