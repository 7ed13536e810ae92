// Compares the server with a slow, plain room book, over generated runs of bookings and changes.
// The model shares no code with the planner, and goes hour by hour.
import time
import server/scenarios { TestClient }
import ../share/requests { Change, Request }
import ../share/room_details { RoomDetails }
import ../share/slots { day, hours }
import ./changes
import ./helpers/bookings { book, giving_back, outline, retire, rooms_in }
import ./helpers/offices { furnish }
import ./main { play }
import ./rooms
import ./series

type Week = Int where 0 <= it <= 4
type Hour = Int where 9 <= it <= 11
type Length = Int where 1 <= it <= 2
type Round = Int where 0 <= it <= 7
type HeadCount = Int where 3 <= it <= 9

data Wish { first_week: Week, more_weeks: Week, hour: Hour, length: Length, head_count: HeadCount }
type Step = ask(Wish) | give_back(u8)

// `offset` is in days from Tuesday, March 2. `room` is "-" if the date was left over, and "x" if it
// was given back.
data Entry { series_id: Text, offset: Int, hours: List<Int>, head_count: Int, room: Text }

// In order of size, and then of name.
const model_rooms: [(Str, Int)] = [("Nook", 4), ("Birch", 8), ("Cedar", 8), ("Atrium", 20)]

fn Wish.days(self, weekday: Int) -> List<Int> {
  List.filled_by(@more_weeks + 1, i => 7 * (@first_week + i) + weekday - 2)
}

fn Wish.hours(self) -> List<Int> { List.filled_by(@length, i => @hour + i) }

fn date_at(offset: Int) -> time.Date { day("2027-03-02").plus_days(offset) else panic("it's near") }

fn Wish.request(self, weekday: Int = 2) -> Request {
  Request {
    weekday,
    slot: hours(@hour, @hour + @length),
    head_count: @head_count,
    from: date_at(7 * @first_week),
    until: date_at(7 * (@first_week + @more_weeks) + weekday - 2),
  }
}

fn Wish.entry(self, series_id: Str, offset: Int, room: Str) -> Entry {
  Entry { series_id, offset, hours: @hours(), head_count: @head_count, room }
}

fn is_free(entries: [Entry], room: Str, offset: Int, wish: Wish) -> Bool {
  wish.hours().all(
    hour => not entries.any(it => it.room == room and it.offset == offset and it.hours.has(hour))
  )
}

// The earliest of the rooms wins a tie.
fn most_free(entries: [Entry], rooms: [Text], days: [Int], wish: Wish) -> Text {
  var best = "", most = -1
  for room in rooms {
    free_count = days.count(offset => is_free(entries, room, offset, wish))
    if free_count > most { (best, most) = (room, free_count) }
  }

  best
}

fn first_free(entries: [Entry], rooms: [Text], offset: Int, wish: Wish) -> Text {
  rooms.first_where(room => is_free(entries, room, offset, wish)) else "-"
}

// Leaves each of the larger rooms taken in a different week, so that later plans have gaps with a
// choice of rooms to fill them. Generated steps seldom get there by themselves.
const opening: List<Step> = [
  :ask(Wish { first_week: 0, more_weeks: 0, hour: 9, length: 2, head_count: 6 }),
  :ask(Wish { first_week: 0, more_weeks: 1, hour: 9, length: 2, head_count: 6 }),
  :ask(Wish { first_week: 2, more_weeks: 0, hour: 9, length: 2, head_count: 9 }),
  :give_back(1),
  :ask(Wish { first_week: 0, more_weeks: 2, hour: 9, length: 1, head_count: 6 }),
]

// What a series was last asked for, and the usual room that it got.
data Asked { id: Text, wish: Wish, weekday: Int, usual: Text }

data Model { entries: List<Entry> = [], series: List<Asked> = [], retired: List<Text> = [] }

fn Model.fitting(self, wish: Wish) -> List<Text> {
  model_rooms
    .filter(room => room.1 >= wish.head_count and not @retired.has(room.0))
    .map(room => Text(room.0))
}

fn Model.ask(edit self, admin: TestClient, wish: Wish) {
  (fitting, days) = (@fitting(wish), wish.days(2))
  usual = most_free(@entries, fitting, days, wish)
  expected = days.map(offset => first_free(@entries, [usual] + fitting, offset, wish))
  if expected.all(room => room == "-") {
    expect book(admin, "Sync", wish.request()) fails e and e.message.starts_with("No room")
    return
  }

  series_id = book(admin, "Sync", wish.request())
  @series.push(Asked { id: series_id, wish, weekday: 2, usual })
  for i, offset in days { @entries.push(wish.entry(series_id, offset, expected[i])) }
}

fn Model.give_back(edit self, admin: TestClient, number: u8) {
  if @entries.is_empty() { return }
  edit entry = @entries[Int(number) % @entries.size]
  if entry.room is "-" | "x" { return }
  admin.send(giving_back(admin, entry.series_id, date_at(entry.offset)))
  entry.room = "x"
}

fn Model.take_step(edit self, admin: TestClient, step: Step) {
  match step {
    :ask(wish) => @ask(admin, wish)
    :give_back(number) => @give_back(admin, number)
  }
}

// A time that's drawn at random is seldom the series' own, which is when it keeps most.
data Rewish { number: u8, wish: Wish, is_same_time: Bool, is_wednesday: Bool, keeps_rooms: Bool }

fn Model.change(edit self, admin: TestClient, rewish: Rewish) {
  position = Int(rewish.number) % @series.size
  was = copy @series[position]
  var wish = copy rewish.wish
  if rewish.is_same_time { (wish.hour, wish.length) = (was.wish.hour, was.wish.length) }
  weekday = if rewish.is_wednesday { 3 } else { 2 }
  replaced = @entries.filter(it => it.series_id == was.id and it.offset >= 7 * wish.first_week)
  others = @entries.filter(it => not replaced.has(it))
  given_back =
    wish.days(weekday).filter(offset => replaced.any(it => it.offset == offset and it.room == "x"))
  (fitting, days) = (@fitting(wish), wish.days(weekday).filter(it => not given_back.has(it)))

  var usual = most_free(others, fitting, days, wish)
  if rewish.keeps_rooms and fitting.has(was.usual) {
    stays = weekday == was.weekday and wish.hours() == was.wish.hours()
    usual = if stays { was.usual } else { most_free(others, [was.usual] + fitting, days, wish) }
  }

  expected = days.map(offset => {
    kept = replaced.first_where(
      it => it.offset == offset and it.hours == wish.hours() and fitting.has(it.room)
    )
    if rewish.keeps_rooms and kept is some(entry) { return copy entry.room }
    first_free(others, [usual] + fitting, offset, wish)
  })

  change = Change { request: wish.request(weekday), keeps_rooms: rewish.keeps_rooms }
  review = admin.send(Server.changes.preview(was.id, change)).review
  expect review.plan.usual.name == usual and rooms_in(review.plan) == expected.join(" ")
  if expected.all(room => room == "-") {
    expect admin.send(Server.changes.save(was.id, change, review)) fails e
      and e.message.starts_with("No room")
    return
  }

  expect admin.send(Server.changes.save(was.id, change, review)) is :saved
  @series[position] = Asked { id: was.id, wish, weekday, usual }
  @entries = others + given_back.map(offset => wish.entry(was.id, offset, "x"))
  for i, offset in days { @entries.push(wish.entry(was.id, offset, expected[i])) }
}

fn Model.expect_stored(self, admin: TestClient) {
  for asked in @series {
    shown = admin.send(Server.series.one(asked.id))
    entries = @entries.filter(it => it.series_id == asked.id).sorted_by(it => it.offset)
    expect outline(admin, asked.id) == entries.map(it => it.room).join(" ")
    expect shown.usual.name == asked.usual and shown.request == asked.wish.request(asked.weekday)
    expect shown.dates.map(it => (it.date, it.slot, Int(it.head_count))) == entries.map(
      it => (date_at(it.offset), hours(it.hours[0], it.hours[0] + it.hours.size), it.head_count)
    )
  }
}

fn furnish_with_birch() -> TestClient {
  admin = furnish()
  admin.send(Server.rooms.add(RoomDetails { name: "Birch", seats: 8 }))
  admin
}

test "the server books what a plain room book would" (steps: [Step; 12]) with scenarios {
  set_time_limit(2m)
  play(() => {
    admin = furnish_with_birch()
    var model = Model {}
    for step in opening + steps { model.take_step(admin, step) }
    model.expect_stored(admin)
  })
}

test "the server changes a series as a plain room book would" (
  rounds: [(Step, Rewish); 8],
  retires_birch_in: Round?,
) with scenarios {
  set_time_limit(2m)
  play(() => {
    admin = furnish_with_birch()
    var model = Model {}
    for step in opening { model.take_step(admin, step) }
    for i, (step, rewish) in rounds {
      if retires_birch_in == i {
        retire(admin, "Birch")
        model.retired.push("Birch")
      }

      model.take_step(admin, step)
      model.change(admin, rewish)
    }

    model.expect_stored(admin)
  })
}
