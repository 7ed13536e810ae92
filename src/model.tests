// Compares the server with a slow, plain room book, over generated runs of bookings. The model
// shares no code with the planner, and goes hour by hour.
import time
import server/scenarios
import ../share/requests { Request }
import ../share/room_details { RoomDetails }
import ../share/slots { day, hours }
import ./dates { giving_back, outline }
import ./main { play }
import ./plans { book }
import ./rooms { furnish }

type Week = Int where 0 <= it <= 4
type Hour = Int where 9 <= it <= 11
type Length = Int where 1 <= it <= 2
type HeadCount = Int where 3 <= it <= 9

data Wish { first_week: Week, more_weeks: Week, hour: Hour, length: Length, head_count: HeadCount }
type Step = ask(Wish) | give_back(u8)

// `room` is "-" if the date was left over, and "x" if it was given back.
data Entry { series_id: Text, week: Int, hours: List<Int>, room: Text }

// In order of size, and then of name.
const model_rooms: [(Str, Int)] = [("Nook", 4), ("Birch", 8), ("Cedar", 8), ("Atrium", 20)]

fn Wish.weeks(self) -> List<Int> { List.filled_by(@more_weeks + 1, i => @first_week + i) }
fn Wish.hours(self) -> List<Int> { List.filled_by(@length, i => @hour + i) }

fn tuesday(week: Int) -> time.Date {
  day("2027-03-02").plus_days(7 * week) else panic("it's near")
}

fn Wish.request(self) -> Request {
  Request {
    weekday: 2,
    slot: hours(@hour, @hour + @length),
    head_count: @head_count,
    from: tuesday(@first_week),
    until: tuesday(@first_week + @more_weeks),
  }
}

fn is_free(entries: [Entry], room: Str, week: Int, wish: Wish) -> Bool {
  wish.hours()
    .all(hour => not entries.any(it => it.room == room and it.week == week and it.hours.has(hour)))
}

fn expected_rooms(entries: [Entry], wish: Wish) -> List<Text> {
  fitting = model_rooms.filter(room => room.1 >= wish.head_count).map(room => Text(room.0))
  var usual = "", most_free = -1
  for room in fitting {
    free_count = wish.weeks().count(week => is_free(entries, room, week, wish))
    if free_count > most_free { (usual, most_free) = (room, free_count) }
  }

  var preferred: List<Text> = [usual]
  preferred.extend(fitting)
  wish.weeks()
    .map(week => preferred.first_where(room => is_free(entries, room, week, wish)) else "-")
}

// Leaves each of the larger rooms taken in a different week, so that later plans have gaps with a
// choice of rooms to fill them. Generated steps seldom get there by themselves.
const opening: List<Step> = [
  :ask(Wish { first_week: 0, more_weeks: 0, hour: 9, length: 2, head_count: 6 }),
  :ask(Wish { first_week: 0, more_weeks: 1, hour: 9, length: 2, head_count: 6 }),
  :ask(Wish { first_week: 2, more_weeks: 0, hour: 9, length: 2, head_count: 9 }),
  :give_back(1),
  :ask(Wish { first_week: 0, more_weeks: 2, hour: 9, length: 1, head_count: 6 }),
]

test "the server books what a plain room book would" (steps: [Step; 12]) with scenarios {
  set_time_limit(2m)
  play(() => {
    admin = furnish()
    admin.send(Server.rooms.add(RoomDetails { name: "Birch", seats: 8 }))
    var entries = List<Entry>()
    for step in opening + steps {
      match step {
        :ask(wish) => {
          expected = expected_rooms(entries, wish)
          if expected.all(room => room == "-") {
            expect book(admin, "Sync", wish.request()) fails e and e.message.starts_with("No room")
            continue
          }

          series_id = book(admin, "Sync", wish.request())
          for i, week in wish.weeks() {
            entries.push(Entry { series_id, week, hours: wish.hours(), room: expected[i] })
          }
        }
        :give_back(number) => {
          if entries.is_empty() { continue }
          edit entry = entries[Int(number) % entries.size]
          if entry.room is "-" | "x" { continue }
          admin.send(giving_back(admin, entry.series_id, tuesday(entry.week)))
          entry.room = "x"
        }
      }
    }

    for id in Set.of(entries.map(it => it.series_id)) {
      expect outline(admin, id)
        == entries.filter(it => it.series_id == id).map(it => it.room).join(" ")
    }
  })
}
