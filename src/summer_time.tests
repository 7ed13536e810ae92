// Series that cross a change of the clocks. In 2027, Berlin goes from an hour ahead of UTC to two
// on Sunday, March 28, and back on Sunday, October 31, each time at 1:00 UTC.
import calls { Edit }
import time
import server/scenarios { TestClient, checkpoint, move_clock }
import ../share/requests { Request, tuesdays }
import ../share/room_details { RoomDetails }
import ../share/slots { Slot, day, hours }
import ./dates
import ./helpers/accounts { signed_in }
import ./helpers/bookings { book, outline, plan_for, rooms_in }
import ./helpers/offices { furnish }
import ./main { play }
import ./office
import ./rooms
import ./schedule
import ./series

with scenarios

fn office_in_berlin() -> TestClient {
  admin = furnish()
  _ = admin.send(Server.office.set_time_zone(Edit<Text?>.of(none, "Europe/Berlin")))
  admin
}

// Sets the server's clock to a time in UTC. Returns the admin, whose session may have run out.
fn move_to(date: Str, utc_time: Str) -> TestClient {
  moment = time.parse("{date}T{utc_time}:00Z") else panic("that's no time")
  move_clock(Duration.from_ms(moment.ms() - checkpoint().at))
  signed_in("admin")
}

fn progress(viewer: TestClient, series_id: Str) -> Text {
  viewer.send(Server.series.one(series_id)).dates
    .map(it => {
      if it.is_over { "over" } else if it.has_begun { "begun" } else { "ahead" }
    })
    .join(" ")
}

test "a 10:00 meeting stays at 10:00 when the clocks go forward or back" {
  play(() => {
    (first, first_start, second, (just_before, start, end)) = each(
      ("2027-03-23", "09:00", "2027-03-30", ("07:59", "08:00", "09:00")),
      ("2027-10-26", "08:00", "2027-11-02", ("08:59", "09:00", "10:00")),
    )
    admin = office_in_berlin()
    sync = book(admin, "Sync", tuesdays(first, second))
    for date in [first, second] {
      booked = admin.send(Server.schedule.day(day(date))).rooms.flat_map(it => it.bookings)
      expect booked.map(it => it.slot) == [hours(10, 11)]
    }

    // It holds Cedar for that hour alone, on both sides of the change.
    for (hour, rooms) in [(9, "Cedar Cedar"), (10, "Atrium Atrium"), (11, "Cedar Cedar")] {
      request = Request { ..tuesdays(first, second), slot: hours(hour, hour + 1) }
      expect rooms_in(plan_for(admin, request)) == rooms
    }

    expect progress(move_to(first, first_start), sync) == "begun ahead"
    expect progress(move_to(second, just_before), sync) == "over ahead"
    expect progress(move_to(second, start), sync) == "over begun"
    expect progress(move_to(second, end), sync) == "over over"
  })
}

// From 2:15 to 2:45, which the clocks skip in March and show twice in October.
fn small_hours(from: Str, until: Str) -> Request {
  Request { ..tuesdays(from, until), weekday: 7, slot: Slot { start: 135, end: 165 } }
}

test "a meeting in the hour that's skipped is over once the clocks have gone forward" {
  play(() => {
    shift = book(office_in_berlin(), "Night shift", small_hours("2027-03-21", "2027-04-04"))
    expect progress(move_to("2027-03-28", "00:59"), shift) == "over ahead ahead"
    admin = move_to("2027-03-28", "01:00")
    expect progress(admin, shift) == "over over ahead"
    admin.send(Server.dates.give_back_rest(shift))
    expect outline(admin, shift) == "Cedar Cedar x"
  })
}

test "a meeting in the hour that's repeated happens once, and its time can't be booked again" {
  play(() => {
    request = small_hours("2027-10-31", "2027-11-07")
    shift = book(office_in_berlin(), "Night shift", request)
    expect progress(move_to("2027-10-31", "00:45"), shift) == "over ahead"
    admin = move_to("2027-10-31", "01:00")
    expect progress(admin, shift) == "over ahead"
    expect rooms_in(plan_for(admin, request)) == "Atrium"
    expect progress(move_to("2027-10-31", "01:45"), shift) == "over ahead"
  })
}

test "a room that's shrunk once its meeting is over isn't needed again when the clocks go back" {
  play(() => {
    shift = book(office_in_berlin(), "Night shift", small_hours("2027-10-31", "2027-10-31"))
    admin = move_to("2027-10-31", "00:50")
    cedar = copy admin.send(Server.rooms.list())[1]
    shrinking = Edit.of(cedar.details, RoomDetails { name: "Cedar", seats: 5 })
    _ = admin.send(Server.rooms.update(cedar.id, shrinking))
    expect progress(move_to("2027-10-31", "01:00"), shift) == "over"
  })
}

test "ending a series spares a meeting that began before the clocks went back" {
  play(() => {
    until_four = Slot { start: 135, end: 240 }
    request = Request { ..small_hours("2027-10-31", "2027-11-07"), slot: until_four }
    shift = book(office_in_berlin(), "Night shift", request)
    admin = move_to("2027-10-31", "01:00")
    admin.send(Server.dates.give_back_rest(shift))
    expect outline(admin, shift) == "Cedar x"
  })
}
