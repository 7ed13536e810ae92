import calls { Edit, ExportCall }
import server/scenarios { TestClient, anonymous, kill, start, wait }
import ../share/requests { Request, tuesdays }
import ../share/slots { day }
import ./helpers/accounts { invited }
import ./helpers/bookings { book, giving_back, outline, plan_for, rooms_in }
import ./helpers/offices { crowd_tuesdays, furnish }
import ./main { play }
import ./office
import ./series

with scenarios

fn refusal(caller: TestClient, call: ExportCall<()>) -> Text {
  caller.send(call) catch e { return e.message }
  ""
}

test "giving back a date frees just that date, and leaves the rest where they were" {
  play(() => {
    (admin, ann) = (furnish(), invited("ann"))
    hiring = book(admin, "Hiring", tuesdays("2027-03-09", "2027-03-09"))
    _ = book(admin, "Audit", tuesdays("2027-03-30", "2027-03-30", 15))
    sync = book(ann, "Sync", tuesdays())

    // Cedar is now free on the 9th, so planning the series afresh would move that date.
    admin.send(giving_back(admin, hiring, day("2027-03-09")))
    ann.send(giving_back(ann, sync, day("2027-03-30")))
    kill()
    start([])
    expect outline(ann, sync) == "Cedar Atrium Cedar Cedar x"
    expect rooms_in(plan_for(admin, tuesdays())) == "Atrium Cedar Atrium Atrium Cedar"
  })
}

test "a manager can give back someone's dates, and a colleague or a visitor can't" {
  play(() => {
    (_, ann, bo, mia) = (furnish(), invited("ann"), invited("bo"), invited("mia", :staff))
    sync = book(ann, "Sync", tuesdays())
    giving = each(giving_back(ann, sync, day("2027-03-02")), Server.dates.give_back_rest(sync))
    expect refusal(bo, giving) == "That isn't your series."
    expect anonymous().send(giving) fails e and e.kind is :signed_out
    mia.send(giving)
    expect ann.send(Server.series.one(sync)).dates[0].standing == :given_back("mia")
  })
}

test "only a date that has a room can be given back" {
  play(() => {
    admin = furnish()
    crowd_tuesdays(admin)
    sync = book(admin, "Sync", tuesdays())
    admin.send(giving_back(admin, sync, day("2027-03-02")))
    for date in ["2027-03-02", "2027-03-16"] {
      expect refusal(admin, giving_back(admin, sync, day(date))).contains("no room to give back")
    }

    expect refusal(admin, giving_back(admin, sync, day("2027-03-03"))).contains("doesn't meet")
    expect refusal(admin, Server.dates.give_back("?", day("2027-03-02"), "?"))
      == "There's no such series."
  })
}

test "ending a series spares a meeting that's under way, and one that's over stays as it was" {
  play(() => {
    admin = furnish()
    sync = book(admin, "Sync", Request { ..tuesdays(), weekday: 1 })
    other = book(admin, "Other", tuesdays())
    wait(90m)
    admin.send(Server.dates.give_back_rest(sync))
    expect outline(admin, sync) == "Cedar x x x x"
    expect outline(admin, other) == "Cedar Cedar Cedar Cedar Cedar"
    wait(30m)
    expect refusal(admin, giving_back(admin, sync, day("2027-03-01")))
      == "That meeting is already over."
  })
}

// The call that accepts what's on offer for the series' date at this position.
fn accepting(organizer: TestClient, id: Str, position: Int) -> ExportCall<()> {
  shown = copy organizer.send(Server.series.one(id)).dates[position]
  Server.dates.book(id, shown.date, shown.offer?.id else panic("nothing is on offer"))
}

test "an offer that has gone stale books nothing" {
  play(() => {
    admin = furnish()
    sync = book(admin, "Sync", tuesdays())
    admin.send(giving_back(admin, sync, day("2027-03-02")))
    cedar = accepting(admin, sync, 0)
    _ = book(admin, "Hiring", tuesdays("2027-03-02", "2027-03-02"))
    expect refusal(admin, cedar).ends_with("the room on offer is now Atrium.")
    _ = book(admin, "Board", tuesdays("2027-03-02", "2027-03-02"))
    expect refusal(admin, cedar).ends_with("no room is free then any more.")
    expect outline(admin, sync) == "x Cedar Cedar Cedar Cedar"
  })
}

test "a date is offered its usual room before a smaller one, and only its organizer can accept" {
  play(() => {
    (admin, ann) = (furnish(), invited("ann"))
    _ = book(admin, "Hiring", tuesdays("2027-03-09", "2027-03-09"))
    sync = book(ann, "Sync", tuesdays())
    ann.send(giving_back(ann, sync, day("2027-03-02")))
    booking = accepting(ann, sync, 0)
    expect refusal(admin, booking) == "That isn't your series."
    ann.send(booking)
    expect outline(ann, sync) == "Atrium Atrium Atrium Atrium Atrium"
    expect refusal(ann, booking) == "That date already has a room."
  })
}

test "an offer lapses when the meeting begins, by the office's clock" {
  play(() => {
    admin = furnish()
    sync = book(admin, "Sync", Request { ..tuesdays(), weekday: 1 })
    admin.send(giving_back(admin, sync, day("2027-03-01")))
    booking = accepting(admin, sync, 0)
    _ = admin.send(Server.office.set_time_zone(Edit<Text?>.of(none, "Europe/Berlin")))
    expect refusal(admin, booking) == "It's too late to book that date."
    expect admin.send(Server.series.one(sync)).dates[0].offer is none
  })
}
