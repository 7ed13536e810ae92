// These scenes call the server directly, as anyone could. They start on Monday, March 1, at 9:00.
import tasks
import server/scenarios { TestClient, anonymous, kill, start, wait }
import ../share/requests { tuesdays }
import ../share/room_details { RoomDetails }
import ../share/slots { hours }
import ./helpers/accounts { invited, signed_in }
import ./helpers/bookings { book, plan_for, rooms_in, titled }
import ./helpers/offices { crowd_tuesdays, furnish }
import ./main { play }
import ./rooms

with scenarios

test "a plan works around what's booked, at that time alone" {
  play(() => {
    admin = furnish()
    expect rooms_in(plan_for(admin, tuesdays())) == "Cedar Cedar Cedar Cedar Cedar"
    crowd_tuesdays(admin)
    expect rooms_in(plan_for(admin, tuesdays())) == "Cedar Atrium - Cedar Cedar"
    expect rooms_in(plan_for(admin, tuesdays(head_count: 4))) == "Nook Nook Nook Nook Nook"
    next_hour = Request { ..tuesdays(), slot: hours(11, 12) }
    expect rooms_in(plan_for(admin, next_hour)) == "Cedar Cedar Cedar Cedar Cedar"
  })
}

fn refusal(organizer: TestClient, request: Request) -> Text {
  _ = plan_for(organizer, request) catch e { return e.message }
  ""
}

test "a request that can't be planned is refused, with the reason" {
  play(() => {
    expect refusal(signed_in("admin"), tuesdays()).starts_with("There are no rooms to book yet.")
    admin = furnish()
    expect refusal(admin, tuesdays(head_count: 21)) == "The largest room, Atrium, seats 20."
    expect refusal(admin, tuesdays("2027-03-09", "2027-03-08")).contains("end before it starts")
    expect refusal(admin, tuesdays("2027-03-03", "2027-03-08")).contains("doesn't fall between")
    expect refusal(admin, tuesdays("2027-02-01", "2027-02-28")).contains("too late")
    expect refusal(admin, tuesdays("2027-03-01", "2028-03-01")) == ""
    expect refusal(admin, tuesdays("2027-03-01", "2028-03-02")).contains("up to a year")
    expect refusal(admin, tuesdays("0000-01-01", "9999-12-31")).contains("up to a year")
    expect refusal(admin, tuesdays("9999-12-01", "9999-12-31")).contains("two years ahead")
    expect plan_for(anonymous(), tuesdays()) fails e and e.kind is :signed_out
  })
}

test "a stale plan saves nothing, and comes back as it would be now" {
  play(() => {
    (admin, ann) = (furnish(), invited("ann"))
    seen = plan_for(ann, tuesdays())
    crowd_tuesdays(admin)
    expect ann.send(Server.plans.save(tuesdays(), seen, titled("Sync"))) is :stale(fresh)
      and rooms_in(fresh.plan) == "Cedar Atrium - Cedar Cedar"
    expect rooms_in(plan_for(admin, tuesdays())) == "Cedar Atrium - Cedar Cedar"
  })
}

test "a booking that makes no difference to a plan doesn't make it stale" {
  play(() => {
    admin = furnish()
    seen = plan_for(admin, tuesdays())
    _ = book(admin, "All hands", tuesdays(head_count: 20))
    expect admin.send(Server.plans.save(tuesdays(), seen, titled("Sync"))) is :saved(_)
  })
}

test "a plan goes stale when its first meeting begins" {
  play(() => {
    (admin, mondays) = (furnish(), Request { ..tuesdays(), weekday: 1 })
    seen = plan_for(admin, mondays)
    wait(1h)
    expect admin.send(Server.plans.save(mondays, seen, titled("Sync"))) is :stale(fresh)
      and (seen.placements.size, fresh.plan.placements.size, fresh.begun_count) == (5, 4, 1)
  })
}

test "a plan that the caller has made up, or that has no rooms, isn't saved" {
  play(() => {
    (admin, large) = (furnish(), tuesdays(head_count: 20))
    in_the_atrium = plan_for(admin, large)
    expect admin.send(Server.plans.save(tuesdays(), in_the_atrium, titled("Sync"))) is :stale(_)
    _ = book(admin, "All hands", large)
    expect book(admin, "Party", large) fails e
      and e.message == "No room is free on any of those dates."
  })
}

test "of four people who save the same plan at once, exactly one gets it" {
  play(() => {
    simulate(only: [], () => {
      seen = plan_for(furnish(), tuesdays())
      rivals = ["ann", "bo", "cy", "di"].map(name => invited(name))
      saving = Server.plans.save(tuesdays(), seen, titled("Sync"))
      outcomes = tasks.map_index(rivals.size, i => rivals[i].send(saving))
      expect outcomes.count(outcome => outcome is :saved(_)) == 1
      expect rooms_in(plan_for(rivals[0], tuesdays())) == "Atrium Atrium Atrium Atrium Atrium"
    })
  })
}

test "a series outlasts a crash, and is saved once if it's sent again" {
  play(() => {
    admin = furnish()
    same_call = admin.with_header("idempotency-key", "k1")
    saving = Server.plans.save(tuesdays(), plan_for(admin, tuesdays()), titled("Sync"))
    first = same_call.send(saving)
    kill()
    start([])
    expect first is :saved(_) and same_call.send(saving) == first
    expect rooms_in(plan_for(admin, tuesdays())) == "Atrium Atrium Atrium Atrium Atrium"
  })
}

test "no time is suggested that has begun, or that runs past midnight" {
  play(() => {
    admin = furnish()
    (today, late) = (
      Request { ..tuesdays(), weekday: 1, slot: Slot { start: 570, end: 600 } },
      Request { ..tuesdays(), slot: hours(23, 24) },
    )
    expect admin.send(Server.plans.other_times(today)).map(it => Int(it.start)) == [600, 630, 660]
    expect admin.send(Server.plans.other_times(late)).map(it => Int(it.start)) == [1290, 1320, 1350]
  })
}

test "a time is suggested if a room just fits then, and it's within two hours" {
  play(() => {
    (admin, full) = (furnish(), tuesdays(head_count: 20))
    _ = book(admin, "Training", Request {
      ..tuesdays("2027-03-09", "2027-03-09", 20),
      slot: hours(9, 12),
    })

    expect admin.send(Server.plans.other_times(full)) == [hours(8, 9), hours(12, 13)]
    expect admin.send(Server.plans.preview(full)).vacancies.map(it => it.room.name) == ["Atrium"]
  })
}

test "between equal rooms, the first by name is chosen, whatever its capitals" {
  play(() => {
    admin = furnish()
    admin.send(Server.rooms.add(RoomDetails { name: "birch", seats: 8 }))
    expect plan_for(admin, tuesdays()).usual.name == "birch"
  })
}

test "a later time isn't suggested if it would add today, when no room is free" {
  play(() => {
    (admin, mondays) = (furnish(), Request { ..tuesdays(head_count: 20), weekday: 1 })
    _ = book(admin, "Training", Request { ..mondays, slot: hours(10, 11), until: mondays.from })

    // Today's 9:00 has begun, but 9:30, 10:00 and 10:30 haven't, and they run into the training.
    suggested = admin.send(Server.plans.other_times(Request { ..mondays, slot: hours(9, 10) }))
    expect suggested.map(it => Int(it.start)) == [450, 480, 510]
  })
}
