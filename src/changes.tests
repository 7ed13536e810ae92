// These scenes call the server directly, as anyone could. They start on Monday, March 1, at 9:00.
import calls { Edit, ExportCall }
import tasks
import server/scenarios { TestClient, anonymous, kill, move_clock, start }
import ../share/requests { tuesdays }
import ../share/room_details { RoomDetails }
import ../share/slots { day, hours }
import ./dates
import ./helpers/accounts { invited }
import ./helpers/bookings {
  asking, book, giving_back, half_past_ten, outline, plan_for, retire, rooms_in, titled,
}
import ./helpers/offices { Office, crowd_tuesdays, crowded_office, furnish, quiet_office }
import ./main { play }
import ./plans
import ./rooms
import ./schedule

with scenarios

// Gives the usual room, and then that of each date that isn't given back.
fn Office.rooms_for(self, change: Change) -> Text {
  plan = @review(change).plan
  "{plan.usual.name}: {rooms_in(plan)}"
}

test "a longer run keeps its rooms, unless it's planned afresh" {
  play(() => {
    scene = crowded_office()
    _ = book(scene.bo, "Demo", tuesdays("2027-04-06", "2027-04-06"))
    expect scene.rooms_for(asking(until: "2027-04-13"))
      == "Cedar: Cedar Atrium - Cedar Cedar Atrium Cedar"
    expect scene.rooms_for(asking(until: "2027-04-13", keeps_rooms: false))
      == "Atrium: Atrium Atrium - Atrium Cedar Atrium Atrium"
  })
}

test "the rooms that are being replaced count as free, but only in the change" {
  play(() => {
    scene = crowded_office()
    later = asking(slot: hours(11, 12), from: "2027-03-16")
    expect scene.rooms_for(later) == "Cedar: Cedar Cedar Cedar"
    expect scene.ann.send(Server.changes.preview(scene.sync, later)).vacancies
        .map(it => it.free_dates.size)
      == [3, 3]
    expect scene.ann.send(Server.plans.preview(later.request)).plan.usual.name == "Atrium"
  })
}

test "a room isn't kept if it's now too small, or retired" {
  play(() => {
    scene = crowded_office()
    expect scene.rooms_for(asking(head_count: 8)) == "Cedar: Cedar Atrium - Cedar Cedar"
    expect scene.rooms_for(asking(head_count: 9)) == "Atrium: Atrium Atrium - Atrium -"
    expect scene.rooms_for(asking(head_count: 4)) == "Cedar: Cedar Atrium Nook Cedar Cedar"
    expect scene.rooms_for(asking(head_count: 4, keeps_rooms: false))
      == "Nook: Nook Nook Nook Nook Nook"
    retire(scene.admin, "Cedar")
    expect scene.rooms_for(asking(head_count: 4)) == "Nook: Nook Atrium Nook Nook Nook"
    expect outline(scene.ann, scene.sync) == "Cedar Atrium - Cedar Cedar"
  })
}

test "at another weekday or time, the usual room only wins ties" {
  play(() => {
    scene = crowded_office()
    afternoon = asking(slot: hours(14, 15), head_count: 4)
    expect scene.rooms_for(afternoon) == "Cedar: Cedar Cedar Cedar Cedar Cedar"
    expect scene.rooms_for(Change { ..afternoon, keeps_rooms: false })
      == "Nook: Nook Nook Nook Nook Nook"
    expect scene.rooms_for(asking(slot: Slot { start: 630, end: 675 }, head_count: 4))
      == "Nook: Nook Nook Nook Nook Nook"
    _ = book(scene.admin, "Demo", Request { ..tuesdays(until: "2027-03-04"), weekday: 4 })
    expect scene.rooms_for(asking(weekday: 4)) == "Atrium: Atrium Atrium Atrium Atrium"
  })
}

test "a date that's given back gets no room, and doesn't count toward the usual one" {
  play(() => {
    scene = crowded_office()
    afresh = asking(keeps_rooms: false)
    expect scene.rooms_for(afresh) == "Cedar: Cedar Atrium - Cedar Cedar"

    // Without the 30th, Cedar is free twice, and the Atrium three times.
    scene.ann.send(giving_back(scene.ann, scene.sync, day("2027-03-30")))
    expect scene.rooms_for(afresh) == "Atrium: Atrium Atrium - Atrium"
  })
}

test "suggested times count the series' own rooms as free, and leave out its given-back dates" {
  play(() => {
    scene = crowded_office()
    suggesting = Server.changes.other_times(scene.sync, asking().request)
    expect scene.ann.send(suggesting).map(it => Int(it.start)) == [660, 690, 720]
    expect scene.ann.send(Server.plans.other_times(asking().request)).map(it => Int(it.start))
      == [540, 690, 720]

    // The Atrium is taken from 10 to 11 on the 30th.
    scene.ann.send(giving_back(scene.ann, scene.sync, day("2027-03-30")))
    from_the_23rd = asking(head_count: 9, from: "2027-03-23").request
    expect scene.ann.send(Server.changes.other_times(scene.sync, from_the_23rd))
        .map(it => Int(it.start))
      == [600, 660, 690]
  })
}

test "a review lists what it replaces, and which of those dates it drops" {
  play(() => {
    replaced = crowded_office().review(asking(from: "2027-03-09", until: "2027-03-23")).replaced
    expect replaced.map(it => (it.date.day, it.is_dropped))
      == [(9, false), (16, false), (23, false), (30, true)]
  })
}

fn Office.refusal(self, change: Change) -> Text {
  _ = @review(change) catch e { return e.message }
  ""
}

test "a change starts tomorrow or later, and its limits count from its own From" {
  play(() => {
    scene = crowded_office()
    expect scene.refusal(asking(from: "2027-03-01")) == "A change can't start before tomorrow."
    expect scene.refusal(asking(head_count: 21)) == "The largest room, Atrium, seats 20."
    expect scene.refusal(asking(until: "2028-03-03")) == "A series can run for up to a year."
    expect scene.refusal(asking(until: "2028-03-02")) == ""
    expect scene.refusal(asking(from: "2028-03-01", until: "2029-03-01")) == ""
    expect scene.refusal(asking(from: "2028-03-02", until: "2029-03-02"))
      .contains("two years ahead")
  })
}

test "only its organizer can change a series" {
  play(() => {
    scene = crowded_office()
    previewing = Server.changes.preview(scene.sync, asking())
    saving = Server.changes.save(scene.sync, asking(), scene.review(asking()))
    for other in [scene.bo, scene.mia, scene.admin] {
      expect other.send(Server.changes.opening(scene.sync)) fails e and e.kind is :forbidden
      expect other.send(previewing) fails e and e.kind is :forbidden
      expect other.send(saving) fails e and e.kind is :forbidden
      expect other.send(Server.changes.other_times(scene.sync, asking().request)) fails e
        and e.kind is :forbidden
    }

    expect anonymous().send(previewing) fails e and e.kind is :signed_out
    expect anonymous().send(saving) fails e and e.kind is :signed_out
  })
}

fn Office.days(self) -> List<Int> {
  @ann.send(Server.series.one(@sync)).dates.map(it => Int(it.date.day))
}

// Where and when the Schedule has Ann's series on that date.
fn Office.booking_on(self, date: Str) -> (Text, Slot)? {
  for line in @admin.send(Server.schedule.day(day(date))).rooms {
    if line.bookings.first_where(it => it.series_id == @sync) is some(booking) {
      return (line.room.name, booking.slot)
    }
  }

  none
}

test "a change replaces the dates from its From on, and frees their old time" {
  play(() => {
    (scene, later) = (crowded_office(), asking(slot: hours(11, 12), from: "2027-03-16"))
    scene.save(later)
    kill()
    start([])
    expect scene.ann.send(Server.series.mine()).map(it => (it.id, it.request))
      == [(scene.sync, later.request)]
    expect outline(scene.ann, scene.sync) == "Cedar Atrium Cedar Cedar Cedar"
    expect scene.booking_on("2027-03-09") == ("Atrium", half_past_ten)
    expect scene.booking_on("2027-03-16") == ("Cedar", hours(11, 12))
    expect rooms_in(plan_for(scene.bo, tuesdays("2027-03-23", "2027-03-23"))) == "Cedar"
  })
}

test "a date that isn't in the new run leaves the series, and frees its room" {
  play(() => {
    scene = crowded_office()
    scene.ann.send(giving_back(scene.ann, scene.sync, day("2027-03-30")))
    scene.save(asking(weekday: 4, from: "2027-03-10", until: "2027-03-25"))
    expect scene.days() == [2, 9, 11, 18, 25]
    expect outline(scene.ann, scene.sync) == "Cedar Atrium Cedar Cedar Cedar"
    plan = plan_for(scene.admin, tuesdays("2027-03-23", "2027-03-30"))
    expect rooms_in(plan) == "Cedar Cedar"
    expect scene.ann.send(Server.dates.book(scene.sync, day("2027-03-30"), plan.usual.id)) fails e
      and e.kind is :not_found
  })
}

test "a given-back date stays given back by the same person, and is offered the new time" {
  play(() => {
    (scene, date) = (crowded_office(), day("2027-03-23"))
    scene.mia.send(giving_back(scene.mia, scene.sync, date))
    (head_count, room) = each((Seats(6), "Cedar"), (Seats(9), "Atrium"))
    scene.save(asking(slot: hours(14, 15), head_count: head_count))
    expect outline(scene.ann, scene.sync) == "{room} {room} {room} x {room}"
    shown = copy scene.ann.send(Server.series.one(scene.sync)).dates[3]
    expect shown.standing == :given_back("Mia Park") and shown.offer?.name == room
    scene.ann.send(Server.dates.book(scene.sync, date, shown.offer?.id else ""))
    expect scene.booking_on("2027-03-23") == (room, hours(14, 15))
  })
}

test "an earlier date's offer, and the check on a room's seats, go by its own time and head count" {
  play(() => {
    scene = crowded_office()
    scene.save(asking(slot: hours(14, 15), head_count: 2, from: "2027-03-23"))
    expect scene.ann.send(Server.series.one(scene.sync)).dates[2].offer is none
    [_, cedar, _] = scene.admin.send(Server.rooms.list()) else panic("there are three")
    shrinking =
      Server.rooms.update(cedar.id, Edit.of(cedar.details, RoomDetails { name: "Cedar", seats: 2 }))
    expect scene.admin.send(shrinking) fails e
      and e.message.starts_with("A meeting of 6 has this room on 2027-03-02.")
    move_clock(16 * 24h)
    expect scene.admin.send(shrinking).seats == 2
  })
}

test "a change keeps the series' name and its privacy" {
  play(() => {
    scene = quiet_office()
    layoffs = book(scene.ann, "Layoffs", tuesdays(), is_private: true)
    Office { ..scene, sync: layoffs }.save(asking())
    expect scene.ann.send(Server.series.one(layoffs)).heading.title == "Layoffs"
    expect scene.admin.send(Server.series.one(layoffs)).heading.title == "Private meeting"
  })
}

test "a change is stale if what it replaces differs, even when its plan doesn't" {
  play(() => {
    (scene, thursdays) = (crowded_office(), asking(weekday: 4, from: "2027-03-10"))
    seen = scene.review(thursdays)
    match each("given back", "renewed", "smaller") {
      "given back" => scene.admin.send(giving_back(scene.admin, scene.sync, day("2027-03-23")))
      "renewed" => scene.save(asking(until: "2027-04-06"))
      else => scene.save(asking(head_count: 5))
    }

    before = scene.ann.send(Server.series.one(scene.sync))
    expect scene.ann.send(Server.changes.save(scene.sync, thursdays, seen)) is :stale(fresh)
      and fresh.review.plan == seen.plan
      and fresh.review == scene.review(thursdays)
    expect scene.ann.send(Server.series.one(scene.sync)) == before
  })
}

test "giving back a date before its From doesn't make a change stale" {
  play(() => {
    (scene, later) = (crowded_office(), asking(slot: hours(11, 12), from: "2027-03-16"))
    seen = scene.review(later)
    scene.ann.send(giving_back(scene.ann, scene.sync, day("2027-03-09")))
    expect scene.ann.send(Server.changes.save(scene.sync, later, seen)) is :saved
    expect outline(scene.ann, scene.sync) == "Cedar x Cedar Cedar Cedar"
  })
}

test "a change that has no room on any date isn't saved" {
  play(() => {
    scene = crowded_office()
    change = each(asking(from: "2027-03-16", until: "2027-03-16"), asking(from: "2027-03-30"))
    scene.ann.send(giving_back(scene.ann, scene.sync, day("2027-03-30")))
    expect scene.ann.send(Server.changes.save(scene.sync, change, scene.review(change))) fails e
      and e.message == "No room is free on any of those dates."
    expect outline(scene.ann, scene.sync) == "Cedar Atrium - Cedar x"
  })
}

test "a change from tomorrow is refused if it's saved after midnight" {
  play(() => {
    (scene, change) = (crowded_office(), asking(slot: hours(14, 15)))
    (seen, before) = (scene.review(change), scene.ann.send(Server.series.one(scene.sync)))
    move_clock(15h)
    expect scene.ann.send(Server.changes.save(scene.sync, change, seen)) fails e
      and e.message == "A change can't start before tomorrow."
    expect scene.ann.send(Server.series.one(scene.sync)) == before
  })
}

// Returns the admin, Ann and her series, as in `crowded_office`. The races leave out its hiring,
// since a shorter scene is run in more orders.
fn before_a_race() -> (TestClient, TestClient, Text) {
  (admin, ann) = (furnish(), invited("ann"))
  crowd_tuesdays(admin)
  (admin, ann, book(ann, "Design sync", asking().request))
}

fn saving_as_reviewed(
  organizer: TestClient,
  id: Text,
  change: Change,
) -> ExportCall<ChangeOutcome> {
  Server.changes.save(id, change, organizer.send(Server.changes.preview(id, change)).review)
}

test "of two changes and a plan that want the same room at once, exactly one gets it" {
  play(() => {
    ((_, ann, sync), bo) = (before_a_race(), invited("bo"))
    retro = book(ann, "Retro", Request { ..tuesdays(), slot: hours(8, 9) })
    change = asking(slot: hours(14, 15), head_count: 9)
    (moves, plan) =
      ([sync, retro].map(id => saving_as_reviewed(ann, id, change)), plan_for(bo, change.request))
    are_saved = simulate(only: [], () => tasks.map_index(3, i => match i {
      0 | 1 => ann.send(moves[i]) is :saved
      else => bo.send(Server.plans.save(change.request, plan, titled("Demo"))) is :saved(_)
    }))

    expect are_saved.count(it => it) == 1
    moved = "Atrium Atrium Atrium Atrium Atrium"
    expect outline(bo, sync) == if are_saved[0] { moved } else { "Cedar Atrium - Cedar Cedar" }
    expect outline(bo, retro) == if are_saved[1] { moved } else { "Cedar Cedar Cedar Cedar Cedar" }
  })
}

test "a date that's given back just as a change is saved stays given back" {
  play(() => {
    (admin, ann, sync) = before_a_race()
    moving = saving_as_reviewed(ann, sync, asking(slot: hours(14, 15)))
    giving = giving_back(admin, sync, day("2027-03-23"))
    are_done = simulate(only: [], () => tasks.map_index(2, i => {
      if i == 0 { return ann.send(moving) is :saved }
      admin.send(giving)
      true
    }))

    expect outline(ann, sync)
      == if are_done[0] { "Cedar Cedar Cedar x Cedar" } else { "Cedar Atrium - x Cedar" }
  })
}
