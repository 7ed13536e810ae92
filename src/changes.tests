// These scenes call the server directly, as anyone could. They start on Monday, March 1, at 9:00.
import server/scenarios { TestClient, anonymous }
import ../share/requests { tuesdays }
import ../share/slots { day, hours }
import ./account { joined }
import ./dates { giving_back, outline }
import ./main { play }
import ./people { invited }
import ./plans { book, crowd_tuesdays, rooms_in }
import ./rooms { furnish }

with scenarios

pub const half_past_ten = Slot { start: 630, end: 690 }

// Ann's series has Cedar, Atrium, no room, Cedar and Cedar, on the Tuesdays in March at 10:30.
pub data Office { admin: TestClient, ann: TestClient, id: Text }

pub fn office() -> Office {
  (admin, ann) = (furnish(), joined("ann"))
  crowd_tuesdays(admin)
  Office { admin, ann, id: book(ann, "Sync", Request { ..tuesdays(), slot: half_past_ten }) }
}

// What's left out is as "Change" opens for that series.
pub fn asking(
  weekday: Int = 2,
  slot: Slot = half_past_ten,
  head_count: Seats = 6,
  from: Str = "2027-03-02",
  until: Str = "2027-03-31",
  keeps_rooms: Bool = true,
) -> Change {
  Change { request: Request { ..tuesdays(from, until, head_count), weekday, slot }, keeps_rooms }
}

pub fn Office.review(self, change: Change) -> Review {
  @ann.send(Server.changes.preview(@id, change)).review
}

// Gives the usual room, and then that of each date that isn't given back.
fn Office.rooms_for(self, change: Change) -> Text {
  plan = @review(change).plan
  "{plan.usual.name}: {rooms_in(plan)}"
}

pub fn Office.retire(self, name: Str) {
  room = @admin.send(Server.rooms.list()).first_where(it => it.details.name == name)
  @admin.send(Server.rooms.set_retired(room?.id else panic("it isn't listed"), true))
}

test "a longer run keeps its rooms, unless it's planned afresh" {
  play(() => {
    scene = office()
    _ = book(joined("bo"), "Demo", tuesdays("2027-04-06", "2027-04-06"))
    expect scene.rooms_for(asking(until: "2027-04-13"))
      == "Cedar: Cedar Atrium - Cedar Cedar Atrium Cedar"
    expect scene.rooms_for(asking(until: "2027-04-13", keeps_rooms: false))
      == "Atrium: Atrium Atrium - Atrium Cedar Atrium Atrium"
  })
}

test "the rooms that are being replaced count as free, but only in the change" {
  play(() => {
    scene = office()
    later = asking(slot: hours(11, 12), from: "2027-03-16")
    expect scene.rooms_for(later) == "Cedar: Cedar Cedar Cedar"
    expect scene.ann.send(Server.changes.preview(scene.id, later)).vacancies
        .map(it => it.free_dates.size)
      == [3, 3]
    expect scene.ann.send(Server.plans.preview(later.request)).plan.usual.name == "Atrium"
  })
}

test "a room isn't kept if it's now too small, or retired" {
  play(() => {
    scene = office()
    expect scene.rooms_for(asking(head_count: 8)) == "Cedar: Cedar Atrium - Cedar Cedar"
    expect scene.rooms_for(asking(head_count: 9)) == "Atrium: Atrium Atrium - Atrium -"
    expect scene.rooms_for(asking(head_count: 4)) == "Cedar: Cedar Atrium Nook Cedar Cedar"
    expect scene.rooms_for(asking(head_count: 4, keeps_rooms: false))
      == "Nook: Nook Nook Nook Nook Nook"
    scene.retire("Cedar")
    expect scene.rooms_for(asking(head_count: 4)) == "Nook: Nook Atrium Nook Nook Nook"
    expect outline(scene.ann, scene.id) == "Cedar Atrium - Cedar Cedar"
  })
}

test "at another weekday or time, the usual room only wins ties" {
  play(() => {
    scene = office()
    afternoon = asking(slot: hours(14, 15), head_count: 4)
    expect scene.rooms_for(afternoon) == "Cedar: Cedar Cedar Cedar Cedar Cedar"
    expect scene.rooms_for(Change { ..afternoon, keeps_rooms: false })
      == "Nook: Nook Nook Nook Nook Nook"
    expect scene.rooms_for(asking(slot: Slot { start: 630, end: 675 }, head_count: 4))
      == "Nook: Nook Nook Nook Nook Nook"
    _ = book(scene.admin, "Demo", Request { ..tuesdays(until: "2027-03-04"), weekday: 4 })
    expect scene.rooms_for(asking(weekday: 4)) == "Atrium: Atrium Atrium Atrium Atrium"
  })
}

test "a date that's given back gets no room, and doesn't count toward the usual one" {
  play(() => {
    scene = office()
    afresh = asking(keeps_rooms: false)
    expect scene.rooms_for(afresh) == "Cedar: Cedar Atrium - Cedar Cedar"

    // Without the 30th, Cedar is free twice, and the Atrium three times.
    scene.ann.send(giving_back(scene.ann, scene.id, day("2027-03-30")))
    expect scene.rooms_for(afresh) == "Atrium: Atrium Atrium - Atrium"
  })
}

test "a review lists what it replaces, and which of those dates it drops" {
  play(() => {
    replaced = office().review(asking(from: "2027-03-09", until: "2027-03-23")).replaced
    expect replaced.map(it => (it.date.day, it.is_dropped))
      == [(9, false), (16, false), (23, false), (30, true)]
  })
}

fn Office.refusal(self, change: Change) -> Text {
  _ = @review(change) catch e { return e.message }
  ""
}

test "a change starts tomorrow or later, and its limits count from its own From" {
  play(() => {
    scene = office()
    expect scene.refusal(asking(from: "2027-03-01")) == "A change can't start before tomorrow."
    expect scene.refusal(asking(head_count: 21)) == "The largest room, Atrium, seats 20."
    expect scene.refusal(asking(until: "2028-03-03")) == "A series can run for up to a year."
    expect scene.refusal(asking(until: "2028-03-02")) == ""
    expect scene.refusal(asking(from: "2028-03-01", until: "2029-03-01")) == ""
    expect scene.refusal(asking(from: "2028-03-02", until: "2029-03-02"))
      .contains("two years ahead")
  })
}

test "only its organizer can change a series" {
  play(() => {
    scene = office()
    previewing = Server.changes.preview(scene.id, asking())
    for other in [joined("bo"), invited("mia", :staff).0, scene.admin] {
      expect other.send(previewing) fails e and e.kind is :forbidden
    }

    expect anonymous().send(previewing) fails e and e.kind is :signed_out
  })
}
