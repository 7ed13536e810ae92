import test_tabs { css }
import server/scenarios { anonymous, wait }
import ../share/requests { Request, tuesdays }
import ./helpers/accounts { invited, signed_in }
import ./helpers/bookings { book, outline, plan_for, titled }
import ./helpers/offices { furnish }
import ./main { play }
import ./plans

test "a manager adds a room, and is told of each mistake" with scenarios, test_tabs {
  play(() => {
    tab = furnish().open_tab("/rooms")
    tab.click("Add a room")
    tab.type("Name", " CEDAR")
    tab.type("Number of seats", "5000")
    tab.click("Add room")
    expect tab.is_visible("Enter a number from 1 to 1,000.")
    tab.type("Number of seats", "6")
    tab.click("Add room")
    expect tab.is_visible("There's already a room called Cedar.")
    tab.type("Name", "Birch")
    tab.click("Add room")
    expect tab.texts(css("tbody tr > :nth-child(1)")) == ["Nook", "Birch", "Cedar", "Atrium"]
    expect tab.texts(css("tbody tr > :nth-child(2)")) == ["4", "6", "8", "20"]
  })
}

test "an employee can't add a room, and a visitor can't see any" with scenarios, test_tabs {
  play(() => {
    ann = invited("ann")
    tab = ann.open_tab("/rooms")
    expect tab.is_visible("No rooms have been listed yet.") and not tab.is_visible("Add a room")
    expect ann.send(Server.rooms.add(RoomDetails { name: "Mine", seats: 1 })) fails e
      and e.kind is :forbidden
    expect anonymous().send(Server.rooms.list()) fails e and e.kind is :signed_out
  })
}

test "a room can't be made too small for a meeting that has it" with scenarios, test_tabs {
  play(() => {
    admin = furnish()
    sync = book(admin, "Sync", tuesdays("2027-03-08", "2027-03-21"))
    tab = admin.open_tab("/rooms")
    expect tab.texts(css("tbody tr > :nth-child(4)")) == ["0", "2", "0"]
    tab.click("Change Cedar")
    tab.click("Edit")
    tab.type("Name", "Oak")
    tab.type("Number of seats", "5")
    tab.click("Save")
    expect tab.is_visible("A meeting of 6 has this room on 2027-03-09. Give that date back first.")
    tab.type("Number of seats", "6")
    tab.click("Save")
    expect outline(admin, sync) == "Oak Oak"
  })
}

test "a retired room keeps its meetings, and gets no more until it's back"
    with scenarios, test_tabs {
  play(() => {
    (admin, april) = (furnish(), tuesdays("2027-04-01", "2027-04-30"))
    (sync, seen) = (book(admin, "Sync", tuesdays()), plan_for(admin, april))
    tab = admin.open_tab("/rooms")
    tab.click("Change Cedar")
    tab.click("Retire")
    tab.click("Retire it")
    expect tab.is_visible("Retired") and outline(admin, sync) == "Cedar Cedar Cedar Cedar Cedar"
    expect admin.send(Server.plans.save(april, seen, titled("More"))) is :stale(fresh)
      and fresh.plan.usual.name == "Atrium"
    tab.click("Change Cedar")
    tab.click("Put back in use")
    expect plan_for(admin, april) == seen
  })
}

test "an employee can't edit or retire a room" with scenarios, test_tabs {
  play(() => {
    (_, ann) = (furnish(), invited("ann"))
    expect ann.open_tab("/rooms").count(css("tbody button")) == 0
    nook = copy ann.send(Server.rooms.list())[0]
    change = Edit.of(nook.details, RoomDetails { name: "Mine", seats: 1 })
    expect ann.send(Server.rooms.update(nook.id, change)) fails e and e.kind is :forbidden
    expect ann.send(Server.rooms.set_retired(nook.id, true)) fails e and e.kind is :forbidden
  })
}

test "a meeting that's over no longer holds a room's size, and is counted until the day ends"
    with scenarios {
  play(() => {
    admin = furnish()
    _ = book(admin, "Sync", Request { ..tuesdays("2027-03-01", "2027-03-01"), weekday: 1 })
    wait(2h)
    cedar = copy admin.send(Server.rooms.list())[1]
    _ = admin.send(Server.rooms.update(cedar.id, Edit.of(cedar.details, RoomDetails {
      name: "Cedar",
      seats: 5,
    })))

    expect cedar.booking_count == 1
    wait(13h)
    expect admin.send(Server.rooms.list()).all(room => room.booking_count == 0)
  })
}

test "a room can't be given another's name, but can have its own respelled" with scenarios {
  play(() => {
    admin = furnish()
    nook = copy admin.send(Server.rooms.list())[0]
    (taken, own) = (RoomDetails { name: "cedar", seats: 4 }, RoomDetails { name: "NOOK", seats: 4 })
    expect admin.send(Server.rooms.update(nook.id, Edit.of(nook.details, taken))) fails e
      and e.message == "There's already a room called Cedar."
    expect admin.send(Server.rooms.update(nook.id, Edit.of(nook.details, own))) == own
  })
}

test "an extra space doesn't list a room a second time" with scenarios {
  play(() => {
    admin = signed_in("admin")
    admin.send(Server.rooms.add(RoomDetails { name: "Room 1", seats: 4 }))
    expect admin.send(Server.rooms.add(RoomDetails { name: "Room  1", seats: 4 })) fails e
      and e.message == "There's already a room called Room 1."
  })
}

// Ways to type or paste a space.
table Gap    | text: Str {
  space      | " "
  two_spaces | "  "
  no_break   | "\u{a0}"
  tab        | "\t"
  marked     | " \u{200e} "
}

table Unseen     | text: Str {
  nothing        | ""
  zero_width     | "\u{200b}"
  soft_hyphen    | "\u{ad}"
  direction_mark | "\u{200e}"
}

// Only `gap`, by being there or not, and `is_second` change how the name reads.
data Spelling { is_upper: Bool, gap: Gap?, unseen: Unseen, is_second: Bool }

fn Spelling.details(self) -> RoomDetails {
  (word, number) = (if @is_upper { "ROOM" } else { "Room" }, if @is_second { 2 } else { 1 })
  RoomDetails {
    name: room_details.RoomName("{word}{@gap?.text else ""}{number}{@unseen.text}"),
    seats: 4,
  }
}

test "a room's name is refused just if it reads as another's does" (spellings: [Spelling; 12])
    with scenarios {
  play(() => {
    admin = furnish()
    nook = copy admin.send(Server.rooms.list())[0]
    var readings = Set<(Bool, Bool)>()
    for it in spellings {
      adding = Server.rooms.add(it.details())
      if readings.add((it.gap is none, it.is_second)) {
        expect admin.send(adding) succeeds
      } else {
        renaming = Server.rooms.update(nook.id, Edit.of(nook.details, it.details()))
        expect admin.send(adding) fails e and e.message.starts_with("There's already a room")
        expect admin.send(renaming) fails f and f.message.starts_with("There's already a room")
      }
    }
  })
}
