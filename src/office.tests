import test_tabs { BrowserTab, css, open_blank_tab, role }
import server/scenarios { wait }
import ../share/requests { Request, tuesdays }
import ../share/room_details { RoomDetails }
import ../share/slots { day }
import ./helpers/accounts { invited, signed_in }
import ./helpers/bookings { book }
import ./helpers/offices { furnish, quiet_office }
import ./helpers/screens { sign_in_by_form }
import ./main { play }
import ./rooms
import ./series

test "a manager finds the office's time zone, and its clock and date follow"
    with scenarios, test_tabs {
  play(() => {
    tab = signed_in("admin").open_tab("/rooms")
    expect tab.has_text(css(".office-clock"), "It's 9:00 AM on Mon, Mar 1 at the office (UTC). Set")
    tab.click("Set time zone")
    tab.type("Time zone", "pago pago")
    tab.click("Pacific/Pago Pago")
    tab.click("Save")
    expect tab.is_visible("It's 10:00 PM on Sun, Feb 28 at the office (Pacific/Pago Pago).")
  })
}

fn offers_for(tab: BrowserTab, typed: Str) -> List<Text> {
  tab.type("Time zone", typed)
  tab.texts(role(:option))
}

test "the time zone's box offers no offsets, ignores extra spaces, and says what to type"
    with scenarios, test_tabs {
  play(() => {
    tab = quiet_office().mia.open_tab("/rooms")
    tab.click("Set time zone")
    for typed in ["GMT-5", "GMT+2", "Boston"] {
      expect offers_for(tab, typed) == []
      expect tab.has_text(
        role(:dialog),
        "Only a few large cities are listed, so type one that keeps the same time as yours, such as New York for Boston.",
      )
    }

    expect offers_for(tab, "London ") == ["Europe/London"] and offers_for(tab, "UTC").has("UTC")
    expect offers_for(tab, " new  york") == ["America/New York"]
    tab.click("America/New York")
    tab.click("Save")
    expect tab.is_visible("It's 4:00 AM on Mon, Mar 1 at the office (America/New York).")
  })
}

test "an office that has saved an offset keeps its clock until a manager picks another zone"
    with scenarios, test_tabs {
  play(() => {
    admin = signed_in("admin")
    _ = admin.send(Server.office.set_time_zone(Edit<Text?>.of(none, "Etc/GMT-5")))
    tab = admin.open_tab("/rooms")
    tab.click("Set time zone")
    expect tab.value("Time zone") == "Etc/GMT-5"
    tab.click(each("Save", "Cancel"))
    expect not tab.is_visible(role(:dialog))
    expect tab.is_visible("It's 2:00 PM on Mon, Mar 1 at the office (Etc/GMT-5).")

    wait(1s)
    tab.click("Set time zone")
    expect offers_for(tab, "GMT-5") == [] and offers_for(tab, "chicago") == ["America/Chicago"]
    tab.click("America/Chicago")
    tab.click("Save")
    expect tab.is_visible("It's 3:00 AM on Mon, Mar 1 at the office (America/Chicago).")
  })
}

// An offset's name ends in its hours. Their sign is the opposite of the one that people use.
fn ends_in_hours(zone: Str) -> Bool { zone[zone.size - 1].is_digit() }

test "every zone but an offset is found by its name, however that's spaced" with scenarios {
  set_time_limit(2m)
  play(() => {
    admin = signed_in("admin")
    (edge, gap) = each((" ", " "), ("", "   "), ("\u{a0}\t", "\u{a0} "))
    for name in tzdata.names() {
      found = admin.send(Server.office.find_time_zones(name))
      expect admin.send(Server.office.find_time_zones(edge + name.replace("_", gap) + edge))
        == found
      expect found.has(name) != ends_in_hours(name) and not found.any(it => ends_in_hours(it))
    }
  })
}

test "a zone's whole name can be saved without picking it, however that's spaced"
    with scenarios, test_tabs {
  play(() => {
    admin = signed_in("admin")
    tab = admin.open_tab("/rooms")
    tab.click("Set time zone")
    tab.type("Time zone", each("America/New York ", " america/new  york "))
    tab.press("enter")
    expect admin.send(Server.office.clock()).time_zone == "America/New_York"
  })
}

test "the box's example is the device's own zone, unless that's an offset"
    with scenarios, test_tabs {
  play(() => {
    (device, example) = each(("America/New_York", "America/New York"), ("Etc/GMT-5", "UTC"))
    tab = open_blank_tab()
    tab.set_time_zone(device)
    tab.visit("/rooms")
    sign_in_by_form(tab, "admin", "a-password")
    tab.click("Set time zone")
    expect tab.attribute("Time zone", "placeholder") == "Such as {example}"
  })
}

test "only a manager sets the time zone, and only to a real one" with scenarios {
  play(() => {
    expect invited("ann")
        .send(Server.office.set_time_zone(Edit<Text?>.of(none, "Asia/Tokyo"))) fails e
      and e.kind is :forbidden
    expect signed_in("admin")
        .send(Server.office.set_time_zone(Edit<Text?>.of(none, "Mars"))) fails e
      and e.kind is :invalid
  })
}

test "a time zone can't bring back a meeting that its room is now too small for" with scenarios {
  play(() => {
    admin = furnish()
    sync = book(admin, "Sync", Request { ..tuesdays("2027-03-01", "2027-03-01"), weekday: 1 })
    wait(2h)
    cedar = copy admin.send(Server.rooms.list())[1]
    (five, six) = (RoomDetails { name: "Cedar", seats: 5 }, RoomDetails { name: "Cedar", seats: 6 })
    _ = admin.send(Server.rooms.update(cedar.id, Edit.of(cedar.details, five)))

    // The meeting has just ended in UTC, but in New York it's four hours off.
    moving = Server.office.set_time_zone(Edit<Text?>.of(none, "America/New_York"))
    expect admin.send(moving) fails e
      and e.message
        == "In that zone, a meeting of 6 on 2027-03-01 isn't over, and Cedar now seats 5. Wait until it's over, or add the seats back."
    _ = admin.send(Server.rooms.update(cedar.id, Edit.of(five, six)))
    expect admin.send(moving) == "America/New_York"
    expect not admin.send(Server.series.one(sync)).dates[0].has_begun
  })
}

type Year = Int where 2027 <= it <= 2100

// Every rule about what has begun or is over needs a clock that never runs backward. This goes
// through the hours around each change of the clocks.
test "in every zone, the office's time is the latest that its clocks have shown" (year: Year) {
  set_time_limit(2m)
  for name in tzdata.names() {
    (db, office_zone) = (State { time_zone: name }, tzdata.load(name) else panic("it's listed"))
    var change = day("{year}-01-01").start_of_day()
    for _ in 0..2 {
      change = office_zone.next_change(change) else break
      var latest = (day("2000-01-01"), 0)
      for minutes in [-61, -1, 0, 1, 29, 30, 59, 60, 61, 119, 120, 121, 24 * 60] {
        now = change + 1m * minutes
        shown = office_zone.to_local(now)
        latest = max(latest, (shown.date, shown.time.hour * 60 + shown.time.minute))
        expect db.office_time(now) == OfficeTime { today: latest.0, minute: latest.1 }
      }
    }
  }
}
