import test_tabs { css }
import server/scenarios { wait }
import ../share/requests { Request, tuesdays }
import ../share/room_details { RoomDetails }
import ./account { joined, signed_in }
import ./main { play }
import ./plans { book }
import ./rooms { furnish }
import ./series

test "a manager finds the office's time zone, and its clock and date follow"
    with scenarios, test_tabs {
  play(() => {
    tab = signed_in("admin").open_tab("/rooms")
    expect tab.has_text(css(".office-clock"), "It's 9:00 AM on Mon, Mar 1 at the office (UTC). Set")
    tab.click("Set time zone")
    tab.type("Time zone", "pago pago")
    tab.click("Pacific/Pago Pago")
    tab.click("Save")
    expect tab.is_visible("It's 10:00 PM on Sun, Feb 28 at the office (Pacific/Pago Pago).")
  })
}

test "only a manager sets the time zone, and only to a real one" with scenarios {
  play(() => {
    expect joined("ann")
        .send(Server.office.set_time_zone(Edit<Text?>.of(none, "Asia/Tokyo"))) fails e
      and e.kind is :forbidden
    expect signed_in("admin")
        .send(Server.office.set_time_zone(Edit<Text?>.of(none, "Mars"))) fails e
      and e.kind is :invalid
  })
}

test "a time zone can't bring back a meeting that its room is now too small for" with scenarios {
  play(() => {
    admin = furnish()
    sync = book(admin, "Sync", Request { ..tuesdays("2027-03-01", "2027-03-01"), weekday: 1 })
    wait(2h)
    cedar = copy admin.send(Server.rooms.list())[1]
    (five, six) = (RoomDetails { name: "Cedar", seats: 5 }, RoomDetails { name: "Cedar", seats: 6 })
    _ = admin.send(Server.rooms.update(cedar.id, Edit.of(cedar.details, five)))

    // The meeting has just ended in UTC, but in New York it's four hours off.
    moving = Server.office.set_time_zone(Edit<Text?>.of(none, "America/New_York"))
    expect admin.send(moving) fails e
      and e.message
        == "In that zone, a meeting of 6 on 2027-03-01 isn't over, and Cedar now seats 5. Wait until it's over, or add the seats back."
    _ = admin.send(Server.rooms.update(cedar.id, Edit.of(five, six)))
    expect admin.send(moving) == "America/New_York"
    expect not admin.send(Server.series.one(sync)).dates[0].has_begun
  })
}
