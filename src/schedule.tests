import test_tabs { BrowserTab, css }
import server/scenarios
import ../share/requests { Request, tuesdays }
import ../share/slots { hours }
import ./helpers/accounts { invited }
import ./helpers/bookings { book, giving_back }
import ./helpers/offices { furnish, quiet_office }
import ./main { play }

// Reads the hours that an element covers off the drawing, given the first and last that it shows.
fn hours_drawn(tab: BrowserTab, target: Str, first: F64, last: F64) -> Text {
  (track, box) = (tab.bounding_boxes(css(".track"))[0], tab.bounding_boxes(target)[0])
  edges = [box.x, box.x + box.width].map(x => first + (x - track.x) / track.width * (last - first))
  edges.map(hour => hour.to_fixed(1)).join(" to ")
}

test "the schedule draws each of a day's meetings in its room, at its time"
    with scenarios, test_tabs {
  play(() => {
    (admin, ann) = (furnish(), invited("ann"))
    _ = book(
      admin,
      "Layoffs",
      Request { ..tuesdays(head_count: 15), slot: hours(17, 20) },
      is_private: true,
    )
    sync = book(ann, "Sync", tuesdays())
    ann.send(giving_back(ann, sync, slots.day("2027-03-09")))

    tab = ann.open_tab("/schedule")
    expect tab.is_visible("Monday, March 1, 2027") and tab.is_visible("Nothing is booked.")
    expect hours_drawn(tab, css(".now"), 8.0, 18.0) == "9.0 to 9.0"

    tab.click("Tue 2")
    expect tab.is_visible("2 meetings") and tab.count(css(".now")) == 0
    expect tab.texts(css("[aria-label=Cedar] .mine b")) == ["Sync"]
    expect tab.texts(css("[aria-label=Atrium] .booking:not(.mine) b")) == ["Private meeting"]
    expect tab.texts(css(".agenda .when")) == ["10:00 AM – 11:00 AM", "5:00 PM – 8:00 PM"]
    expect tab.texts(css(".agenda small")) == ["Cedar · ann", "Atrium · Admin"]
    labels = tab.texts(css("small.hour"))
    expect labels.size == 12 and labels[0] == "8:00 AM"
    expect hours_drawn(tab, "Sync, 10:00 AM – 11:00 AM, ann", 8.0, 20.0) == "10.0 to 11.0"
    expect hours_drawn(tab, "Private meeting, 5:00 PM – 8:00 PM, Admin", 8.0, 20.0)
      == "17.0 to 20.0"

    tab.click("Next week")
    expect tab.texts(css(".booking b")) == ["Private meeting"]
    _ = book(ann, "Early", Request {
      ..tuesdays(),
      weekday: 3,
      slot: Slot { start: 390, end: 450 },
    })

    tab.click("Wed 10")
    expect hours_drawn(tab, "Early, 6:30 AM – 7:30 AM, ann", 6.0, 18.0) == "6.5 to 7.5"
    tab.type("Go to date", "2027-04-06")
    expect tab.is_visible("Tuesday, April 6, 2027") and tab.is_visible("Nothing is booked.")
    tab.click("Plan from here")
    expect tab.value("From") == "2027-04-06" and tab.is_checked("Tue")
  })
}

test "a retired room is on the schedule only while it has meetings" with scenarios {
  play(() => {
    admin = furnish()
    _ = book(admin, "Sync", tuesdays())
    admin.send(Server.rooms.set_retired(admin.send(Server.rooms.list())[1].id, true))
    (monday, tuesday) = (Server.schedule.day(none), Server.schedule.day(slots.day("2027-03-02")))
    expect admin.send(monday).rooms.map(it => it.room.name) == ["Nook", "Atrium"]
    expect admin.send(tuesday).rooms.map(it => it.room.name) == ["Nook", "Atrium", "Cedar"]
  })
}

test "a day that has passed can't be planned from, and Today comes back from it"
    with scenarios, test_tabs {
  play(() => {
    tab = quiet_office().bo.open_tab("/schedule")
    tab.click("Previous week")
    expect tab.is_visible("Monday, February 22, 2027") and tab.is_visible("Nothing is booked.")
    expect not tab.is_visible("Plan from here")
    tab.click("Today")
    expect tab.is_visible("Monday, March 1, 2027") and tab.is_visible("Plan from here")
  })
}
