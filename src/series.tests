// The screens that show saved series. The scenes start on Monday, March 1, at 9:00.
import test_tabs { css }
import server/scenarios { becomes_true, wait }
import ../share/requests { tuesdays }
import ../share/slots { day, hours }
import ./helpers/accounts { invited, signed_in }
import ./helpers/bookings { asking, book, giving_back, outline, titled }
import ./helpers/offices { crowd_tuesdays, crowded_office, furnish, quiet_office }
import ./helpers/screens { hide_name, tiles }
import ./main { play }
import ./rooms

with scenarios, test_tabs

test "an organizer sees each date's room, and gives one back" {
  play(() => {
    crowd_tuesdays(furnish())
    ann = invited("ann")
    tab = ann.open_tab("/series/{book(ann, "Sync", tuesdays())}")
    expect tab.is_visible("Tuesdays, 10:00 AM – 11:00 AM · 6 people · Organized by ann")
    expect tab.texts(css("dd")) == ["Cedar", "Mar 2, 2027", "Mar 30, 2027"]
    expect tab.texts(css(".leaf")) == ["Mar 2", "Mar 9", "Mar 16", "Mar 23", "Mar 30"]
    expect tab.texts(css(".details small"))[..3]
      == ["Seats 8", "Seats 20", "None that fits is free"]
    expect tab.texts(css(".tally li")) == ["3 in Cedar", "1 in another room", "1 left over"]

    tab.click("Give back Tue, Mar 23")
    tab.click("Keep it")
    expect tiles(tab) == "Cedar, Atrium, No room, Cedar, Cedar"
    tab.click("Give back Tue, Mar 23")
    tab.click("Give it back")
    expect tiles(tab) == "Cedar, Atrium, No room, Given back, Cedar"
    expect tab.texts(css(".tally li"))
      == ["2 in Cedar", "1 in another room", "1 left over", "1 given back"]
  })
}

test "a colleague follows a private series, without its name or its buttons" {
  play(() => {
    (admin, ann) = (furnish(), invited("ann"))
    address =
      "/series/{book(ann, "Layoffs", tuesdays("2027-03-01", "2027-03-09"), is_private: true)}"
    (tab, office) = (invited("bo").open_tab(address), admin.open_tab(address))
    expect tab.is_visible("Private meeting") and not tab.received_text().contains("Layoffs")
    expect tiles(tab) == "Cedar, Cedar" and tab.count(css("main button")) == 0

    office.click("End series")
    office.click("Give them all back")
    expect becomes_true(5s, () => tiles(tab) == "Given back, Given back")
    expect tab.is_visible("by Admin") and not office.is_visible("End series")
  })
}

test "a meeting can be given back until it's over" {
  play(() => {
    admin = furnish()
    sync = book(admin, "Sync", Request { ..tuesdays(), weekday: 1 })
    wait(119m)
    tab = admin.open_tab("/series/{sync}")
    expect tab.is_visible("Under way") and tab.is_visible("Give back Mon, Mar 1")
    wait(70s)
    expect tab.is_visible("Over") and not tab.is_visible("Give back Mon, Mar 1")
  })
}

test "a date is given back with no complaint, whatever the network does" {
  play(() => {
    admin = furnish()
    sync = book(admin, "Sync", tuesdays())
    tab = admin.open_tab("/series/{sync}")
    tab.click("Give back Tue, Mar 9")
    tab.set_network(each(:lost_request(1), :lost_reply(1), :repeat(5s)), only: "give_back")
    tab.click("Give it back")
    expect becomes_true(45s, () => tab.is_visible("You've given back Tue, Mar 9."))
    wait(10s)  // so that a repeat arrives
    expect outline(admin, sync) == "Cedar x Cedar Cedar Cedar"
  })
}

test "agreeing to give back one room doesn't give back another" {
  play(() => {
    (admin, ann, date) = (furnish(), invited("ann"), day("2027-03-02"))
    sync = book(ann, "Sync", tuesdays())
    [_, cedar, atrium] = admin.send(Server.rooms.list()) else panic("there are three")
    admin.send(Server.rooms.set_retired(cedar.id, true))
    office = admin.open_tab("/series/{sync}")
    office.click("Give back Tue, Mar 2")

    // While the manager is being asked, Ann moves out of Cedar by herself.
    ann.send(giving_back(ann, sync, date))
    ann.send(Server.dates.book(sync, date, atrium.id))
    wait(5s)
    expect office.is_visible("Give back Cedar on Tue, Mar 2?")
    office.click("Give it back")
    expect outline(ann, sync) == "Atrium Cedar Cedar Cedar Cedar"
    expect office.is_visible("Nothing was given back, since that date now has another room.")
  })
}

test "a left-over date is offered a room that comes free" {
  play(() => {
    (admin, ann) = (furnish(), invited("ann"))
    board = book(admin, "Board", tuesdays("2027-03-09", "2027-03-09", 15))
    tab = ann.open_tab("/series/{book(ann, "Sync", tuesdays("2027-03-01", "2027-03-16", 15))}")
    expect tab.is_visible("None that fits is free")
    admin.send(Server.dates.give_back_rest(board))
    wait(5s)
    expect tiles(tab) == "Atrium, No room, Atrium"
    tab.click("Book Atrium on Tue, Mar 9")
    expect tiles(tab) == "Atrium, Atrium, Atrium"
  })
}

test "the first screen has the user's own series, and their next five meetings in order" {
  play(() => {
    (admin, ann) = (furnish(), invited("ann"))
    crowd_tuesdays(admin)
    sync = book(ann, "Sync", tuesdays())
    _ = book(ann, "Standup", Request { ..tuesdays(head_count: 3), weekday: 1 })
    ann.send(giving_back(ann, sync, day("2027-03-02")))
    ann.send(Server.dates.give_back_rest(book(ann, "Retro", tuesdays(head_count: 3))))
    wait(2h)

    tab = ann.open_tab("/")
    expect tab.texts(css(".next .leaf")) == ["Mar 8", "Mar 9", "Mar 15", "Mar 16", "Mar 22"]
    expect tab.texts(css(".next .place"))[1..4]
      == ["Tue 10:00 AM · Atrium", "Mon 10:00 AM · Nook", "Tue 10:00 AM · No room"]
    expect tab.texts(css("article h2")) == ["Standup", "Sync"]
    squares = ["over", "given-back", "elsewhere", "left-over"].flat_map(
      kind => tab.texts(css(".strip .{kind}"))
    )
    expect squares == ["1", "2", "9", "16"]
    tab.click("Finished (1)")
    expect tab.texts(css("article h2")) == ["Retro"]
  })
}

test "the first screen says when a room comes free, or a manager gives dates back" {
  play(() => {
    (admin, ann) = (furnish(), invited("ann"))
    board = book(admin, "Board", tuesdays("2027-03-09", "2027-03-16", 15))
    sync = book(ann, "Sync", tuesdays(head_count: 15))
    ann.send(giving_back(ann, sync, day("2027-03-02")))
    tab = ann.open_tab("/")
    expect tab.count(css(".status")) == 0
    admin.send(giving_back(admin, board, day("2027-03-09")))
    expect becomes_true(5s, () => tab.is_visible("A room has come free for 1 left-over date"))
    admin.send(Server.dates.give_back_rest(sync))
    expect becomes_true(5s, () => tab.is_visible("An office manager has given back 4 dates"))
  })
}

test "a new office's first screen says what to do" {
  play(() => {
    tab = invited("ann").open_tab("/")
    expect tab.is_visible("There are no rooms yet") and not tab.is_visible("List the rooms")
    expect signed_in("admin").open_tab("/").is_visible("List the rooms")
    expect furnish().open_tab("/").is_visible("You haven't planned anything yet")
  })
}

test "only its organizer can rename a series, or make its name public" {
  play(() => {
    (admin, ann) = (furnish(), invited("ann"))
    id = book(ann, "Party", tuesdays(), is_private: true)
    exposing = Edit.of(admin.send(Server.series.one(id)).heading, titled("Exposed"))
    expect admin.send(Server.series.rename(id, exposing)) fails e and e.kind is :forbidden
    expect not admin.open_tab("/series/{id}").is_visible("Rename")

    tab = ann.open_tab("/series/{id}")
    tab.click("Rename")
    tab.type("Name of the meeting", "Bo's party")
    tab.click(hide_name)
    tab.click("Save")
    expect admin.send(Server.series.one(id)).heading == titled("Bo's party")
  })
}

test "a private series stays private when it's renamed" {
  play(() => {
    (admin, ann) = (furnish(), invited("ann"))
    id = book(ann, "Party", tuesdays(), is_private: true)
    tab = ann.open_tab("/series/{id}")
    tab.click("Rename")
    tab.type("Name of the meeting", "Bo's party")
    tab.click("Save")
    expect tab.texts(css("h1")) == ["Bo's party"] and tab.title() == "Private meeting"
    expect admin.send(Server.series.one(id)).heading.title == "Private meeting"
  })
}

test "after a change, each date shows its own weekday, time and head count" {
  play(() => {
    scene = crowded_office()
    scene.save(asking(slot: hours(11, 12), from: "2027-03-09"))
    scene.save(asking(slot: hours(11, 12), head_count: 9, from: "2027-03-16"))
    scene.save(asking(weekday: 4, slot: hours(11, 12), head_count: 9, from: "2027-03-24"))
    tab = scene.ann.open_tab("/series/{scene.sync}")
    expect tab.is_visible("Thursdays, 11:00 AM – 12:00 PM · 9 people · Organized by Ann Lee")
    expect tab.texts(css("dd")) == ["Atrium", "Mar 2, 2027", "Mar 25, 2027"]
    expect tab.texts(css(".own"))
      == ["Tuesday · 10:30 AM – 11:30 AM · 6 people", "Tuesday · 6 people", "Tuesday", "Tuesday"]

    tab.click("Meetings")
    expect tab.texts(css(".next .place")) == [
      "Tue 10:30 AM · Cedar",
      "Tue 11:00 AM · Cedar",
      "Tue 11:00 AM · Atrium",
      "Tue 11:00 AM · Atrium",
      "Thu 11:00 AM · Atrium",
    ]
  })
}

test "dates show their years if the series spans several" {
  play(() => {
    scene = crowded_office()
    scene.save(asking(weekday: 4, from: "2028-03-01", until: "2028-03-02"))
    tab = scene.ann.open_tab("/series/{scene.sync}")
    expect tab.texts(css(".leaf"))[4..] == ["Mar 30 2027", "Mar 2 2028"]
    tab.click("Give back Thu, Mar 2, 2028")
    expect tab.is_visible("Give back Cedar on Thu, Mar 2, 2028?")
    tab.click("Give it back")
    expect tab.is_visible("Book Cedar on Thu, Mar 2, 2028")
  })
}

test "ending a series asks first, and then moves it to Finished" {
  play(() => {
    office = quiet_office()
    tab = office.ann.open_tab("/series/{office.sync}")
    tab.click("End series")
    tab.click("Keep them")
    expect tiles(tab) == "Cedar, Cedar, Cedar, Cedar, Cedar"
    expect outline(office.ann, office.sync) == "Cedar Cedar Cedar Cedar Cedar"

    tab.click("End series")
    tab.click("Give them all back")
    tab.click("Meetings")
    expect tab.is_visible("You have no meetings to come.")
    expect tab.is_visible("You have no current series.")
    expect tab.texts(css("[role=tab]")) == ["Current (0)", "Finished (1)"]
  })
}

test "an address that's no series' says so, and leads back to the start" {
  play(() => {
    tab = quiet_office().bo.open_tab("/series/nonsense")
    expect tab.texts(css("h1")) == ["There's no such series."]
    tab.click("Back to the start")
    expect tab.texts(css("h1")) == ["Your meetings"]
  })
}
