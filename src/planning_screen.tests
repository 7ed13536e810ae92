// Planning a series through the page. The scenes start on Monday, March 1, at 9:00.
import test_tabs { css }
import server/scenarios { becomes_true, move_clock, wait }
import ../share/requests { tuesdays }
import ./dates
import ./helpers/accounts { invited }
import ./helpers/bookings { book }
import ./helpers/offices { crowd_tuesdays, furnish, quiet_office }
import ./helpers/screens { ask, hide_name, tiles }
import ./main { play }
import ./series

with scenarios, test_tabs

test "an organizer reviews a plan with a gap and a date left over, and saves it" {
  play(() => {
    crowd_tuesdays(furnish())
    tab = ask(invited("ann"))
    expect tab.is_visible("Your usual room is Cedar") and tab.is_visible("Left over: Mar 16.")
    expect tab.texts(css(".leaf")) == ["Mar 2", "Mar 9", "Mar 16", "Mar 23", "Mar 30"]
    expect tiles(tab) == "Cedar, Atrium, No room, Cedar, Cedar"
    expect tab.texts(css(".details small")) == ["Seats 8", "Seats 20", "Seats 8", "Seats 8"]
    expect tab.texts(css(".tally li")) == ["3 in Cedar", "1 in another room", "1 left over"]

    tab.type("Name of the meeting", " ")
    tab.click("Save and book 4 dates")
    expect tab.is_visible("Enter a name of up to 80 characters.")
    tab.type("Name of the meeting", "Sync")
    tab.click(hide_name)
    tab.click("Save and book 4 dates")
    expect tab.texts(css("h1")) == ["Sync"] and tab.title() == "Private meeting"
    expect tiles(tab) == "Cedar, Atrium, No room, Cedar, Cedar"
    expect invited("bo").open_tab(tab.address()).texts(css("h1")) == ["Private meeting"]
  })
}

test "a plan that has gone stale is shown again, with what changed, before it's saved" {
  play(() => {
    (admin, ann) = (furnish(), invited("ann"))
    tab = ask(ann)
    tab.type("Name of the meeting", "Sync")
    crowd_tuesdays(admin)
    wait(5s)
    expect tiles(tab) == "Cedar, Cedar, Cedar, Cedar, Cedar"

    tab.double_click("Save and book 5 dates")
    expect ann.send(Server.series.mine()).is_empty()
    expect tab.is_focused(css("#stale")) and tab.has_text(css("#stale"), "2 dates are different.")
    expect tiles(tab) == "Cedar, Atrium, No room, Cedar, Cedar"
    expect tab.texts(css(".tile:has(mark) .leaf")) == ["Mar 9", "Mar 16"]
    expect tab.texts(css("mark")) == ["was Cedar", "was Cedar"]

    wait(2s)
    tab.click("Save and book 4 dates")
    expect tab.title() == "Sync" and tiles(tab) == "Cedar, Atrium, No room, Cedar, Cedar"
  })
}

test "a plan can't be saved once the request has been edited" {
  play(() => {
    tab = ask(furnish())
    tab.type("Ends", "11:30 AM")
    tab.type("Starts", "2:00 PM")
    expect tab.is_disabled("Save and book 5 dates")
    tab.type("Head count", "21")
    tab.click("Find rooms")
    expect tab.is_visible("The largest room, Atrium, seats 20.")
      and tab.is_disabled("Save and book 5 dates")
    tab.type("Head count", "1")
    tab.type("From", "2027-02-15")
    tab.click("Find rooms")
    expect tab.is_visible("Tuesdays, 2:00 PM – 3:30 PM · 1 person")
    expect tab.is_visible("This leaves out 2 dates that it's too late to book.")
    expect tab.is_enabled("Save and book 5 dates")
  })
}

test "a plan can't be saved if the request was edited while that plan was on its way" {
  play(() => {
    admin = furnish()
    crowd_tuesdays(admin)
    tab = ask(admin)
    tab.set_network(:late_request(5s), only: "plans/preview")
    tab.click(css(".other-times button", text: "11:00 AM"))
    tab.type("Head count", "15")
    wait(10s)
    expect tab.is_visible("Tuesdays, 11:00 AM – 12:00 PM · 6 people")
    expect tab.is_disabled("Save and book 5 dates")
  })
}

test "a field that doesn't fit says why, and the plan can be saved again once it's put back" {
  play(() => {
    tab = ask(furnish())
    tab.type("Head count", "1001")
    tab.click("Find rooms")
    expect tab.is_visible("Enter a number from 1 to 1,000.")
    expect tab.is_disabled("Save and book 5 dates")
    tab.type("Head count", "6")
    tab.type("Until", "")
    expect tab.is_disabled("Save and book 5 dates")
    tab.type("Until", "2027-03-31")
    expect tab.is_enabled("Save and book 5 dates")
  })
}

test "a change to any part of the request keeps its plan from being saved" {
  play(() => {
    tab = ask(furnish())
    match each("day", "start", "end", "from", "until", "people") {
      "day" => tab.click("Wed")
      "start" => tab.type("Starts", "9:00 AM")
      "end" => tab.type("Ends", "11:30 AM")
      "from" => tab.type("From", "2027-03-03")
      "until" => tab.type("Until", "2027-03-29")
      else => tab.type("Head count", "7")
    }

    expect tab.is_disabled("Save and book 5 dates")
  })
}

test "Back brings back the day and the head count" {
  play(() => {
    tab = furnish().open_tab("/plan")
    tab.click("Thu")
    tab.type("Head count", "9")
    tab.click("Schedule")
    tab.back()
    expect tab.is_checked("Thu") and tab.value("Head count") == "9"
  })
}

test "a request doesn't change by itself overnight" {
  play(() => {
    tab = furnish().open_tab("/plan")
    tab.click("Find rooms")
    move_clock(24h)
    wait(70s)
    expect tab.is_checked("Mon") and tab.value("Until") == "2027-05-23"
  })
}

test "there's nothing to save if every room is taken" {
  play(() => {
    admin = furnish()
    _ = (book(admin, "One", tuesdays()), book(admin, "Two", tuesdays()))
    tab = ask(admin)
    expect tab.is_visible("No room is free at that time")
      and not tab.is_visible("Name of the meeting")
  })
}

test "a private name outlasts a stale plan that has no room left" {
  play(() => {
    admin = furnish()
    tab = ask(admin)
    tab.type("Name of the meeting", "Layoffs")
    tab.click(hide_name)
    _ = (book(admin, "One", tuesdays()), book(admin, "Two", tuesdays()))
    tab.click("Save and book 5 dates")
    expect tab.is_focused(css("#stale")) and not tab.is_visible("Name of the meeting")
    wait(3s)
    tab.click(css(".other-times button", text: "11:00 AM"))
    expect tab.is_checked(hide_name)
    tab.click("Save and book 5 dates")
    expect tab.texts(css("h1")) == ["Layoffs"] and tab.title() == "Private meeting"
    expect invited("bo").open_tab(tab.address()).texts(css("h1")) == ["Private meeting"]
  })
}

test "a series is saved once, whatever the network does" {
  play(() => {
    admin = furnish()
    tab = ask(admin)
    tab.type("Name of the meeting", "Sync")
    tab.set_network(each(:lost_request(1), :lost_reply(1), :repeat(5s)), only: "plans/save")
    tab.click("Save and book 5 dates")
    wait(45s)
    expect admin.send(Server.series.mine()).size == 1 and tab.title() == "Sync"
  })
}

test "the chart shows when each room that fits is free" {
  play(() => {
    admin = furnish()
    crowd_tuesdays(admin)
    _ = book(admin, "Party", tuesdays("2027-03-23", "2027-03-23", 20))
    tab = ask(admin)
    tab.click("Why these rooms?")
    expect tab.texts(css(".vacancies .room")) == ["Cedar seats 8", "Atrium seats 20"]
    expect tab.texts(css(".vacancies .count")) == ["Free on 3 of 5", "Free on 2 of 5"]
    for i, tip in ["2: free", "9: in your plan", "16: taken", "23: taken", "30: taken"] {
      expect tab.attribute(css(".vacancies li:last-child i:nth-child({i + 1})"), "data-tip")
        == "Tue, Mar {tip}"
    }
  })
}

test "a plan with gaps suggests nearby times that have none" {
  play(() => {
    admin = furnish()
    crowd_tuesdays(admin)
    tab = ask(admin)
    expect tab.texts(css(".other-times button")) == ["9:00 AM", "11:00 AM", "11:30 AM"]
    tab.click(css(".other-times button", text: "11:00 AM"))
    expect tab.is_visible("Tuesdays, 11:00 AM – 12:00 PM · 6 people")
      and tab.value("Starts") == "660"
    expect tiles(tab) == "Cedar, Cedar, Cedar, Cedar, Cedar"
      and tab.is_enabled("Save and book 5 dates")
    expect not tab.is_visible(css(".other-times"))
  })
}

// The night passes by `move_clock`, and not by `wait(24h)`. A wait that long moves the server's
// clock in jumps, at which `follow_changes` can fall back to polling. A whole jump's polls then
// reach the server at one instant, and the scene takes them for a loop.
test "tabs that are left open overnight catch up, and go on following changes" {
  set_time_limit(3m)
  play(() => {
    (admin, ann) = (furnish(), invited("ann"))
    crowd_tuesdays(admin)
    tab = ask(ann, until: "2027-05-31")
    tab.type("Name of the meeting", "Sync")
    _ = book(admin, "Interview", tuesdays("2027-04-06", "2027-04-06"))
    tab.click("Save and book 12 dates")
    expect tab.is_visible(css("#stale"))
    wait(3s)
    tab.click("Save and book 12 dates")

    (home, office) = (ann.open_tab("/"), admin.open_tab("/rooms"))
    wait(10m)  // This is the longest wait that has no jumps.
    move_clock(24h)
    wait(5s)
    expect ann.open_tab("/schedule").title() == "Schedule" and tab.title() == "Sync"
    expect office.has_text(css(".office-clock"), "It's 9:10 AM on Tue, Mar 2")

    admin.send(Server.dates.give_back_rest(ann.send(Server.series.mine())[0].id))
    expect becomes_true(5s, () => home.is_visible("An office manager has given back 13 dates"))
    expect becomes_true(5s, () => tab.texts(css(".tally li")) == ["13 given back"])
  })
}

test "on a phone, messages stay clear of the navigation" {
  play(() => {
    tab = ask(furnish())
    tab.resize(each(360, 768), 800)
    tab.type("Name of the meeting", "Sync")
    tab.click("Save and book 5 dates")
    wait(1s)
    navigation = tab.bounding_box(css("nav"))
    expect navigation.y > 700.0 and not tab.bounding_box(css(".toast")).overlaps(navigation)

    tab.set_network(:offline)
    tab.click("Give back Tue, Mar 2")
    tab.click("Give it back")
    wait(6s)
    expect not tab.bounding_box(css("#notices")).overlaps(navigation)
  })
}

test "a meeting that starts in the day's last quarter of an hour ends at midnight" {
  play(() => {
    tab = quiet_office().ann.open_tab("/plan")
    tab.type("Starts", "11:45 PM")
    expect tab.texts(css("option:checked")) == ["11:45 PM", "12:00 AM"]
    tab.click("Find rooms")
    tab.type("Name of the meeting", "Late")
    tab.click("Save and book 12 dates")
    expect tab.title() == "Late" and tiles(tab) == List.filled(12, Text("Nook")).join(", ")
    expect tab.is_visible("Mondays, 11:45 PM – 12:00 AM · 4 people · Organized by Ann Lee")
  })
}
