// Leaving a change that isn't saved, and coming back. The scenes start on Monday, March 1, at 9:00.
import test_tabs { BrowserTab, css }
import server/scenarios { move_clock, wait }
import ../share/requests { tuesdays }
import ../share/slots { hours }
import ./helpers/bookings { asking, book, outline }
import ./helpers/offices { crowded_office }
import ./helpers/screens {
  eleven_from_the_16th, notices_in, request_in, review, save_change, sign_in_by_form, sign_out,
  tiles,
}
import ./main { play }
import ./series

with scenarios, test_tabs

const as_saved = "Tue, 10:30 AM, 11:30 AM, 2027-03-02, 2027-03-31, 6"

fn expect_fresh_start(tab: BrowserTab, request: Str = as_saved) {
  expect request_in(tab) == request and tab.is_checked("Keep its rooms")
  expect tab.is_visible("Your change will appear here") and notices_in(tab) == ""
}

fn open_from_meetings(tab: BrowserTab, title: Str) {
  tab.click("Meetings")
  tab.click("Dates of {title}")
  tab.click("Change")
}

test "a change outlasts a look at the Schedule, holds no rooms, and can be discarded" {
  play(() => {
    scene = crowded_office()
    before = scene.ann.send(Server.series.one(scene.sync))
    tab = scene.open_change()
    review(tab, [("Head count", "9")])
    shown = (request_in(tab), tab.texts(css(".review")))
    tab.click("Schedule")
    tab.type("Go to date", "2027-03-30")
    expect tab.is_visible("Cedar · Ann Lee")
    if each(true, false) { tab.back() } else { open_from_meetings(tab, "Design sync") }
    expect (request_in(tab), tab.texts(css(".review"))) == shown and notices_in(tab) == ""
    expect tab.is_visible("Mar 30 would lose its room.") and tab.is_enabled(save_change)

    tab.click("Discard")
    expect tab.title() == "Design sync" and scene.ann.send(Server.series.one(scene.sync)) == before
    if each(true, false) { tab.back() } else { tab.click("Change") }
    expect_fresh_start(tab)
  })
}

test "a change disturbs neither a plan that isn't saved, nor a change to another series" {
  play(() => {
    scene = crowded_office()
    _ = book(scene.ann, "Retro", tuesdays(head_count: 3))
    tab = scene.ann.open_tab("/plan")
    tab.click("Find rooms")
    tab.type("Name of the meeting", "Standup")
    planned = (request_in(tab), tiles(tab))
    open_from_meetings(tab, "Retro")
    tab.click("Keep its rooms")
    open_from_meetings(tab, "Design sync")
    expect_fresh_start(tab)
    review(tab, eleven_from_the_16th)
    tab.click(each(save_change, "Discard"))

    tab.click("Plan")
    expect (request_in(tab), tiles(tab)) == planned
      and tab.value("Name of the meeting") == "Standup"
    tab.click("Start over")
    open_from_meetings(tab, "Retro")
    expect tab.value("Head count") == "3" and not tab.is_checked("Keep its rooms")
  })
}

test "a change to any part of the request keeps its review from being saved, even after a look away" {
  play(() => {
    tab = crowded_office().open_change()
    tab.click("Find rooms")
    match each("day", "start", "end", "from", "until", "people", "rooms") {
      "day" => tab.click("Wed")
      "start" => tab.type("Starts", "9:00 AM")
      "end" => tab.type("Ends", "11:45 AM")
      "from" => tab.type("From", "2027-03-03")
      "until" => tab.type("Until", "2027-03-29")
      "people" => tab.type("Head count", "7")
      else => tab.click("Keep its rooms")
    }

    tab.click("Schedule")
    tab.back()
    expect tab.is_disabled(save_change)
  })
}

test "a change that's untouched opens afresh, with the latest request and from tomorrow" {
  play(() => {
    scene = crowded_office()
    tab = scene.open_change()
    tab.back()
    scene.save(asking(slot: hours(14, 15)))
    move_clock(48h)
    tab.click("Change")
    expect_fresh_start(tab, "Tue, 2:00 PM, 3:00 PM, 2027-03-04, 2027-03-31, 6")
  })
}

test "a review that's on its way is kept if its organizer looks away, but not if they discard it" {
  play(() => {
    tab = crowded_office().open_change()
    tab.click("Find rooms")
    tab.set_network(:late_request(5s), only: "changes/preview")
    tab.click(css(".other-times button", text: "11:00 AM"))
    is_wanted = each(true, false)
    tab.click(if is_wanted { "Schedule" } else { "Discard" })
    tab.back()
    wait(10s)
    if not is_wanted { return expect_fresh_start(tab) }
    expect tiles(tab) == "Cedar, Cedar, Cedar, Cedar, Cedar" and tab.is_enabled(save_change)
  })
}

test "a change is saved once, whatever the network does, and can't be discarded meanwhile" {
  play(() => {
    scene = crowded_office()
    tab = scene.open_change()
    review(tab, eleven_from_the_16th)
    tab.set_network(each(:lost_request(2), :lost_reply(2)), only: "changes/save")
    tab.click(save_change)
    expect tab.is_disabled("Discard")
    doing = each("waiting", "looking away", "coming back")
    if doing != "waiting" { tab.click("Schedule") }
    if doing == "coming back" { tab.back() }
    wait(45s)
    expect outline(scene.ann, scene.sync) == "Cedar Atrium Cedar Cedar Cedar"
    if doing == "looking away" { tab.back() }
    if tab.title() == "Design sync" { tab.click("Change") } else { expect doing != "waiting" }
    expect_fresh_start(tab, "Tue, 11:00 AM, 12:00 PM, 2027-03-16, 2027-03-31, 6")
    tab.click("Find rooms")
    expect tiles(tab) == "Cedar, Cedar, Cedar"
  })
}

test "a reload or a sign-out clears a change" {
  play(() => {
    tab = crowded_office().open_change()
    tab.click("Keep its rooms")
    review(tab, eleven_from_the_16th)
    if each(true, false) {
      tab.reload()
    } else {
      sign_out(tab)
      sign_in_by_form(tab, "ann", "a-password")
      open_from_meetings(tab, "Design sync")
    }

    expect_fresh_start(tab)
  })
}

test "a series that has finished can be renewed" {
  play(() => {
    scene = crowded_office()
    move_clock(20 * 24h)
    scene.save(asking(from: "2027-03-22", until: "2027-03-23"))
    move_clock(7 * 24h)
    tab = scene.open_change()
    expect_fresh_start(tab, "Tue, 10:30 AM, 11:30 AM, 2027-03-29, 2027-03-23, 6")
    review(tab, [("Until", "2028-03-29")])
    tab.click(save_change)
    expect tab.texts(css("dd")) == ["Cedar", "Mar 2, 2027", "Mar 28, 2028"]
  })
}
