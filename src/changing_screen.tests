// Changing a series through the page. The scenes start on Monday, March 1, at 9:00.
import test_tabs { BrowserTab, css }
import server/scenarios { move_clock, wait }
import ../share/requests { Request, tuesdays }
import ../share/slots { Slot, day, hours }
import ./helpers/bookings { book, giving_back, outline, retire }
import ./helpers/offices { Office, crowded_office, quiet_office }
import ./helpers/screens {
  eleven_from_the_16th, notices_in, request_in, review, save_change, tiles,
}
import ./main { play }
import ./series

with scenarios, test_tabs

fn fates(tab: BrowserTab) -> List<Text> { tab.texts(css(".fate")) }

fn days(tab: BrowserTab) -> Text { tab.texts(css(".leaf")).join(", ") }

test "a longer run shows which dates are new, and can be planned afresh" {
  play(() => {
    scene = crowded_office()
    _ = book(scene.bo, "Demo", tuesdays("2027-04-06", "2027-04-06"))
    tab = scene.open_change()
    expect request_in(tab) == "Tue, 10:30 AM, 11:30 AM, 2027-03-02, 2027-03-31, 6"
    expect tab.is_checked("Keep its rooms")
    review(tab, [("Until", "2027-04-13")])
    expect tab.is_visible("Your usual room is Cedar")
    expect tiles(tab) == "Cedar, Atrium, No room, Cedar, Cedar, Atrium, Cedar"
    expect fates(tab)
      == ["Unchanged", "Unchanged", "Unchanged", "Unchanged", "Unchanged", "New", "New"]
    expect tab.is_visible("Left over: Mar 16.") and not tab.is_visible(css("#losing"))

    tab.click("Keep its rooms")
    expect tab.is_disabled(save_change)
    tab.click("Find rooms")
    expect tab.is_visible("Your usual room is Atrium")
    expect tiles(tab) == "Atrium, Atrium, No room, Atrium, Cedar, Atrium, Atrium"
    expect fates(tab)[..2] == ["Changed from Cedar", "Unchanged"]
    tab.click(save_change)
    expect outline(scene.ann, scene.sync) == "Atrium Atrium - Atrium Cedar Atrium Atrium"
  })
}

test "a new time is saved from its From on, and is what Change opens with next" {
  play(() => {
    scene = crowded_office()
    tab = scene.open_change()
    review(tab, eleven_from_the_16th)
    expect days(tab) == "Mar 16, Mar 23, Mar 30" and tiles(tab) == "Cedar, Cedar, Cedar"
    expect fates(tab)[..2]
      == ["Changed from no room · 10:30 AM – 11:30 AM", "Changed from 10:30 AM – 11:30 AM"]
    tab.click("Why these rooms?")
    expect tab.texts(css(".vacancies .count")) == ["Free on 3 of 3", "Free on 3 of 3"]

    tab.click(save_change)
    expect tab.address() == "/series/{scene.sync}" and tab.is_visible("Your change is saved.")
    expect tab.is_visible("Tuesdays, 11:00 AM – 12:00 PM · 6 people · Organized by Ann Lee")
    expect tiles(tab) == "Cedar, Atrium, Cedar, Cedar, Cedar"
    expect tab.texts(css(".own")) == ["10:30 AM – 11:30 AM", "10:30 AM – 11:30 AM"]
    if each(true, false) { tab.click("Change") } else { tab.back() }
    expect request_in(tab) == "Tue, 11:00 AM, 12:00 PM, 2027-03-16, 2027-03-31, 6"
    expect tab.is_visible("Your change will appear here")
  })
}

test "a date that would lose its room is named beside Save" {
  play(() => {
    tab = crowded_office().open_change()
    review(tab, [("Head count", "9")])
    expect tab.is_visible("Your usual room is Atrium")
    expect tiles(tab) == "Atrium, Atrium, No room, Atrium, No room"
    expect fates(tab)[..2] == ["Changed from Cedar · 6 people", "Changed from 6 people"]
    expect tab.texts(css("form #losing")) == ["Mar 30 would lose its room."]

    review(tab, [("From", "2027-03-30")])
    expect tab.is_visible("No room is free at that time") and tab.is_disabled(save_change)
    tab.click(css(".other-times button", text: "11:00 AM"))
    expect tiles(tab) == "Atrium"
      and tab.is_enabled(save_change)
      and not tab.is_visible(css("#losing"))
  })
}

test "a smaller meeting keeps the rooms that are still in use" {
  play(() => {
    scene = crowded_office()
    tab = scene.open_change()
    review(tab, [("Head count", "4")])
    expect tiles(tab) == "Cedar, Atrium, Nook, Cedar, Cedar"
    retire(scene.admin, "Cedar")
    tab.click("Find rooms")
    expect tab.is_visible("Your usual room is Nook")
      and tiles(tab) == "Nook, Atrium, Nook, Nook, Nook"
  })
}

test "a given-back date is shown as that, and can be booked at the new time afterwards" {
  play(() => {
    scene = crowded_office()
    scene.mia.send(giving_back(scene.mia, scene.sync, day("2027-03-23")))
    tab = scene.open_change()
    review(tab, [("From", "2027-03-23"), ("Until", "2027-03-23")])
    expect tab.is_visible("All of those dates are given back") and tab.is_disabled(save_change)

    review(tab, [("Starts", "2:00 PM"), ("From", "2027-03-02"), ("Until", "2027-03-31")])
    expect tiles(tab) == "Cedar, Cedar, Cedar, Given back, Cedar" and fates(tab)[3] == "by Mia Park"
    expect tab.texts(css(".tally li")) == ["4 in Cedar", "1 given back"]
    tab.click(save_change)
    expect tab.is_visible("by Mia Park")
    tab.click("Book Cedar on Tue, Mar 23")
    tab.visit("/schedule?date=2027-03-23")
    expect tab.texts(css(".agenda .when")) == ["2:00 PM – 3:00 PM"]
  })
}

test "another weekday shows the new dates among the dropped ones" {
  play(() => {
    tab = crowded_office().open_change()
    tab.click("Thu")
    review(tab, [("From", "2027-03-10"), ("Until", "2027-03-25")])
    expect days(tab) == "Mar 11, Mar 16, Mar 18, Mar 23, Mar 25, Mar 30"
    expect tiles(tab) == "Cedar, Dropped, Cedar, Dropped, Cedar, Dropped"
    expect fates(tab) == ["New", "Had no room", "New", "Frees Cedar", "New", "Frees Cedar"]
    expect tab.texts(css(".tally li")) == ["3 in Cedar", "3 dropped"]
    tab.click(save_change)
    expect days(tab) == "Mar 2, Mar 9, Mar 11, Mar 18, Mar 25"
  })
}

test "a change that has gone stale is shown again, each time, before it's saved" {
  play(() => {
    scene = crowded_office()
    tab = scene.open_change()
    review(tab, eleven_from_the_16th)
    _ = book(scene.bo, "Demo", Request {
      ..tuesdays("2027-03-23", "2027-03-23"),
      slot: Slot { start: 690, end: 750 },
    })

    tab.double_click(save_change)
    expect outline(scene.ann, scene.sync) == "Cedar Atrium - Cedar Cedar"
    expect tab.is_focused(css("#stale")) and tab.has_text(css("#stale"), "3 dates are different.")
    expect tab.is_visible("Your usual room is Atrium") and tiles(tab) == "Atrium, Atrium, Atrium"

    second = scene.open_change()
    review(second, [("Until", "2027-04-06")])
    second.click(save_change)
    wait(2s)
    tab.click(save_change)
    expect outline(scene.ann, scene.sync) == "Cedar Atrium - Cedar Cedar Cedar"
    expect tiles(tab) == "Atrium, Atrium, Atrium, Dropped"
      and tab.has_text(css("#stale"), "1 date is different.")
    expect tab.texts(css(".tile:has(mark) .leaf")) == ["Apr 6"]

    wait(2s)
    tab.click(save_change)
    expect outline(scene.ann, scene.sync) == "Cedar Atrium Atrium Atrium Atrium"
  })
}

test "only its organizer has a Change button, or can open that screen" {
  play(() => {
    scene = crowded_office()
    for other in [scene.bo, scene.mia] {
      tab = other.open_tab("/series/{scene.sync}")
      expect tab.title() == "Design sync" and not tab.is_visible("Change")
      tab.visit("/series/{scene.sync}/change")
      expect tab.is_visible("That isn't your series.")
    }
  })
}

test "a From before tomorrow is refused, on saving too" {
  play(() => {
    scene = crowded_office()
    tab = scene.open_change()
    review(tab, [("From", "2027-03-01")])
    expect tab.texts(css(".field-error")) == ["A change can't start before tomorrow."]
    review(tab, [("From", "2027-03-02"), ("Head count", "9")])
    move_clock(15h)
    wait(70s)
    expect notices_in(tab) == ""
    tab.click(save_change)
    expect tab.is_visible("From: A change can't start before tomorrow.")
    expect outline(scene.ann, scene.sync) == "Cedar Atrium - Cedar Cedar"
    review(tab, [("From", "2027-03-03")])
    expect not tab.has_text(css("body"), "before tomorrow")
    tab.click(save_change)
    expect outline(scene.ann, scene.sync) == "Cedar Atrium - Atrium -"
  })
}

// Bo takes both Cedar and the Atrium at 13:00 on March 9 and 16.
fn take_afternoons(office: Office) {
  afternoons = Request { ..tuesdays("2027-03-09", "2027-03-16"), slot: hours(13, 14) }
  _ = (book(office.bo, "Hiring", afternoons), book(office.bo, "Board", afternoons))
}

test "several dates that would lose their rooms are named, and are saved as left over" {
  play(() => {
    office = quiet_office()
    take_afternoons(office)
    tab = office.open_change()
    review(tab, [("Starts", "1:00 PM"), ("From", "2027-03-02")])
    expect tiles(tab) == "Cedar, No room, No room, Cedar, Cedar"
    expect tab.texts(css("form #losing")) == ["Mar 9 and Mar 16 would lose their rooms."]

    tab.click(save_change)
    expect tab.title() == "Design sync" and tiles(tab) == "Cedar, No room, No room, Cedar, Cedar"
    expect tab.is_visible("Tuesdays, 1:00 PM – 2:00 PM · 6 people · Organized by Ann Lee")
    expect office.ann.send(Server.series.one(office.sync)).dates.all(it => it.slot == hours(13, 14))
  })
}

test "a change that has no room on any date shows Save, and says why it can't be pressed" {
  play(() => {
    office = quiet_office()
    take_afternoons(office)
    tab = office.open_change()
    review(tab, [("Starts", "1:00 PM"), ("From", "2027-03-09"), ("Until", "2027-03-16")])
    expect tab.texts(css("#plan")) == ["No room is free at that time"]
    expect tab.is_visible(save_change) and tab.is_disabled(save_change)
    expect tab.texts(css(".review form > .row + p"))
      == ["A change needs a room on at least one date."]
  })
}

test "a shorter run says who gave each date back, and what each dropped date had" {
  play(() => {
    office = quiet_office()
    Office { ann, mia, sync, .. } = office
    for date in ["2027-03-09", "2027-03-30"] { ann.send(giving_back(ann, sync, day(date))) }
    mia.send(giving_back(mia, sync, day("2027-03-16")))
    tab = office.open_change()
    review(tab, [("Until", "2027-03-16")])
    expect tiles(tab) == "Cedar, Given back, Given back, Dropped, Dropped"
    expect fates(tab) == ["Unchanged", "by you", "by Mia Park", "Frees Cedar", "Was given back"]
  })
}
