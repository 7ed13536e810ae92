// Moving on before the reply to a save has come. The scenes start on Monday, March 1, at 9:00.
import test_tabs { BrowserTab, css }
import server/scenarios { wait }
import ../share/slots { hours }
import ./helpers/bookings { book, half_past_ten, once, retire }
import ./helpers/offices { Office, quiet_office }
import ./helpers/screens { save_button, sign_in_by_form, tiles }
import ./main { play }
import ./series

with scenarios, test_tabs

fn plan_retro(tab: BrowserTab) {
  tab.click("Find rooms")
  tab.type("Name of the meeting", "Retro")
  expect tiles(tab) == times(12, "Nook")
}

fn review_move(tab: BrowserTab) {
  tab.click("Meetings")
  tab.click("Dates of Design sync")
  tab.click("Change")
  tab.type("Starts", "1:00 PM")
  tab.click("Find rooms")
  expect tiles(tab) == times(5, "Cedar")
}

fn times(count: Size, room: Text) -> Text { List.filled(count, room).join(", ") }

fn take_nook(office: Office) {
  _ = book(office.bo, "Call", once("2027-03-08", hours(10, 11), 4))
}

fn take_cedar(office: Office) {
  _ = book(office.bo, "Demo", once("2027-03-16", hours(13, 14), 6))
}

fn save_slowly(tab: BrowserTab) {
  tab.set_network(:late_reply(1500ms), only: "/save")
  tab.click(css(save_button))
}

fn messages(tab: BrowserTab) -> List<Text> { tab.texts(css(".unsaved p")) }

const about_retro = "Nothing was saved. “Retro” isn't booked. Review the plan"
const about_sync = "Nothing was saved. “Design sync” hasn't changed. Review the change"

test "a plan that turns out stale says so on the Schedule, and links to the new one" {
  play(() => {
    office = quiet_office()
    tab = office.ann.open_tab("/plan")
    plan_retro(tab)
    take_nook(office)
    save_slowly(tab)
    tab.click("Schedule")
    wait(5s)
    expect tab.title() == "Schedule" and messages(tab) == [about_retro]
    wait(1m)
    expect messages(tab) == [about_retro] and office.ann.send(Server.series.mine()).size == 1

    tab.click(css("a", text: "Review the plan"))
    expect tiles(tab) == times(12, "Cedar") and tab.value("Name of the meeting") == "Retro"
    expect tab.is_visible(css("#stale")) and messages(tab).is_empty()
    tab.click("Save and book 12 dates")
    expect tab.title() == "Retro" and tiles(tab) == times(12, "Cedar") and messages(tab).is_empty()
  })
}

test "a change that turns out stale says so on Rooms, and links to the new review" {
  play(() => {
    office = quiet_office()
    tab = office.ann.open_tab("/")
    review_move(tab)
    take_cedar(office)
    save_slowly(tab)
    tab.click("Rooms")
    wait(5s)
    expect tab.title() == "Rooms" and messages(tab) == [about_sync]
    expect office.ann.send(Server.series.one(office.sync)).dates.all(it => it.slot == half_past_ten)

    tab.click(css("a", text: "Review the change"))
    expect tiles(tab) == times(5, "Atrium")
    expect tab.is_visible(css("#stale")) and messages(tab).is_empty()
  })
}

test "a change that turned out stale can be discarded, which leaves no message" {
  play(() => {
    office = quiet_office()
    tab = office.ann.open_tab("/")
    review_move(tab)
    take_cedar(office)
    save_slowly(tab)
    tab.click("Rooms")
    wait(5s)
    tab.click(css("a", text: "Review the change"))
    tab.click("Discard")
    expect tab.address() == "/series/{office.sync}"
    expect tab.is_visible("Tuesdays, 10:30 AM – 11:30 AM · 6 people · Organized by Ann Lee")
    expect not tab.screen().contains("Nothing was saved")
  })
}

test "whoever stays on Plan gets just the notice above the new plan" {
  play(() => {
    office = quiet_office()
    tab = office.ann.open_tab("/plan")
    plan_retro(tab)
    take_nook(office)
    save_slowly(tab)
    wait(5s)
    expect tab.is_focused(css("#stale")) and messages(tab).is_empty()
    tab.click("Schedule")
    expect messages(tab).is_empty()
  })
}

test "a plan that's saved says so on the Schedule" {
  play(() => {
    tab = quiet_office().ann.open_tab("/plan")
    plan_retro(tab)
    save_slowly(tab)
    tab.click("Schedule")
    wait(3s)
    expect tab.title() == "Schedule" and tab.is_visible("Your series is saved.")
    expect messages(tab).is_empty()
  })
}

test "a save that can't reach the server says that nothing was saved, once one has moved on" {
  play(() => {
    tab = quiet_office().ann.open_tab("/plan")
    plan_retro(tab)
    tab.set_network(:offline)
    tab.click(css(save_button))
    tab.click("Schedule")
    wait(1m)
    expect messages(tab) == [about_retro] and tab.screen().contains("The server can't be reached.")
    tab.set_network(:ok)
    wait(10s)
    tab.click(css("a", text: "Review the plan"))
    tab.click("Save and book 12 dates")
    expect tab.title() == "Retro" and messages(tab).is_empty()
  })
}

// Ann is on the Schedule, and neither her plan nor her change was saved.
fn miss_both(office: Office) -> BrowserTab {
  tab = office.ann.open_tab("/plan")
  plan_retro(tab)
  take_nook(office)
  save_slowly(tab)
  tab.click("Meetings")
  wait(5s)
  review_move(tab)
  take_cedar(office)
  save_slowly(tab)
  tab.click("Schedule")
  wait(5s)
  expect messages(tab) == [about_retro, about_sync]
  tab
}

test "each message stays until it's dismissed, or its own screen is opened by any route" {
  play(() => {
    office = quiet_office()
    tab = miss_both(office)
    _ = book(office.ann, "Standup", once("2027-03-10", hours(9, 10)))
    for link in ["Meetings", "Dates of Standup", "Change"] { tab.click(link) }
    expect messages(tab) == [about_retro, about_sync]

    tab.click(each("Plan", css(".unsaved .alert:first-child button")))
    expect messages(tab) == [about_sync]
    for link in ["Meetings", "Dates of Design sync"] { tab.click(link) }
    expect messages(tab) == [about_sync]
    tab.click("Change")
    tab.back()
    expect messages(tab).is_empty()
  })
}

test "the messages name meetings, so they're hidden with the session, and from the next person" {
  play(() => {
    office = quiet_office()
    tab = miss_both(office)
    expect office.ann.post("/_calls/sign_out", "").status() == 204
    tab.hide()
    tab.show()
    wait(5s)
    expect tab.is_visible("Your session has ended.") and not tab.screen().contains("Retro")

    name = each("ann", "bo")
    sign_in_by_form(tab, name, "a-password")
    expect messages(tab).size == if name == "ann" { 2 } else { 0 }
  })
}

test "a message is in sight on a screen that's scrolled down" {
  play(() => {
    tab = miss_both(quiet_office())
    tab.resize(each(360, 1280), 400)
    tab.scroll_by(css("h1"), 0.0, 2000.0)
    wait(1s)
    expect tab.bounding_box(css("main")).y < 0.0 and tab.bounding_box(css(".unsaved")).y == 0.0
    expect not tab.overflows_horizontally(css("html"))
    tab.click(css("a", text: "Review the plan"))
    expect messages(tab) == [about_sync]
  })
}

type Fate = saved | stale | refused

// What can be pressed while a save is on its way. `back` may return to the screen that saved.
// Rooms is left to the scene above, since its table needs Chromium, which is too slow for so many.
type Move = meetings | plan | schedule | account | back | find_rooms

fn make_move(tab: BrowserTab, move: Move) {
  match move {
    :meetings => tab.click("Meetings")
    :plan => tab.click("Plan")
    :schedule => tab.click("Schedule")
    :account => {
      tab.click("Account menu")
      tab.click("Your account")
    }
    :back => tab.back()
    :find_rooms => if tab.is_visible("Find rooms") { tab.click("Find rooms") }
  }
}

fn expect_to_be_told(is_change: Bool, fate: Fate, moves: [Move]) {
  office = quiet_office()
  tab = office.ann.open_tab("/")
  for link in ["Schedule", "Meetings", "Plan"] { tab.click(link) }  // so that Back stays in the app
  if is_change { review_move(tab) } else { plan_retro(tab) }
  match fate {
    :saved => {}
    :stale => if is_change { take_cedar(office) } else { take_nook(office) }
    :refused => for room in ["Nook", "Cedar", "Atrium"] { retire(office.mia, room) }
  }

  (before, address) = (office.ann.send(Server.series.mine()), tab.address())
  save_slowly(tab)
  for move in moves { make_move(tab, move) }
  wait(4s)
  is_saved = office.ann.send(Server.series.mine()) != before
  expect is_saved == (fate is :saved) and tab.screen().contains(" is saved.") == is_saved

  // On its own screen, a refusal is an error from the form that was sent.
  wait(1m)
  is_told_by_form = tab.address() == address and tab.screen().contains("There are no rooms")
  not_saved_count = tab.count(css("strong", text: "Nothing was saved."))
  expect not_saved_count == if is_saved or is_told_by_form { 0 } else { 1 }
}

test "whoever presses Save is told once whether it was saved, whatever they press next" {
  set_time_limit(3m)
  play(() => expect_to_be_told(each(false, true), each(Fate.all), [each(Move.all)]))
}

test "whoever presses Save is told once whether it was saved, wherever they wander" (
  is_change: Bool,
  fate: Fate,
  moves: [Move; 3],
) {
  set_time_limit(3m)
  play(() => expect_to_be_told(is_change, fate, moves))
}
