// Moving on before the reply to a save has come. The scenes start on Monday, March 1, at 9:00.
import test_tabs { BrowserTab, css }
import server/scenarios { wait }
import ../share/slots { hours }
import ./changes { half_past_ten }
import ./main { play }
import ./plans { book }
import ./search { once }
import ./series { tiles }
import ./team { Team, team }

with scenarios, test_tabs

const save_button = ".review button.primary"

fn plan_retro(office: Team) -> BrowserTab {
  tab = office.ann.open_tab("/plan")
  tab.click("Find rooms")
  tab.type("Name of the meeting", "Retro")
  expect tiles(tab) == times(12, "Nook")
  tab
}

fn review_move(office: Team, tab: BrowserTab) {
  tab.click("Meetings")
  tab.click("Dates of Design sync")
  tab.click("Change")
  tab.type("Starts", "1:00 PM")
  tab.click("Find rooms")
  expect tiles(tab) == times(5, "Cedar")
}

fn times(count: Size, room: Text) -> Text { List.filled(count, room).join(", ") }

fn take_nook(office: Team) {
  _ = book(office.bo, "Call", once("2027-03-08", hours(10, 11), 4))
}

fn take_cedar(office: Team) {
  _ = book(office.bo, "Demo", once("2027-03-16", hours(13, 14), 6))
}

fn save_slowly(tab: BrowserTab) {
  tab.set_network(:late_reply(1500ms), only: "/save")
  tab.click(css(save_button))
}

fn messages(tab: BrowserTab) -> List<Text> { tab.texts(css(".unsaved p")) }

const about_retro = "Nothing was saved. “Retro” isn't booked. Review the plan"
const about_sync = "Nothing was saved. “Design sync” hasn't changed. Review the change"

test "a plan that turns out stale says so on the Schedule, and links to the new one" {
  play(() => {
    office = team()
    tab = plan_retro(office)
    take_nook(office)
    save_slowly(tab)
    tab.click("Schedule")
    wait(5s)
    expect tab.title() == "Schedule" and messages(tab) == [about_retro]
    wait(1m)
    expect messages(tab) == [about_retro] and office.ann.send(Server.series.mine()).size == 1

    tab.click(css("a", text: "Review the plan"))
    expect tiles(tab) == times(12, "Cedar") and tab.value("Name of the meeting") == "Retro"
    expect tab.is_visible(css("#stale")) and messages(tab).is_empty()
    tab.click("Save and book 12 dates")
    expect tab.title() == "Retro" and tiles(tab) == times(12, "Cedar") and messages(tab).is_empty()
  })
}

test "a change that turns out stale says so on Rooms, and links to the new review" {
  play(() => {
    office = team()
    tab = office.ann.open_tab("/")
    review_move(office, tab)
    take_cedar(office)
    save_slowly(tab)
    tab.click("Rooms")
    wait(5s)
    expect tab.title() == "Rooms" and messages(tab) == [about_sync]
    expect office.ann.send(Server.series.one(office.sync)).dates.all(it => it.slot == half_past_ten)

    tab.click(css("a", text: "Review the change"))
    expect tiles(tab) == times(5, "Atrium")
    expect tab.is_visible(css("#stale")) and messages(tab).is_empty()
  })
}

test "whoever stays on Plan gets just the notice above the new plan" {
  play(() => {
    office = team()
    tab = plan_retro(office)
    take_nook(office)
    save_slowly(tab)
    wait(5s)
    expect tab.is_focused(css("#stale")) and messages(tab).is_empty()
    tab.click("Schedule")
    expect messages(tab).is_empty()
  })
}

test "a plan that's saved says so on the Schedule" {
  play(() => {
    tab = plan_retro(team())
    save_slowly(tab)
    tab.click("Schedule")
    wait(3s)
    expect tab.title() == "Schedule" and tab.is_visible("Your series is saved.")
    expect messages(tab).is_empty()
  })
}
