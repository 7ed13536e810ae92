// Finding a meeting on the Schedule. The scenes start on Monday, March 1, at 9:00.
import test_tabs { BrowserTab, css }
import server/scenarios { becomes_true, move_clock, wait }
import ../share/heading { Title }
import ../share/slots { Slot, day, hours }
import ./dates
import ./helpers/accounts { id_of }
import ./helpers/bookings { book, giving_back, once }
import ./helpers/offices { Office, varied_office }
import ./helpers/screens {
  eleven_from_the_16th, notices_in, request_in, review, save_change, sign_in_by_form, sign_out,
}
import ./main { play }
import ./people
import ./series

with scenarios, test_tabs

const box = "Find a meeting"

fn names(tab: BrowserTab) -> List<Text> { tab.texts(css(".results a")) }

fn results(tab: BrowserTab) -> List<Text> {
  tab.texts(css(".results :is(a, small, span, strong)")).chunks(4).map(it => it.join(" / "))
}

const both_designs: List<Text> = [
  "design review / Bo Chan / Mon, Mar 1, 2027 · 2:00 PM – 3:00 PM / Nook",
  "Design sync / Ann Lee / Tue, Mar 2, 2027 · 10:30 AM – 11:30 AM / Cedar",
]

test "results take the day's place, and Back returns to them" {
  play(() => {
    scene = varied_office()
    tab = scene.bo.open_tab("/schedule?date=2027-03-20")
    if each(true, false) { tab.resize(390, 800) }
    tab.type(box, "DESIGN")
    tab.press("enter")
    expect results(tab) == both_designs and tab.is_visible("2 meetings match.")
    expect not tab.is_visible("Saturday, March 20, 2027") and not tab.is_visible(css(".timeline"))
    expect not tab.overflows_horizontally(css("main"))

    tab.click("Design sync")
    expect tab.address() == "/series/{scene.sync}"
    if each(true, false) { tab.reload() }
    tab.back()
    expect tab.value(box) == "DESIGN" and results(tab) == both_designs and notices_in(tab) == ""
    tab.type(box, "")
    expect tab.is_visible("Saturday, March 20, 2027") and names(tab).is_empty()
    expect tab.is_focused(box)
  })
}

test "the box says when nothing matches, and spaces alone show the day" {
  play(() => {
    tab = varied_office().bo.open_tab("/schedule")
    tab.type(box, "  lee   des ")
    expect names(tab) == ["Design sync"] and tab.is_visible("1 meeting matches.")
    expect tab.value(box) == "  lee   des "
    for typed in ["design park", "d*", ".", "x".repeat(100)] {
      tab.type(box, typed)
      expect tab.is_visible("No meetings match.") and names(tab).is_empty()
    }

    tab.press("y")
    expect tab.value(box) == "x".repeat(100)
    tab.type(box, each("   ", "\u{3000}"))
    expect tab.is_visible("Monday, March 1, 2027") and tab.is_visible("Nook · Bo Chan")
    expect not tab.is_visible("No meetings match.")
  })
}

test "results keep up with other people's changes" {
  play(() => {
    Office { ann, bo, mia, sync, .. } = varied_office()
    tab = mia.open_tab("/schedule")
    tab.type(box, "sync")
    ann.send(giving_back(ann, sync, day("2027-03-02")))
    next_week = "Design sync / Ann Lee / Tue, Mar 9, 2027 · 10:30 AM – 11:30 AM"
    expect becomes_true(3s, () => results(tab) == ["{next_week} / No room"])

    budget = bo.send(Server.series.mine()).first_where(it => it.heading.title == "Budget")
    bo.send(Server.dates.give_back_rest(budget?.id else panic("Bo has booked it")))
    offer = ann.send(Server.series.one(sync)).dates[1].offer else panic("Cedar is free")
    ann.send(Server.dates.book(sync, day("2027-03-09"), offer.id))
    expect becomes_true(3s, () => results(tab) == ["{next_week} / Cedar"])
    tab.type(box, "budget")
    expect tab.is_visible("No meetings match.")
  })
}

test "results keep up with the clock" {
  play(() => {
    tab = varied_office().bo.open_tab("/schedule")
    move_clock(5h + 59m)
    tab.type(box, "review")
    expect results(tab) == both_designs[..1]
    wait(70s)
    expect results(tab) == ["design review / Bo Chan / Mon, Mar 8, 2027 · 2:00 PM – 3:00 PM / Nook"]
  })
}

test "a manager finds a leaver's series, and ends one" {
  play(() => {
    scene = varied_office()
    _ = scene.mia.send(Server.people.set_disabled(id_of(scene.mia, "bo"), true))
    tab = scene.mia.open_tab("/schedule")
    tab.type(box, "chan")
    expect names(tab) == ["All hands", "Budget", "design review"]
    tab.click("All hands")
    tab.click("End series")
    tab.click("Give them all back")
    tab.back()
    expect names(tab) == ["Budget", "design review"] and notices_in(tab) == ""
  })
}

test "with more than 20 results, it says how many match in all" {
  play(() => {
    ann = varied_office().ann
    labs = List.filled_by(25, i => "Lab {(i + 1).zero_pad(2)}")
    for i, name in labs {
      _ = book(ann, Title(name), once("2027-03-03", Slot { start: i * 15, end: i * 15 + 15 }))
    }

    _ = book(ann, "budget", once("2027-03-04", hours(10, 11)))
    tab = ann.open_tab("/schedule")
    tab.type(box, "lab")
    expect names(tab) == labs[..20] and tab.is_visible("25 meetings match. These are the first 20.")
    tab.type(box, "budget")
    expect tab.texts(css(".results small")) == ["Ann Lee", "Bo Chan"]
  })
}

test "the Schedule's link opens with no search, and Back still finds each earlier one" {
  play(() => {
    tab = varied_office().bo.open_tab("/schedule")
    tab.type(box, "design")
    if each(true, false) { tab.click("Design sync") }
    tab.click("Schedule")
    expect tab.value(box) == "" and tab.is_visible("Monday, March 1, 2027")
    tab.type(box, "annual")
    expect names(tab) == ["Annual planning"]
    tab.back()
    if tab.title() == "Design sync" { tab.back() }
    expect tab.value(box) == "design" and results(tab) == both_designs and notices_in(tab) == ""
  })
}

fn visit_a_result(tab: BrowserTab) {
  tab.click("Schedule")
  tab.type(box, "sync")
  tab.click("Design sync")
}

test "a search leaves an unsaved plan, an unsaved change and what's saved as they were" {
  play(() => {
    Office { ann, sync, .. } = varied_office()
    saved = ann.send(Server.series.mine())
    tab = ann.open_tab("/series/{sync}/change")
    review(tab, eleven_from_the_16th)
    change = (request_in(tab), tab.texts(css(".review")))
    tab.click("Plan")
    review(tab, [("Head count", "7")])
    tab.type("Name of the meeting", "Retro")
    plan = (request_in(tab), tab.texts(css(".review")))

    visit_a_result(tab)
    tab.click("Change")
    expect (request_in(tab), tab.texts(css(".review"))) == change and tab.is_enabled(save_change)
    tab.click("Plan")
    expect (request_in(tab), tab.texts(css(".review"))) == plan
    expect tab.value("Name of the meeting") == "Retro" and notices_in(tab) == ""
    expect ann.send(Server.series.mine()) == saved
  })
}

test "whoever signs in next can't see a private name that was searched for" {
  play(() => {
    ann = varied_office().ann
    _ = book(ann, "Layoffs", once("2027-03-03", hours(9, 10)), is_private: true)
    tab = ann.open_tab("/schedule")
    tab.type(box, "Layoffs")
    expect names(tab) == ["Layoffs"] and not tab.address().contains("Lay")

    if each(true, false) {
      tab.click("Rooms")
      sign_out(tab)
      sign_in_by_form(tab, "bo", "a-password")
      tab.back()
    } else {
      expect ann.post("/_calls/sign_out", "").status() == 204
      tab.hide()
      tab.show()
      wait(5s)
      expect tab.is_visible("Your session has ended.") and not tab.screen().contains("Layoffs")
      sign_in_by_form(tab, "bo", "a-password")
    }

    expect tab.value(box) == "" and not tab.screen().contains("Layoffs")
    tab.type(box, "lee")
    expect names(tab) == ["Design sync", "Private meeting"]
  })
}

test "a search that's made offline shows no other search's results, and catches up" {
  play(() => {
    tab = varied_office().bo.open_tab("/schedule")
    tab.type(box, "design")
    tab.set_network(:offline)
    tab.type(box, "annual")
    wait(40s)
    expect names(tab).is_empty() and not tab.is_visible("No meetings match.")
    tab.set_network(:ok)
    expect becomes_true(30s, () => names(tab) == ["Annual planning"])
  })
}

test "the box works on a device that can store nothing" {
  play(() => {
    tab = varied_office().bo.open_tab("/schedule")
    tab.set_storage_full(true)
    tab.type(box, "design")
    tab.click("Design sync")
    tab.back()
    expect tab.value(box) == "design" and results(tab) == both_designs and notices_in(tab) == ""
  })
}
