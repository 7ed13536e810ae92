// Leaving the planning screen and coming back. The scenes start on Monday, March 1, at 9:00.
import test_tabs { BrowserTab, css }
import server/scenarios { TestClient, move_clock, wait }
import ../share/requests { tuesdays }
import ./helpers/accounts { invited }
import ./helpers/bookings { book }
import ./helpers/offices { crowd_tuesdays, furnish }
import ./helpers/screens { hide_name, notices_in, request_in, sign_in_by_form, sign_out, tiles }
import ./main { play }
import ./series

with scenarios, test_tabs

// Ann has found rooms and named her meeting, but hasn't saved it.
fn plan_pay_review() -> (TestClient, BrowserTab) {
  crowd_tuesdays(furnish())
  ann = invited("ann")
  tab = ann.open_tab("/plan")
  tab.click("Tue")
  tab.type("Starts", "10:30 AM")
  tab.type("Until", "2027-03-31")
  tab.type("Head count", "6")
  tab.click("Find rooms")
  tab.type("Name of the meeting", "Pay review")
  tab.click(hide_name)
  (ann, tab)
}

fn expect_pay_review(tab: BrowserTab) {
  expect request_in(tab) == "Tue, 10:30 AM, 11:30 AM, 2027-03-01, 2027-03-31, 6"
  expect tab.is_visible("Your usual room is Cedar")
  expect tiles(tab) == "Cedar, Atrium, No room, Cedar, Cedar"
  expect tab.value("Name of the meeting") == "Pay review" and tab.is_checked(hide_name)
  expect notices_in(tab) == "" and not tab.address().contains("Pay")
}

const first_values = "Mon, 10:00 AM, 11:00 AM, 2027-03-01, 2027-05-23, 4"

fn expect_fresh_start(tab: BrowserTab, request: Str = first_values) {
  expect request_in(tab) == request and tab.is_visible("Your plan will appear here")
  expect notices_in(tab) == ""
  tab.click("Find rooms")
  expect tab.value("Name of the meeting") == "" and not tab.is_checked(hide_name)
}

test "a plan outlasts a look at the Schedule, and saving clears it" {
  play(() => {
    (ann, tab) = plan_pay_review()
    tab.click("Schedule")
    tab.back()
    expect_pay_review(tab)

    tab.click("Save and book 4 dates")
    expect tab.texts(css("h1")) == ["Pay review"] and tab.title() == "Private meeting"
    expect tiles(tab) == "Cedar, Atrium, No room, Cedar, Cedar"
    expect ann.send(Server.series.mine())[0].request.slot.start == 10 * 60 + 30
    expect invited("bo").open_tab(tab.address()).texts(css("h1")) == ["Private meeting"]
    if each(true, false) { tab.click("Plan") } else { tab.back() }
    expect_fresh_start(tab)
  })
}

test "a plan that went stale while its organizer was away is shown again on saving" {
  play(() => {
    (ann, tab) = plan_pay_review()
    tab.click("Rooms")
    _ = book(invited("bo"), "Demo", tuesdays("2027-03-23", "2027-03-23"))
    tab.click("Plan")
    expect_pay_review(tab)

    tab.click("Save and book 4 dates")
    expect ann.send(Server.series.mine()).is_empty() and tab.is_focused(css("#stale"))
    for _ in 0..2 {
      expect tab.is_visible(css("#stale")) and tab.is_visible("Your usual room is Atrium")
      expect tiles(tab) == "Atrium, Atrium, No room, Atrium, Cedar"
      expect tab.value("Name of the meeting") == "Pay review" and tab.is_checked(hide_name)
      tab.click("Schedule")
      tab.back()
    }
  })
}

test "a changed request still keeps its plan from being saved, until it's all cleared" {
  play(() => {
    (_, tab) = plan_pay_review()
    tab.type("Head count", "9")
    tab.click("Meetings")
    tab.click("Plan")
    expect tab.value("Head count") == "9" and tab.is_disabled("Save and book 4 dates")

    if each(true, false) {
      tab.click("Start over")
    } else {
      _ = invited("bo")
      sign_out(tab)
      sign_in_by_form(tab, "bo", "a-password")
      tab.click("Plan")
    }

    expect_fresh_start(tab)
  })
}

test "Plan from here starts over from that day, but coming back to it doesn't" {
  play(() => {
    (_, tab) = plan_pay_review()
    for _ in 0..2 {
      tab.click("Schedule")
      tab.click("Thu 4")
      tab.click("Plan from here")
      expect_fresh_start(tab, "Thu, 10:00 AM, 11:00 AM, 2027-03-04, 2027-05-26, 4")
      tab.type("Name of the meeting", "Retro")
      tab.click("Schedule")
      tab.back()
      tab.back()
      tab.forward()
      expect tab.value("Name of the meeting") == "Retro" and notices_in(tab) == ""
    }

    tab.click("Start over")
    expect_fresh_start(tab)
  })
}

test "the next plan starts from the day that it's opened on" {
  play(() => {
    (_, tab) = plan_pay_review()
    tab.click("Save and book 4 dates")
    move_clock(48h)
    tab.click("Plan")
    expect_fresh_start(tab, "Wed, 10:00 AM, 11:00 AM, 2027-03-03, 2027-05-25, 4")
  })
}

test "a field that's blank or doesn't fit comes back as it was left, until Start over" {
  play(() => {
    (_, tab) = plan_pay_review()
    (field, text) = each(("Head count", "1001"), ("Head count", "21"), ("Until", ""))
    tab.type(field, text)
    tab.click("Find rooms")
    tab.click("Schedule")
    tab.back()
    expect tab.value(field) == text and notices_in(tab) == ""
    expect tab.is_disabled("Save and book 4 dates")
    tab.click("Find rooms")
    expect tab.is_visible(css(".field-error"))
    tab.click("Start over")
    expect not tab.is_visible(css(".field-error"))
    expect_fresh_start(tab)
  })
}

test "a plan that's on its way is kept if its organizer looks away, but not if they start over" {
  play(() => {
    (_, tab) = plan_pay_review()
    tab.set_network(:late_request(5s), only: "plans/preview")
    tab.click(css(".other-times button", text: "11:00 AM"))
    is_wanted = each(true, false)
    tab.click(if is_wanted { "Schedule" } else { "Start over" })
    wait(10s)
    if not is_wanted { return expect_fresh_start(tab) }
    tab.back()
    expect request_in(tab) == "Tue, 11:00 AM, 12:00 PM, 2027-03-01, 2027-03-31, 6"
    expect tiles(tab) == "Cedar, Cedar, Cedar, Cedar, Cedar" and notices_in(tab) == ""
    expect tab.is_enabled("Save and book 5 dates")
  })
}

test "a slow save can't be started over, and clears the plan even if its organizer has left" {
  play(() => {
    (ann, tab) = plan_pay_review()
    tab.set_network(:lost_reply(2), only: "plans/save")
    tab.click("Save and book 4 dates")
    expect tab.is_disabled("Start over")
    tab.click("Schedule")
    wait(45s)
    expect ann.send(Server.series.mine()).size == 1
    tab.click("Plan")
    expect_fresh_start(tab)
  })
}

fn shows_name(tab: BrowserTab) -> Bool { tab.screen().contains("Pay review") }

test "once a session has ended, only the plan's organizer gets it back" {
  play(() => {
    (ann, tab) = plan_pay_review()
    _ = invited("bo")
    expect shows_name(tab)
    doing = each("waiting", "looking away", "saving")
    if doing == "looking away" { tab.click("Schedule") }
    if doing == "saving" {
      tab.set_network(:late_request(1s), only: "plans/save")
      tab.click("Save and book 4 dates")
    }

    expect ann.post("/_calls/sign_out", "").status() == 204
    tab.hide()
    tab.show()
    wait(5s)
    expect tab.is_visible("Your session has ended.") and not shows_name(tab)

    name = each("ann", "bo")
    sign_in_by_form(tab, name, "a-password")
    tab.click("Plan")
    if name == "ann" { expect_pay_review(tab) } else { expect_fresh_start(tab) }
  })
}

test "the name isn't left on the device for a reload to find" {
  play(() => {
    (_, tab) = plan_pay_review()
    tab.reload()
    expect not shows_name(tab)
    expect_fresh_start(tab)
  })
}

test "whoever signs in next can't go Back to the plan" {
  play(() => {
    (_, tab) = plan_pay_review()
    _ = invited("bo")
    tab.click("Schedule")
    sign_out(tab)
    sign_in_by_form(tab, "bo", "a-password")
    tab.back()
    expect not shows_name(tab)
    expect_fresh_start(tab)
  })
}
