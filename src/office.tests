import test_tabs { css }
import server/scenarios
import ./account { joined, signed_in }
import ./main { play }

test "a manager finds the office's time zone, and its clock and date follow"
    with scenarios, test_tabs {
  play(() => {
    tab = signed_in("admin").open_tab("/rooms")
    expect tab.has_text(css(".office-clock"), "It's 9:00 AM on Mon, Mar 1 at the office (UTC). Set")
    tab.click("Set time zone")
    tab.type("Time zone", "pago pago")
    tab.click("Pacific/Pago Pago")
    tab.click("Save")
    expect tab.is_visible("It's 10:00 PM on Sun, Feb 28 at the office (Pacific/Pago Pago).")
  })
}

test "only a manager sets the time zone, and only to a real one" with scenarios {
  play(() => {
    expect joined("ann")
        .send(Server.office.set_time_zone(Edit<Text?>.of(none, "Asia/Tokyo"))) fails e
      and e.kind is :forbidden
    expect signed_in("admin")
        .send(Server.office.set_time_zone(Edit<Text?>.of(none, "Mars"))) fails e
      and e.kind is :invalid
  })
}
