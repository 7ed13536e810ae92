// The browser's history keeps a tab's titles for whoever uses it next.
import test_tabs { BrowserTab, css }
import server/scenarios { wait }
import ../share/requests { tuesdays }
import ./helpers/bookings { book }
import ./helpers/offices { furnish, quiet_office }
import ./helpers/screens { hide_name }
import ./main { play }

with scenarios, test_tabs

fn headings(tab: BrowserTab) -> List<Text> { tab.texts(css("h1")) }

test "a private series' name heads its screens, but isn't their title" {
  play(() => {
    tab = quiet_office().ann.open_tab("/plan")
    tab.click("Find rooms")
    tab.type("Name of the meeting", "Layoffs list")
    tab.click(hide_name)
    tab.click("Save and book 12 dates")
    expect headings(tab) == ["Layoffs list"] and tab.title() == "Private meeting"
    tab.click("Change")
    expect headings(tab) == ["Change Layoffs list"] and tab.title() == "Change Private meeting"
  })
}

test "a name that's hidden as it's given is never the title" {
  play(() => {
    office = quiet_office()
    tab = office.ann.open_tab("/series/{office.sync}/change")
    expect tab.title() == "Change Design sync"
    tab.click("Discard")
    expect tab.title() == "Design sync"
    tab.click("Rename")
    always(
      () => not tab.title().contains("Pay review"),
      () => {
        tab.type("Name of the meeting", "Pay review")
        tab.click(hide_name)
        tab.set_network(:late_reply(1s), only: "series/rename")
        tab.click("Save")
        wait(5s)
      },
    )

    expect headings(tab) == ["Pay review"] and tab.title() == "Private meeting"
  })
}

// Follows each link from each screen that they lead to, so it finds screens that are added later.
// Returns their paths.
fn visit_every_screen(tab: BrowserTab, starts: [Str]) -> Set<Text> {
  var paths = Set<Text>(), to_visit = starts.map(it => Text(it))
  loop {
    address = to_visit.pop() else return paths
    tab.visit(address)
    for text in tab.texts(css("main a, nav a")) {
      link = css("a", text: text)
      if text.is_empty() or tab.count(link) != 1 { continue }
      tab.click(link)
      if paths.add(tab.address().cut('?').0) { to_visit.push(tab.address()) }
      if tab.address() != address { tab.back() }
    }
  }
}

test "no screen's title has a private name, even for its organizer or for a moment" {
  set_time_limit(5m)
  play(() => {
    admin = furnish()
    id = book(admin, "Layoffs list", tuesdays(), is_private: true)
    tab = admin.open_tab("/schedule")
    paths = always(
      () => not tab.title().contains("Layoffs"),
      () => {
        tab.type("Find a meeting", "Layoffs list")
        expect tab.is_visible("1 meeting matches.")
        visit_every_screen(tab, ["/schedule?date=2027-03-02", "/account"])
      },
    )

    expect paths.has("/series/{id}/change") and paths.has("/people")
  })
}
