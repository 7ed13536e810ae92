// Searching the list of people.
import test_tabs { BrowserTab, css }
import server/scenarios
import ./main { play }
import ./people
import ./team { Team, team }

with scenarios, test_tabs

// Mia has invited Di, and disabled Bo.
fn open_people(office: Team) -> BrowserTab {
  office.mia.send(Server.people.invite("Di Fox", "di@example.com", :member))
  _ = office.mia.send(Server.people.set_disabled(office.bo_id, true))
  office.mia.open_tab("/people")
}

// Who is listed, by the start of their address.
fn listed(tab: BrowserTab) -> Text {
  tab.texts(css("tbody tr > :nth-child(2)")).map(it => Text(it.cut('@').0)).join(" ")
}

fn search(tab: BrowserTab, typed: Str) -> Text {
  tab.type("Search", typed)
  listed(tab)
}

test "people are found by their name, address, role and marks" {
  play(() => {
    tab = open_people(team())
    expect search(tab, "office MANAGER") == "mia" and search(tab, "Employee") == "ann bo di"
    expect search(tab, "invited") == "di" and search(tab, "disabled") == "bo"
    expect search(tab, "admin") == "admin"
    expect search(tab, "lee") == "ann" and search(tab, "ann@example.com") == "ann"
    for hidden in ["staff", "member"] {
      expect search(tab, hidden) == "" and tab.is_visible("No results")
    }
  })
}

test "sorting by role goes from employees up to admins" {
  play(() => {
    tab = open_people(team())
    tab.click("Role")
    expect listed(tab) == "ann bo di mia admin"
  })
}
