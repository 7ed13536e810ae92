// Searching the list of people.
import test_tabs { BrowserTab, css }
import server/scenarios
import ./helpers/accounts { id_of, signed_in }
import ./helpers/offices { Office, quiet_office }
import ./main { play }
import ./people
import ./roles { Role }

with scenarios, test_tabs

// Mia has invited Di, and disabled Bo.
fn open_people(office: Office) -> BrowserTab {
  office.mia.send(Server.people.invite("Di Fox", "di@example.com", :member))
  _ = office.mia.send(Server.people.set_disabled(id_of(office.mia, "bo"), true))
  office.mia.open_tab("/people")
}

// Who is listed, by the start of their address.
fn listed(tab: BrowserTab) -> Text {
  tab.texts(css("tbody tr > :nth-child(2)")).map(it => Text(it.cut('@').0)).join(" ")
}

fn search(tab: BrowserTab, typed: Str) -> Text {
  tab.type("Search", typed)
  listed(tab)
}

test "people are found by their name, address, role and marks" {
  play(() => {
    tab = open_people(quiet_office())
    expect search(tab, "office MANAGER") == "mia" and search(tab, "Employee") == "ann bo di"
    expect search(tab, "invited") == "di" and search(tab, "disabled") == "bo"
    expect search(tab, "admin") == "admin"
    expect search(tab, "lee") == "ann" and search(tab, "ann@example.com") == "ann"
    for hidden in ["staff", "member"] {
      expect search(tab, hidden) == "" and tab.is_visible("No results")
    }
  })
}

// The words in each row, apart from the initials in its picture.
fn shown_rows(tab: BrowserTab) -> List<List<Text>> {
  List.filled_by(tab.count(css("tbody tr")), i => {
    row = "tbody tr:nth-child({i + 1})"
    var text = tab.texts(css("{row} > *")).join(" ").lower_ascii()
    for mark in tab.texts(css("{row} .badge")) {
      text = text.replace(mark.lower_ascii(), " {mark.lower_ascii()} ")
    }

    text.words().list()[1..].map(it => Text(it))
  })
}

test "a search finds just the rows that show each of its words" {
  set_time_limit(3m)
  play(() => {
    (office, admin) = (quiet_office(), signed_in("admin"))
    admin.send(Server.people.invite("Cy Young", "cy@example.com", :staff))
    _ = admin.send(Server.people.set_disabled(id_of(admin, "cy"), true))
    tab = open_people(office)
    (rows, logins) = (shown_rows(tab), listed(tab).words().list().map(it => Text(it)))
    expect rows[3].join(" ") == "cy young cy@example.com office manager invited disabled"

    hidden: List<Text> =
      Role.all.map(it => Text(it.name)) + ["true", "false", "change", id_of(office.mia, "bo")]
    var searches = Set.of(hidden)
    for row in rows {
      for i, word in row {
        before = row[max(i - 1, 0)]
        searches.add(word.upper_ascii())
        searches.add(word[1..])
        searches.add("{word} {before}")
        searches.add("{before}{word}")
        searches.add("{word} invited")
      }
    }

    for typed in searches {
      var found = List<Text>()
      for i, row in rows {
        if typed.lower_ascii().words().list().all(it => row.any(shown => shown.contains(it))) {
          found.push(logins[i])
        }
      }

      expect (typed, search(tab, typed)) == (typed, found.join(" "))
    }
  })
}

test "sorting by role goes from employees up to admins" {
  play(() => {
    tab = open_people(quiet_office())
    tab.click("Role")
    expect listed(tab) == "ann bo di mia admin"
  })
}
