// The browser's history keeps a tab's titles for whoever uses it next.
import test_tabs { BrowserTab, css }
import server/scenarios { wait }
import ./main { play }
import ./team { team }

with scenarios, test_tabs

const hide_name = "Hide the name from everyone else"

fn headings(tab: BrowserTab) -> List<Text> { tab.texts(css("h1")) }

test "a private series' name heads its screens, but isn't their title" {
  play(() => {
    tab = team().ann.open_tab("/plan")
    tab.click("Find rooms")
    tab.type("Name of the meeting", "Layoffs list")
    tab.click(hide_name)
    tab.click("Save and book 12 dates")
    expect headings(tab) == ["Layoffs list"] and tab.title() == "Private meeting"
    tab.click("Change")
    expect headings(tab) == ["Change Layoffs list"] and tab.title() == "Change Private meeting"
  })
}

test "a name that's hidden as it's given is never the title" {
  play(() => {
    office = team()
    tab = office.ann.open_tab("/series/{office.sync}/change")
    expect tab.title() == "Change Design sync"
    tab.click("Discard")
    expect tab.title() == "Design sync"
    tab.click("Rename")
    always(
      () => not tab.title().contains("Pay review"),
      () => {
        tab.type("Name of the meeting", "Pay review")
        tab.click(hide_name)
        tab.set_network(:late_reply(1s), only: "series/rename")
        tab.click("Save")
        wait(5s)
      },
    )

    expect headings(tab) == ["Pay review"] and tab.title() == "Private meeting"
  })
}
