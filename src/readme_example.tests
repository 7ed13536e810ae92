// README.md's example, step by step. If this has to change, so does that.
import test_tabs { BrowserTab, css, open_tab }
import server/scenarios
import ./helpers/screens { review, save_button, sign_in_by_form, tiles }
import ./main { play }

with scenarios, test_tabs

// Returns the plan's rooms, as they were shown before it was saved.
fn book_by_form(tab: BrowserTab, name: Str, from: Str, until: Str, head_count: Str) -> Text {
  tab.click("Plan")
  tab.click("Tue")
  review(tab, [("From", from), ("Until", until), ("Head count", head_count)])
  planned = tiles(tab)
  tab.type("Name of the meeting", name)
  tab.click(css(save_button))
  planned
}

test "a newcomer gets from an empty office to a saved series with one gap filled" {
  play(() => {
    tab = open_tab("/")
    sign_in_by_form(tab, "admin", "a-password")
    tab.click("Rooms")
    for (name, seats) in [("Cedar", "8"), ("Atrium", "20")] {
      tab.click("Add a room")
      tab.type("Name", name)
      tab.type("Number of seats", seats)
      tab.click("Add room")
    }

    expect book_by_form(tab, "Interview", "2028-11-14", "2028-11-14", "6") == "Cedar"
    expect book_by_form(tab, "Board", "2028-11-21", "2028-11-21", "15") == "Atrium"
    planned = book_by_form(tab, "Design sync", "2028-11-07", "2028-11-28", "6")
    expect planned == "Cedar, Atrium, Cedar, Cedar"
    expect tab.title() == "Design sync" and tiles(tab) == planned
    expect tab.texts(css(".tally li")) == ["3 in Cedar", "1 in another room"]
  })
}
