// Working the page, and reading back what it shows.
import test_tabs { BrowserTab, css }
import server/scenarios { TestClient }

pub const hide_name = "Hide the name from everyone else"
pub const save_change = "Save the change"
pub const save_button = ".review button.primary"  // This selects a plan's or a change's.

pub fn sign_in_by_form(tab: BrowserTab, name: Str, password: Str) {
  tab.type("Email", "{name}@example.com")
  tab.type("Password", password)
  tab.click("Sign in")
}

pub fn sign_out(tab: BrowserTab) {
  tab.click("Account menu")
  tab.click("Sign out")
}

// Asks for Tuesdays from 10 to 11, for six people.
pub fn ask(
  organizer: TestClient,
  from: Str = "2027-03-01",
  until: Str = "2027-03-31",
) -> BrowserTab {
  tab = organizer.open_tab("/plan")
  tab.click("Tue")
  tab.type("From", from)
  tab.type("Until", until)
  tab.type("Head count", "6")
  tab.click("Find rooms")
  tab
}

// Types each value in its field, and finds rooms.
pub fn review(tab: BrowserTab, entries: [(Str, Str)]) {
  for (field, text) in entries { tab.type(field, text) }
  tab.click("Find rooms")
}

pub const eleven_from_the_16th: [(Str, Str)] = [("Starts", "11:00 AM"), ("From", "2027-03-16")]

// As in "Tue, 10:30 AM, 11:30 AM, 2027-03-01, 2027-03-31, 6".
pub fn request_in(tab: BrowserTab) -> Text {
  days = ["Mon", "Tue", "Wed", "Thu", "Fri", "Sat", "Sun"].filter(it => tab.is_checked(it))
  fields = ["From", "Until", "Head count"].map(it => tab.value(it))
  (days + tab.texts(css("option:checked")) + fields).join(", ")
}

// What each date's tile says, as in "Cedar, No room, Given back".
pub fn tiles(tab: BrowserTab) -> Text { tab.texts(css(".tile strong")).join(", ") }

pub fn notices_in(tab: BrowserTab) -> Text { tab.texts(css("#notices")).join("") }
