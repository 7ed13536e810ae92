// The offices that scenes start from. It's 9:00 on Monday, March 1, 2027, and no time zone is set.
import calls { Edit }
import test_tabs { BrowserTab }
import server/scenarios { TestClient }
import ../../share/requests { Change, Request, tuesdays }
import ../../share/room_details { RoomDetails }
import ../../share/slots { hours }
import ../account { UserName }
import ../changes { Review }
import ../roles { Role }
import ../rooms
import ./accounts { invited, signed_in }
import ./bookings { book, half_past_ten, once }

// Lists three rooms, whose order by size isn't their order by name or by age. Returns the admin.
pub fn furnish() -> TestClient {
  admin = signed_in("admin")
  admin.send(Server.rooms.add(RoomDetails { name: "Cedar", seats: 8 }))
  admin.send(Server.rooms.add(RoomDetails { name: "Atrium", seats: 20 }))
  admin.send(Server.rooms.add(RoomDetails { name: "Nook", seats: 4 }))
  admin
}

// Takes Cedar on March 9, and both Cedar and the Atrium on the 16th, and the Atrium on the 30th.
pub fn crowd_tuesdays(organizer: TestClient) {
  _ = book(organizer, "Hiring", tuesdays("2027-03-09", "2027-03-16"))
  _ = book(organizer, "Board", tuesdays("2027-03-16", "2027-03-16", 15))
  _ = book(organizer, "Audit", tuesdays("2027-03-30", "2027-03-30", 15))
}

// Each of these is furnished. Ann Lee and Bo Chan are employees, and Mia Park is an office manager.
// `sync` is the id of Ann's "Design sync", for 6 people on the Tuesdays in March at 10:30.
pub data Office { admin: TestClient, ann: TestClient, bo: TestClient, mia: TestClient, sync: Text }

// "Design sync" is the only series, and has Cedar on every date.
pub fn quiet_office() -> Office {
  open_office((_, _) => {})
}

// The admin has crowded the Tuesdays, so "Design sync" has Cedar, Atrium, no room, Cedar and Cedar.
pub fn crowded_office() -> Office { open_office((admin, _) => crowd_tuesdays(admin)) }

// Everyone has series to search for, and "Design sync" has no room on March 9.
pub fn varied_office() -> Office {
  office = open_office((_, bo) => {
    _ = book(bo, "All hands", once("2027-03-09", hours(10, 11), 15))
    _ = book(bo, "Budget", once("2027-03-09", hours(10, 11), 6))
  })

  mondays = Request { ..tuesdays(head_count: 4), weekday: 1, slot: hours(14, 15) }
  _ = book(office.bo, "design review", mondays)
  _ = book(office.mia, "Annual planning", once("2027-03-05", hours(9, 12), 12))
  office
}

// `book_first` is given the admin and Bo, who can take rooms before Ann asks for hers.
fn open_office(book_first: fn(TestClient, TestClient)) -> Office {
  admin = furnish()
  (ann, bo, mia) = (hire("ann", "Ann Lee"), hire("bo", "Bo Chan"), hire("mia", "Mia Park", :staff))
  book_first(admin, bo)
  sync = book(ann, "Design sync", Request { ..tuesdays(), slot: half_past_ten })
  Office { admin, ann, bo, mia, sync }
}

fn hire(login: Str, name: UserName, role: Role = :member) -> TestClient {
  person = invited(login, role)
  _ = person.send(Server.account.rename(Edit.of(person.send(Server.account.my_name()), name)))
  person
}

// Ann does each of these to "Design sync".
pub fn Office.review(self, change: Change) -> Review {
  @ann.send(Server.changes.preview(@sync, change)).review
}

pub fn Office.save(self, change: Change) {
  expect @ann.send(Server.changes.save(@sync, change, @review(change))) is :saved
}

pub fn Office.open_change(self) -> BrowserTab {
  tab = @ann.open_tab("/series/{@sync}")
  tab.click("Change")
  tab
}
