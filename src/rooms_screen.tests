// Reading the list of rooms, at any width.
import calls { Edit }
import test_tabs { BrowserTab, css }
import server/scenarios { TestClient }
import ../share/room_details { RoomDetails, RoomName, RoomNote }
import ./helpers/accounts { signed_in }
import ./helpers/bookings { retire }
import ./helpers/offices { quiet_office }
import ./main { play }
import ./rooms

with scenarios, test_tabs

const directions: RoomNote = "Second floor, by the kitchen. Screen, whiteboard and a conference phone. Ask reception for the key. No step."

fn describe_cedar(manager: TestClient, note: RoomNote) {
  cedar = copy manager.send(Server.rooms.list())[1]
  change = Edit.of(cedar.details, RoomDetails { ..cedar.details, note })
  _ = manager.send(Server.rooms.update(cedar.id, change))
}

// No text in the table is cut off, and nothing has to be scrolled sideways. The last cell has only
// the menu's button, which a card pulls into the margin.
fn expect_to_read(tab: BrowserTab, note: Str) {
  expect tab.texts(css("tbody tr > :nth-child(3)")).has(note)
  expect not tab.overflows_horizontally(css("html, :has(> table), td:not(:last-child), td span"))
}

test "everyone can read the whole of a room's location and equipment" {
  set_time_limit(2m)
  play(() => {
    office = quiet_office()
    tab = each(office.ann, office.mia).open_tab("/rooms")
    for note in [directions, RoomNote("W".repeat(120))] {
      describe_cedar(office.mia, note)
      tab.reload()
      for width in [390, 800, 1280, 1920] {
        tab.resize(width, 800)
        expect_to_read(tab, note)
      }
    }
  })
}

// Text that's `length` characters long, in words of `word_length` wide letters.
fn filler(length: Size, word_length: Size) -> Text {
  Text("{"W".repeat(word_length)} ".repeat(length).first_bytes(length - 1)) + "."
}

test "nothing about a room is cut off, at its longest, in words of any length and at any width" {
  set_time_limit(3m)
  play(() => {
    admin = signed_in("admin")
    listed = [3, 12, 30, 120].map(word_length => RoomDetails {
      name: RoomName(filler(40, word_length)),
      seats: 1000,
      note: RoomNote(filler(120, word_length)),
    })

    for details in listed { admin.send(Server.rooms.add(details)) }
    retire(admin, listed[3].name)
    tab = admin.open_tab("/rooms")
    for width in 320..=1920 by 40 {
      tab.resize(width, 3000)  // Only the rows in sight are drawn.
      for details in listed { expect_to_read(tab, details.note) }
    }
  })
}
