// Reading the list of rooms, at any width.
import calls { Edit }
import test_tabs { BrowserTab, css }
import server/scenarios { TestClient }
import ../share/room_details { RoomDetails, RoomNote }
import ./main { play }
import ./rooms
import ./team { team }

with scenarios, test_tabs

const directions: RoomNote = "Second floor, by the kitchen. Screen, whiteboard and a conference phone. Ask reception for the key. No step."

fn describe_cedar(manager: TestClient, note: RoomNote) {
  cedar = copy manager.send(Server.rooms.list())[1]
  change = Edit.of(cedar.details, RoomDetails { ..cedar.details, note })
  _ = manager.send(Server.rooms.update(cedar.id, change))
}

// No text in the table is cut off, and nothing has to be scrolled sideways. The last cell has only
// the menu's button, which a card pulls into the margin.
fn expect_to_read(tab: BrowserTab, note: Str) {
  expect tab.texts(css("tbody tr > :nth-child(3)")).has(note)
  expect not tab.overflows_horizontally(css("html, :has(> table), td:not(:last-child), td span"))
}

test "everyone can read the whole of a room's location and equipment" {
  set_time_limit(2m)
  play(() => {
    office = team()
    tab = each(office.ann, office.mia).open_tab("/rooms")
    for note in [directions, RoomNote("W".repeat(120))] {
      describe_cedar(office.mia, note)
      tab.reload()
      for width in [390, 800, 1280, 1920] {
        tab.resize(width, 800)
        expect_to_read(tab, note)
      }
    }
  })
}
