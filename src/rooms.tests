import test_tabs { css }
import server/scenarios { TestClient, anonymous }
import ./account { joined, signed_in }
import ./main { play }

// Lists three rooms, whose order by size isn't their order by name or by age. Returns the admin.
pub fn furnish() -> TestClient {
  admin = signed_in("admin")
  admin.send(Server.rooms.add(RoomDetails { name: "Cedar", seats: 8 }))
  admin.send(Server.rooms.add(RoomDetails { name: "Atrium", seats: 20 }))
  admin.send(Server.rooms.add(RoomDetails { name: "Nook", seats: 4 }))
  admin
}

test "a manager adds a room, and is told of each mistake" with scenarios, test_tabs {
  play(() => {
    tab = furnish().open_tab("/rooms")
    tab.click("Add a room")
    tab.type("Name", " CEDAR")
    tab.type("Number of seats", "5000")
    tab.click("Add room")
    expect tab.is_visible("Enter a number from 1 to 1,000.")
    tab.type("Number of seats", "6")
    tab.click("Add room")
    expect tab.is_visible("There's already a room called Cedar.")
    tab.type("Name", "Birch")
    tab.click("Add room")
    expect tab.texts(css("tbody tr > :nth-child(1)")) == ["Nook", "Birch", "Cedar", "Atrium"]
    expect tab.texts(css("tbody tr > :nth-child(2)")) == ["4", "6", "8", "20"]
  })
}

test "an employee can't add a room, and a visitor can't see any" with scenarios, test_tabs {
  play(() => {
    ann = joined("ann")
    tab = ann.open_tab("/rooms")
    expect tab.is_visible("No rooms have been listed yet.") and not tab.is_visible("Add a room")
    expect ann.send(Server.rooms.add(RoomDetails { name: "Mine", seats: 1 })) fails e
      and e.kind is :forbidden
    expect anonymous().send(Server.rooms.list()) fails e and e.kind is :signed_out
  })
}
