// The list of rooms, which office managers keep.
import calls
import unicode
import server/backend { Staff, Tx, User }
import ../share/room_details { RoomDetails }
import ./state { Room, State }

pub data ListedRoom { key id: Text, details: RoomDetails }

// The smallest come first, and those of one size are in order of name.
pub fn by_size(db: State) -> List<ListedRoom> {
  db.rooms.all()
    .to_list()
    .map(((id, room)) => ListedRoom { id, details: room.details })
    .sorted_by(room => (room.details.seats, unicode.name_key(room.details.name)))
}

export query list(_: User, db: State) -> List<ListedRoom> { by_size(db) }

export mutation add(_: Staff, edit db: State, edit tx: Tx, details: RoomDetails) {
  id = tx.new_id()
  check_name_is_free(db, id, details.name)
  db.rooms.insert(id, Room { details })
}

fn check_name_is_free(db: State, room_id: Str, name: Str) {
  (other_id, other) = db.rooms.find(it => it.name, unicode.name_key(name)) else return
  if other_id != room_id {
    fail calls.invalid("There's already a room called {other.details.name}.", field: "name")
  }
}
