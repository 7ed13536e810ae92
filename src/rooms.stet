// The list of rooms, which office managers keep.
import calls { Edit }
import unicode
import server/backend { Now, Staff, Tx, User }
import ../share/room_details { RoomDetails }
import ./state { Room, State }

// `booking_count` covers today and the days after it.
pub data ListedRoom { key id: Text, details: RoomDetails, is_retired: Bool, booking_count: Int }

// The smallest come first, and those that are retired last.
pub fn in_order(db: State) -> List<(Text, Room)> {
  db.rooms.all().to_list().sorted_by(((_, room)) => {
    (room.is_retired, room.details.seats, unicode.name_key(room.details.name))
  })
}

export query list(_: User, db: State, now: Now) -> List<ListedRoom> {
  today = db.office_time(now).today
  in_order(db).map(((id, room)) => ListedRoom {
    id,
    details: room.details,
    is_retired: room.is_retired,
    booking_count: db.meetings.all_by(it => it.room_day).from((id, today)).through(id).count(),
  })
}

export query are_any_listed(_: User, db: State) -> Bool { db.rooms.size() > 0 }

export mutation add(_: Staff, edit db: State, edit tx: Tx, details: RoomDetails) {
  id = tx.new_id()
  check_name_is_free(db, id, details.name)
  db.rooms.insert(id, Room { details })
}

export mutation update(
  _: Staff,
  edit db: State,
  edit tx: Tx,
  id: Text,
  change: Edit<RoomDetails>,
) -> RoomDetails {
  room = find(db, id)
  details = change.over(room.details)
  check_name_is_free(db, id, details.name)
  if details.seats < room.details.seats {
    clock = db.office_time(tx.now)
    if state.first_too_large(db.meetings, id, details.seats, clock) is some((key, meeting)) {
      fail calls.invalid(
        "A meeting of {meeting.head_count} has this room on {key.1}. Give that date back first.",
        field: "seats",
      )
    }
  }

  db.rooms.put(id, Room { ..room, details })
  details
}

// A retired room isn't offered again, but the meetings that have it keep it.
export mutation set_retired(_: Staff, edit db: State, id: Text, is_retired: Bool) {
  room = find(db, id)
  db.rooms.put(id, Room { ..room, is_retired })
}

fn find(db: State, id: Str) -> Room {
  db.rooms.get(id) else fail calls.not_found("There's no such room.")
}

// This is stricter than the index of names, which has to accept any look-alikes that are stored.
fn check_name_is_free(db: State, room_id: Str, name: Str) {
  wanted = as_read(name)
  for (other_id, other) in db.rooms.all().to_list() {
    if other_id != room_id and as_read(other.details.name) == wanted {
      fail calls.invalid("There's already a room called {other.details.name}.", field: "name")
    }
  }
}

// A page draws any run of spaces as one, and some characters as nothing.
fn as_read(name: Str) -> Text {
  visible = unicode.split_where(name, unicode.is_default_ignorable).join("")
  unicode.name_key(unicode.words(visible).join(" "))
}
