// Finds out from the store which rooms are free.
import calls
import time { Date }
import unicode
import ../share/plan { RoomLabel, Vacancy }
import ../share/slots { Slot }
import ./choices { free_count, is_taken }
import ./state { Room, State }

pub fn label(id: Str, room: Room) -> RoomLabel {
  RoomLabel { id, name: room.details.name, seats: room.details.seats }
}

// Lists the rooms that are in use, by name, each with those of the dates on which it's free. The
// rooms of the series `replaced_id` count as free.
pub fn find(db: State, slot: Slot, dates: [Date], replaced_id: Text? = none) -> List<Vacancy> {
  claim every vacancy in result {
    db.rooms.row(vacancy.room.id) is some(room)
      and not room.is_retired
      and vacancy.room.name == room.details.name
      and vacancy.room.seats == room.details.seats
      and vacancy.free_dates.size == free_count(db, vacancy.room.id, dates, slot, replaced_id)
      and every date: Date {
        vacancy.free_dates.has(date)
          == (dates.has(date) and not is_taken(db, vacancy.room.id, date, slot, replaced_id))
      }
  }

  // No room is overlooked.
  claim every id: Text {
    if db.rooms.row(id) is some(room) and not room.is_retired {
      any vacancy in result { vacancy.room.id == id }
    }
  }

  var found = List<Vacancy>()
  for (id, room) in db.rooms.all().to_list() {
    if room.is_retired { continue }
    found.push(Vacancy {
      room: label(id, room),
      free_dates: free_dates(db, id, slot, dates, replaced_id),
    })
  }

  found.sorted_by(vacancy => unicode.name_key(vacancy.room.name))
}

fn free_dates(
  db: State,
  room_id: Str,
  slot: Slot,
  dates: [Date],
  replaced_id: Text?,
) -> List<Date> {
  claim result.size == free_count(db, room_id, dates, slot, replaced_id)
  claim every date: Date {
    result.has(date) == (dates.has(date) and not is_taken(db, room_id, date, slot, replaced_id))
  }

  dates.filter(date => is_free(db, room_id, date, slot, replaced_id))
}

fn is_free(db: State, room_id: Str, date: Date, slot: Slot, replaced_id: Text?) -> Bool {
  claim result == (not is_taken(db, room_id, date, slot, replaced_id))

  booked = db.meetings.all_with_key(it => it.room_day, (room_id, date)).to_list()
  booked.all(((key, meeting)) => replaced_id == key.0 or not meeting.slot.overlaps(slot))
}

pub fn large_enough(found: [Vacancy], head_count: Int) -> List<Vacancy> {
  found.filter(it => it.room.seats >= head_count).sorted_by(it => it.room.seats)
}

pub fn nothing_fits(found: [Vacancy]) -> calls.CallError {
  largest = found.max_by(vacancy => vacancy.room.seats)?.room else return calls.invalid(
    "There are no rooms to book yet. Ask your office manager to list them."
  )
  calls.invalid("The largest room, {largest.name}, seats {largest.seats}.", field: "head_count")
}
