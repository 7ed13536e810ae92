// Who has each room on one day.
import time { Date }
import server/backend { Now, User }
import ../share/plan { RoomLabel }
import ../share/slots { OfficeTime, Slot }
import ./access
import ./account
import ./rooms
import ./state { State }
import ./vacancies

pub data Booking { key series_id: Text, title: Text, organizer: Text, slot: Slot, is_mine: Bool }
pub data RoomDay { room: RoomLabel, is_retired: Bool, bookings: List<Booking> }
pub data Day { date: Date, clock: OfficeTime, rooms: List<RoomDay> }

// With no date, this gives today. A retired room is only listed if it has a meeting.
export query day(user: User, db: State, now: Now, chosen: Date?) -> Day {
  claim if succeeds {
    every line in result.rooms {
      every it in line.bookings { access.is_discreet(db, user, it.series_id, it.title) }
    }
  }

  clock = db.office_time(now)
  date = chosen else clock.today
  listed = rooms.in_order(db).map(((id, room)) => RoomDay {
    room: vacancies.label(id, room),
    is_retired: room.is_retired,
    bookings: bookings(db, user, id, date),
  })

  Day { date, clock, rooms: listed.filter(it => not it.is_retired or not it.bookings.is_empty()) }
}

fn bookings(db: State, user: User, room_id: Str, date: Date) -> List<Booking> {
  claim if succeeds {
    every it in result { access.is_discreet(db, user, it.series_id, it.title) }
  }

  meetings = db.meetings.all_with_key(it => it.room_day, (room_id, date)).to_list()
  meetings
    .map(((key, meeting)) => booking(db, user, key.0, meeting.slot))
    .sorted_by(it => it.slot.start)
}

fn booking(db: State, user: User, series_id: Str, slot: Slot) -> Booking {
  claim if succeeds { access.is_discreet(db, user, result.series_id, result.title) }

  series = access.series(db, user, series_id, :read)
  Booking {
    series_id,
    title: access.title(db, user, series_id),
    organizer: account.name_of(db, series.organizer_id),
    slot,
    is_mine: access.may(user, series, :organize),
  }
}
