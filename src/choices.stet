// Which room a series or a date has to get, said of the stored rows alone. Nothing here runs. It's
// what the claims in plans.stet, changes.stet and dates.stet hold the planner to, so it shares no
// code with it. `replaced_id` is a series that's being changed, whose own rooms count as free.
import time { Date }
import ../share/requests { Change }
import ../share/slots { Slot }
import ./state { MeetingKey, State }

// No room that fits is free on more of the dates, or is smaller and free on as many.
pub spec fn is_right_usual(
  db: State,
  usual_id: Str,
  dates: [Date],
  slot: Slot,
  head_count: Int,
  replaced_id: Text?,
) -> Bool {
  most = free_count(db, usual_id, dates, slot, replaced_id)
  fits(db, usual_id, head_count) and every other_id: Text {
    if fits(db, other_id, head_count) {
      free_count(db, other_id, dates, slot, replaced_id) < most
        or (free_count(db, other_id, dates, slot, replaced_id) == most
          and seats(db, usual_id) <= seats(db, other_id))
    }
  }
}

// A date gets the usual room if it can, or else the smallest that it can, and has none only if
// there's none to be had.
pub spec fn is_right_room(
  db: State,
  chosen: Text?,
  usual_id: Str,
  date: Date,
  slot: Slot,
  head_count: Int,
  replaced_id: Text?,
) -> Bool {
  match chosen {
    none => every id: Text { not can_host(db, id, date, slot, head_count, replaced_id) }
    some(room_id) => can_host(db, room_id, date, slot, head_count, replaced_id)
      and if can_host(db, usual_id, date, slot, head_count, replaced_id) {
        room_id == usual_id
      } else {
        every id: Text {
          if can_host(db, id, date, slot, head_count, replaced_id) {
            seats(db, room_id) <= seats(db, id)
          }
        }
      }
  }
}

// With "Keep its rooms", the usual room stays if it still fits, and either the weekday and time
// stay too or no room is free more often. Otherwise it's chosen as for a plan.
pub spec fn is_right_usual_for_change(
  db: State,
  id: Text,
  change: Change,
  dates: [Date],
  usual_id: Str,
) -> Bool {
  (slot, head_count) = (change.request.slot, change.request.head_count)
  if change.keeps_rooms
      and db.series.row(id) is some(was)
      and fits(db, was.usual_room_id, head_count)
      and ((was.request.weekday == change.request.weekday and was.request.slot == slot)
        or is_free_most(db, was.usual_room_id, dates, slot, head_count, id)) {
    usual_id == was.usual_room_id
  } else {
    is_right_usual(db, usual_id, dates, slot, head_count, id)
  }
}

// Whether no room that fits is free on more of the dates than this one, which fits too.
spec fn is_free_most(
  db: State,
  room_id: Str,
  dates: [Date],
  slot: Slot,
  head_count: Int,
  replaced_id: Text?,
) -> Bool {
  fits(db, room_id, head_count) and every other_id: Text {
    if fits(db, other_id, head_count) {
      free_count(db, other_id, dates, slot, replaced_id)
        <= free_count(db, room_id, dates, slot, replaced_id)
    }
  }
}

// With "Keep its rooms", a date whose time stays keeps its room, if that can still have it.
// Otherwise its room is chosen as for a plan.
pub spec fn is_right_room_for_change(
  db: State,
  id: Text,
  change: Change,
  usual_id: Str,
  date: Date,
  chosen: Text?,
) -> Bool {
  (slot, head_count) = (change.request.slot, change.request.head_count)
  if change.keeps_rooms
      and own_room(db, id, date, slot) is some(own_id)
      and can_host(db, own_id, date, slot, head_count, id) {
    chosen == own_id
  } else {
    is_right_room(db, chosen, usual_id, date, slot, head_count, id)
  }
}

// The room that a series has on this date, if that's at this very time.
pub spec fn own_room(db: State, series_id: Text, date: Date, slot: Slot) -> Text? {
  if db.meetings.row((series_id, date)) is some(meeting)
      and meeting.slot == slot
      and meeting.status is :booked(room_id) {
    some(room_id)
  } else {
    none
  }
}

pub spec fn can_host(
  db: State,
  room_id: Str,
  date: Date,
  slot: Slot,
  head_count: Int,
  replaced_id: Text?,
) -> Bool {
  fits(db, room_id, head_count) and not is_taken(db, room_id, date, slot, replaced_id)
}

// Whether the room is in use, and seats everyone.
pub spec fn fits(db: State, room_id: Str, head_count: Int) -> Bool {
  db.rooms.row(room_id) is some(room) and not room.is_retired and head_count <= room.details.seats
}

spec fn seats(db: State, room_id: Str) -> Int { db.rooms.row(room_id)?.details.seats else 0 }

pub spec fn free_count(
  db: State,
  room_id: Str,
  dates: [Date],
  slot: Slot,
  replaced_id: Text?,
) -> Int {
  dates.count(date => not is_taken(db, room_id, date, slot, replaced_id))
}

pub spec fn is_taken(db: State, room_id: Str, date: Date, slot: Slot, replaced_id: Text?) -> Bool {
  any key: MeetingKey {
    key.1 == date
      and replaced_id != key.0
      and db.meetings.row(key) is some(meeting)
      and meeting.status is :booked(booked_id)
      and booked_id == room_id
      and meeting.slot.overlaps(slot)
  }
}

pub spec fn is_given_back(db: State, replaced_id: Text?, date: Date) -> Bool {
  replaced_id is some(id) and db.meetings.row((id, date))?.status is some(:given_back(_))
}
