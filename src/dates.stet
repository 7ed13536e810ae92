// Changing single dates of a saved series.
import calls
import time { Date }
import server/backend { Tx, User }
import ../share/plan { RoomLabel }
import ../share/slots { OfficeTime }
import ./access
import ./choices
import ./planner
import ./roles { Role }
import ./state { Meeting, MeetingKey, Meetings, Series, State }
import ./vacancies

// `room_id` is the room that the user agreed to give back. The date may have another by now.
export mutation give_back(
  user: User,
  edit db: State,
  edit tx: Tx,
  series_id: Text,
  date: Date,
  room_id: Text,
) {
  spec clock = (old db).office_time((old tx).now)
  spec stored = (old db).meetings.row((series_id, date))
  claim succeeds
    == (may_give_back(old db, user, series_id)
      and stored is some(was)
      and was.status == :booked(room_id)
      and not clock.has_reached(date, was.slot.end))

  claim if succeeds {
    stored is some(was)
      and db.meetings.row((series_id, date)) == Meeting { ..was, status: :given_back(user.id) }
  }

  // Every other date, of this series or any other, is exactly as it was, and so is everything else.
  claim every key: MeetingKey {
    if key != (series_id, date) { identical(db.meetings.row(key), (old db).meetings.row(key)) }
  }

  claim identical(db, State { ..old db, meetings: db.meetings })

  _ = access.series(db, user, series_id, :give_back)
  var meeting = db.meetings.get((series_id, date)) else fail no_such_date()
  if meeting.status is not :booked(_) { fail calls.invalid("That date has no room to give back.") }
  if meeting.status != :booked(room_id) {
    fail calls.invalid("Nothing was given back, since that date now has another room.")
  }

  if db.office_time(tx.now).has_reached(date, meeting.slot.end) {
    fail calls.invalid("That meeting is already over.")
  }

  meeting.status = :given_back(user.id)
  db.meetings.put((series_id, date), meeting)
}

spec fn may_give_back(db: State, user: User, series_id: Text) -> Bool {
  db.series.row(series_id) is some(series)
    and (series.organizer_id == user.id or user.role >= Role.staff.rank())
}

// Gives back every date that hasn't begun. That includes those that were left over, so that they no
// longer count as needing a room.
export mutation give_back_rest(user: User, edit db: State, edit tx: Tx, series_id: Text) {
  claim succeeds == may_give_back(old db, user, series_id)
  claim if succeeds {
    is_ended((old db).meetings, db.meetings, series_id, db.office_time(tx.now), user.id)
  }

  claim identical(db, State { ..old db, meetings: db.meetings })

  _ = access.series(db, user, series_id, :give_back)
  clock = db.office_time(tx.now)
  end_series(edit db.meetings, series_id, clock, user.id)
}

// A date that has been given back already is left alone, so that it still says who did that.
spec fn is_still_to_give(meeting: Meeting, date: Date, clock: OfficeTime) -> Bool {
  meeting.status is not :given_back(_) and not clock.has_reached(date, meeting.slot.start)
}

spec fn is_ended(
  before: Meetings,
  after: Meetings,
  series_id: Text,
  clock: OfficeTime,
  user_id: Text,
) -> Bool {
  every key: MeetingKey {
    if key.0 == series_id and before.row(key) is some(was) and is_still_to_give(was, key.1, clock) {
      after.row(key) == Meeting { ..was, status: :given_back(user_id) }
    } else {
      identical(after.row(key), before.row(key))
    }
  }
}

fn end_series(edit meetings: Meetings, series_id: Text, clock: OfficeTime, user_id: Text) {
  claim is_ended(old meetings, meetings, series_id, clock, user_id)

  rows = meetings.all().under(series_id).to_list()
  for done, (key, meeting) in rows {
    invariant every other: MeetingKey {
      identical(meetings.row(other), (old meetings).row(other))
        or (other.0 == series_id
          and (old meetings).row(other) is some(was)
          and is_still_to_give(was, other.1, clock)
          and meetings.row(other) == Meeting { ..was, status: :given_back(user_id) })
    }

    invariant every (earlier, was) in rows[..done] {
      if is_still_to_give(was, earlier.1, clock) {
        meetings.row(earlier) == Meeting { ..was, status: :given_back(user_id) }
      }
    }

    if meeting.status is :given_back(_) or clock.has_reached(key.1, meeting.slot.start) { continue }
    meetings.put(key, Meeting { ..meeting, status: :given_back(user_id) })
  }
}

// The room that a date could have now, if it has none. It's chosen as it would be in a plan.
pub fn offer(
  db: State,
  clock: OfficeTime,
  series: Series,
  date: Date,
  meeting: Meeting,
) -> RoomLabel? {
  claim if result is some(room) {
    meeting.status is not :booked(_)
      and not clock.has_reached(date, meeting.slot.start)
      and choices.can_host(db, room.id, date, meeting.slot, meeting.head_count, none)
  }

  claim if meeting.status is not :booked(_) and not clock.has_reached(date, meeting.slot.start) {
    choices.is_right_room(
      db,
      result?.id,
      series.usual_room_id,
      date,
      meeting.slot,
      meeting.head_count,
      none,
    )
  }

  if meeting.status is :booked(_) or clock.has_reached(date, meeting.slot.start) { return none }
  found = vacancies.find(db, meeting.slot, [date])
  planner.room_on(found, meeting.head_count, series.usual_room_id, date)
}

// `room_id` is the offer that the organizer saw. Like a plan, it's only booked if it still stands.
export mutation book(
  user: User,
  edit db: State,
  edit tx: Tx,
  series_id: Text,
  date: Date,
  room_id: Text,
) {
  spec office_time = (old db).office_time((old tx).now)
  spec stored = (old db).meetings.row((series_id, date))
  claim succeeds
    == ((old db).series.row(series_id) is some(saved)
      and saved.organizer_id == user.id
      and stored is some(was)
      and offer(old db, office_time, saved, date, was)?.id == room_id)

  claim if succeeds {
    stored is some(was)
      and db.meetings.row((series_id, date)) == Meeting { ..was, status: :booked(room_id) }
  }

  claim db.meetings.differs_only_at((old db).meetings, (series_id, date))
  claim identical(db, State { ..old db, meetings: db.meetings })

  series = access.series(db, user, series_id, :organize)
  meeting = db.meetings.get((series_id, date)) else fail no_such_date()
  clock = db.office_time(tx.now)
  if meeting.status is :booked(_) { fail calls.invalid("That date already has a room.") }
  if clock.has_reached(date, meeting.slot.start) {
    fail calls.invalid("It's too late to book that date.")
  }

  room = offer(db, clock, series, date, meeting)
    else fail calls.invalid("Nothing was booked, since no room is free then any more.")
  if room.id != room_id {
    fail calls.invalid("Nothing was booked, since the room on offer is now {room.name}.")
  }

  db.meetings.put((series_id, date), Meeting { ..meeting, status: :booked(room.id) })
}

fn no_such_date() -> calls.CallError { calls.not_found("The series doesn't meet on that date.") }
