// Changing single dates of a saved series.
import calls
import time { Date }
import server/backend { Tx, User }
import ./access
import ./state { MeetingKey, State }

export mutation give_back(user: User, edit db: State, edit tx: Tx, series_id: Text, date: Date) {
  claim if succeeds {
    db.meetings.row((series_id, date))?.status is some(:given_back(_))
  }

  // Every other date, of this series or any other, is exactly as it was, and so is everything else.
  claim every key: MeetingKey {
    if key != (series_id, date) { identical(db.meetings.row(key), (old db).meetings.row(key)) }
  }

  claim identical(db, State { ..old db, meetings: db.meetings })

  _ = access.series(db, user, series_id, :give_back)
  var meeting = db.meetings.get((series_id, date)) else fail no_such_date()
  if meeting.status is not :booked(_) { fail calls.invalid("That date has no room to give back.") }
  if db.office_time(tx.now).has_reached(date, meeting.slot.end) {
    fail calls.invalid("That meeting is already over.")
  }

  meeting.status = :given_back(user.id)
  db.meetings.put((series_id, date), meeting)
}

// Gives back every date that hasn't begun. That includes those that were left over, so that they no
// longer count as needing a room.
export mutation give_back_rest(user: User, edit db: State, edit tx: Tx, series_id: Text) {
  _ = access.series(db, user, series_id, :give_back)
  clock = db.office_time(tx.now)
  for key in db.meetings.keys_in(:under(series_id)) {
    var meeting = db.meetings.get(key) else continue
    if meeting.status is :given_back(_) or clock.has_reached(key.1, meeting.slot.start) { continue }
    meeting.status = :given_back(user.id)
    db.meetings.put(key, meeting)
  }
}

fn no_such_date() -> calls.CallError { calls.not_found("The series doesn't meet on that date.") }
