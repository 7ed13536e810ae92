// Saved series, as the page shows them.
import calls { Edit }
import time { Date }
import server/backend { Now, User }
import server/private_rows { Private }
import ../share/heading { Heading }
import ../share/plan { RoomLabel }
import ../share/requests { Request }
import ../share/room_details { Seats }
import ../share/slots { OfficeTime, Slot }
import ./access
import ./account
import ./dates
import ./state { Meeting, Series, State }
import ./vacancies

// `manager` is the name of whoever gave a date back, unless that was its organizer.
pub type Standing = booked(RoomLabel) | left_over | given_back(manager: Text?)

// `offer` is a free room for a date that has none.
pub data SeriesDate {
  key date: Date,
  slot: Slot,
  head_count: Seats,
  standing: Standing,
  offer: RoomLabel?,
  has_begun: Bool,
  is_over: Bool,
}

pub data ShownSeries {
  key id: Text,
  heading: Heading,
  organizer: Text,
  request: Request,
  usual: RoomLabel,
  dates: List<SeriesDate>,
  may_organize: Bool,
  may_give_back: Bool,
}

export query one(user: User, db: State, now: Now, id: Text) -> ShownSeries {
  claim if db.series.row(id) is some(saved) {
    succeeds and every date: Date {
      if db.meetings.row((id, date)) is some(meeting) {
        any day in result.dates {
          day.date == date
            and day.slot == meeting.slot
            and day.standing == standing_of(db, saved, meeting)
            and day.is_over == db.office_time(now).has_reached(date, meeting.slot.end)
        }
      }
    }
  }

  show(db, user, db.office_time(now), id)
}

export query mine(user: User, db: State, now: Now) -> List<ShownSeries> {
  clock = db.office_time(now)
  db.series.all_with_key(it => it.organizer, user.id).keys().map(id => show(db, user, clock, id))
}

export mutation rename(user: User, edit db: State, id: Text, change: Edit<Heading>) -> Heading {
  // A private name is only made public if its organizer says so.
  claim if succeeds {
    (old db).series.row(id) is some(was)
      and was.organizer_id == user.id
      and result == change.over(Heading {
        title: access.title(old db, user, id),
        is_private: was.is_private,
      })
      and db.series.row(id) == Series { ..was, is_private: result.is_private }
  }

  claim db.series.differs_only_at((old db).series, id)
    and db.titles.differs_only_at((old db).titles, id)
  claim identical(db, State { ..old db, series: db.series, titles: db.titles })

  saved = access.series(db, user, id, :organize)
  heading = change.over(Heading { title: access.title(db, user, id), is_private: saved.is_private })
  db.series.put(id, Series { ..saved, is_private: heading.is_private })
  db.titles.put(id, Private(user.id, heading.title))
  heading
}

fn show(db: State, user: User, clock: OfficeTime, id: Text) -> ShownSeries {
  saved = access.series(db, user, id, :read)
  meetings = db.meetings.all().under(id).to_list()
  ShownSeries {
    id,
    heading: Heading { title: access.title(db, user, id), is_private: saved.is_private },
    organizer: account.name_of(db, saved.organizer_id),
    request: saved.request,
    usual: room_label(db, saved.usual_room_id),
    dates: meetings.map((((_, date), meeting)) => show_date(db, clock, saved, date, meeting)),
    may_organize: access.may(user, saved, :organize),
    may_give_back: access.may(user, saved, :give_back),
  }
}

fn show_date(
  db: State,
  clock: OfficeTime,
  saved: Series,
  date: Date,
  meeting: Meeting,
) -> SeriesDate {
  claim result.date == date
    and result.slot == meeting.slot
    and result.standing == standing_of(db, saved, meeting)
    and result.is_over == clock.has_reached(date, meeting.slot.end)

  SeriesDate {
    date,
    slot: meeting.slot,
    head_count: meeting.head_count,
    standing: standing_of(db, saved, meeting),
    offer: dates.offer(db, clock, saved, date, meeting),
    has_begun: clock.has_reached(date, meeting.slot.start),
    is_over: clock.has_reached(date, meeting.slot.end),
  }
}

pub fn standing_of(db: State, saved: Series, meeting: Meeting) -> Standing {
  match meeting.status {
    :booked(room_id) => :booked(room_label(db, room_id))
    :left_over => :left_over
    :given_back(user_id) if user_id == saved.organizer_id => :given_back(none)
    :given_back(user_id) => :given_back(account.name_of(db, user_id))
  }
}

fn room_label(db: State, id: Str) -> RoomLabel {
  vacancies.label(id, db.rooms.get(id) else panic("a room is never removed"))
}
