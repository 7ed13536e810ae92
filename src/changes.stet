// Changing a saved series from some date on. It holds its old rooms until the change is saved.
import calls
import time { Date }
import server/backend { Now, Tx, User }
import ../share/heading { Title }
import ../share/plan { Placement, Plan, RoomLabel, Vacancy }
import ../share/requests { Change, Request }
import ../share/room_details { Seats }
import ../share/slots { OfficeTime, Slot }
import ./access
import ./planner
import ./plans
import ./series { Standing }
import ./state { Meeting, Meetings, Series, State }
import ./vacancies

// A date that the series has now, on or after the change's From.
pub data ReplacedDate {
  key date: Date,
  slot: Slot,
  head_count: Seats,
  standing: Standing,
  is_dropped: Bool,
}

// This is all that an organizer agrees to, so a change is stale if any of it differs. The plan
// leaves out the dates that stay given back.
pub data Review { plan: Plan, replaced: List<ReplacedDate> }

// A review, and what explains it.
pub data ChangeProposal { change: Change, review: Review, vacancies: List<Vacancy> }

pub type ChangeOutcome = saved | stale(ChangeProposal)

// What the form opens with.
pub data Opening { title: Title, request: Request }

export query opening(user: User, db: State, now: Now, id: Text) -> Opening {
  latest = access.series(db, user, id, :organize).request
  tomorrow = db.office_time(now).today.plus_days(1) else panic("the calendar has ended")
  from = if latest.from < tomorrow { tomorrow } else { latest.from }
  Opening { title: access.title(db, user, id), request: Request { ..latest, from } }
}

export query preview(user: User, db: State, now: Now, id: Text, change: Change) -> ChangeProposal {
  saved = access.series(db, user, id, :organize)
  propose(db, db.office_time(now), id, saved, change)
}

export query other_times(
  user: User,
  db: State,
  now: Now,
  id: Text,
  request: Request,
) -> List<Slot> {
  _ = access.series(db, user, id, :organize)
  clock = db.office_time(now)

  // A review that's left open overnight still asks for this, and a refusal would be shown unasked.
  if request.from <= clock.today { return [] }
  plans.nearby_times(db, clock, request, id)
}

// `seen` comes from the browser, so it's only compared with a review that's made here and now.
export mutation save(
  user: User,
  edit db: State,
  edit tx: Tx,
  id: Text,
  change: Change,
  seen: Review,
) -> ChangeOutcome {
  saved = access.series(db, user, id, :organize)
  proposal = propose(db, db.office_time(tx.now), id, saved, change)
  if proposal.review != seen { return :stale(proposal) }
  plan = proposal.review.plan
  plans.check_has_a_room(plan)

  db.begin_change(id)
  db.series.put(id, Series { ..saved, request: change.request, usual_room_id: plan.usual.id })
  clear_dates(edit db.meetings, id, change.request)
  plans.add_meetings(edit db.meetings, id, change.request, plan.placements)
  :saved
}

// Removes the series' dates from the request's From on, apart from those that stay given back.
fn clear_dates(edit meetings: Meetings, id: Text, request: Request) {
  for (key, meeting) in meetings.all().under(id).to_list() {
    if key.1 < request.from { continue }
    if meeting.status is :given_back(_) and request.falls_on(key.1) {
      meetings.put(key, Meeting { ..meeting, slot: request.slot, head_count: request.head_count })
    } else {
      meetings.remove(key)
    }
  }
}

fn propose(
  db: State,
  clock: OfficeTime,
  id: Text,
  saved: Series,
  change: Change,
) -> ChangeProposal {
  request = change.request
  if request.from <= clock.today {
    fail calls.invalid("A change can't start before tomorrow.", field: "from")
  }

  dates = plans.dates_to_place(db, clock, request, id)
  found = vacancies.find(db, request.slot, dates, replaced_id: id)
  usual = usual_room(found, saved, change) else fail plans.nothing_fits(found)
  placements =
    dates.map(date => Placement { date, room: room_on(db, found, id, change, usual.id, date) })
  ChangeProposal {
    change,
    review: Review {
      plan: Plan { usual, placements },
      replaced: replaced_dates(db, id, saved, request),
    },
    vacancies: plans.large_enough(found, request.head_count),
  }
}

fn usual_room(found: [Vacancy], saved: Series, change: Change) -> RoomLabel? {
  (was, request) = (saved.request, change.request)
  if not change.keeps_rooms { return planner.usual_room(found, request.head_count)?.room }
  is_same_time = was.weekday == request.weekday and was.slot == request.slot
  planner.usual_room_again(found, request.head_count, saved.usual_room_id, is_same_time)?.room
}

fn room_on(
  db: State,
  found: [Vacancy],
  id: Text,
  change: Change,
  usual_id: Str,
  date: Date,
) -> RoomLabel? {
  request = change.request
  if change.keeps_rooms
      and db.meetings.get((id, date)) is some(was)
      and was.slot == request.slot
      and was.status is :booked(own_id)
      and planner.room_on(found, request.head_count, own_id, date) is some(room)
      and room.id == own_id {
    return room
  }

  planner.room_on(found, request.head_count, usual_id, date)
}

fn replaced_dates(db: State, id: Text, saved: Series, request: Request) -> List<ReplacedDate> {
  db.meetings.all()
    .under(id)
    .to_list()
    .filter(((key, _)) => key.1 >= request.from)
    .map(((key, meeting)) => ReplacedDate {
      date: key.1,
      slot: meeting.slot,
      head_count: meeting.head_count,
      standing: series.standing_of(db, saved, meeting),
      is_dropped: not request.falls_on(key.1),
    })
}
