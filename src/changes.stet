// Changing a saved series from some date on. It holds its old rooms until the change is saved.
import calls
import time { Date }
import server/backend { Now, Tx, User }
import ../share/heading { Heading }
import ../share/plan { Placement, Plan, RoomLabel, Vacancy }
import ../share/requests { Change, Request }
import ../share/room_details { Seats }
import ../share/slots { OfficeTime, Slot }
import ./access
import ./choices
import ./placing
import ./planner
import ./run_dates
import ./series { Standing }
import ./state { Meeting, MeetingKey, Meetings, Series, State }
import ./suggestions
import ./vacancies

// A date that the series has now, on or after the change's From.
pub data ReplacedDate {
  key date: Date,
  slot: Slot,
  head_count: Seats,
  standing: Standing,
  is_dropped: Bool,
}

// This is all that an organizer agrees to, so a change is stale if any of it differs. The plan
// leaves out the dates that stay given back.
pub data Review { plan: Plan, replaced: List<ReplacedDate> }

// A review, and what explains it.
pub data ChangeProposal { change: Change, review: Review, vacancies: List<Vacancy> }

pub type ChangeOutcome = saved | stale(ChangeProposal)

// What the form opens with.
pub data Opening { heading: Heading, request: Request }

export query opening(user: User, db: State, now: Now, id: Text) -> Opening {
  saved = access.series(db, user, id, :organize)
  latest = saved.request
  tomorrow = db.office_time(now).today.plus_days(1) else panic("the calendar has ended")
  from = if latest.from < tomorrow { tomorrow } else { latest.from }
  heading = Heading { title: access.title(db, user, id), is_private: saved.is_private }
  Opening { heading, request: Request { ..latest, from } }
}

export query preview(user: User, db: State, now: Now, id: Text, change: Change) -> ChangeProposal {
  claim succeeds == can_be_changed(db, db.office_time(now), user, id, change.request)
  claim if succeeds {
    is_right_review(db, db.office_time(now), id, change, result.review)
  }

  // It's the same review that `save` compares with.
  claim if succeeds {
    db.series.row(id) is some(was) and result == propose(db, db.office_time(now), id, was, change)
  }

  saved = access.series(db, user, id, :organize)
  propose(db, db.office_time(now), id, saved, change)
}

export query other_times(
  user: User,
  db: State,
  now: Now,
  id: Text,
  request: Request,
) -> List<Slot> {
  claim if succeeds {
    every it in result {
      suggestions.has_one_room(db, db.office_time(now), Request { ..request, slot: it }, id)
    }
  }

  _ = access.series(db, user, id, :organize)
  clock = db.office_time(now)

  // A review that's left open overnight still asks for this, and a refusal would be shown unasked.
  if request.from <= clock.today { return [] }
  suggestions.nearby_times(db, clock, request, id)
}

// `seen` comes from the browser, so it's only compared with a review that's made here and now.
export mutation save(
  user: User,
  edit db: State,
  edit tx: Tx,
  id: Text,
  change: Change,
  seen: Review,
) -> ChangeOutcome {
  spec clock = (old db).office_time((old tx).now)
  claim if succeeds { can_be_changed(old db, clock, user, id, change.request) }

  // It's stale just when it would now get another review, which is the one that's sent back. A
  // fresh one is saved, unless it has no room on any date.
  claim if (old db).series.row(id) is some(was)
      and was.organizer_id == user.id
      and propose(old db, clock, id, was, change) returns fresh {
    if fresh.review != seen {
      succeeds and result == :stale(fresh)
    } else if any placement in seen.plan.placements { placement.room is not none } {
      succeeds and result is :saved
    } else {
      fails
    }
  }

  claim if fails or result is :stale(_) { identical(db, old db) }

  // Whatever the browser sends, it's only saved if it's right for the rooms as they are now.
  claim if succeeds and result is :saved { is_right_review(old db, clock, id, change, seen) }

  // Each date ends up as the review has it, and the series has no others from its From on.
  claim if succeeds and result is :saved {
    every placement in seen.plan.placements {
      db.meetings.row((id, placement.date)) is some(meeting)
        and (meeting.slot, meeting.head_count) == (change.request.slot, change.request.head_count)
        and meeting.status
          == if placement.room is some(room) { :booked(room.id) } else { :left_over }
    }
  }

  claim if succeeds and result is :saved {
    every key: MeetingKey {
      (any placement in seen.plan.placements { key == (id, placement.date) })
        or is_cleared((old db).meetings, db.meetings, key, id, change.request)
    }
  }

  // Nobody else loses a room, nor does an earlier date, and one that was given back doesn't get
  // one.
  claim every key: MeetingKey {
    if key.0 != id or key.1 < change.request.from or key.1 <= clock.today {
      identical(db.meetings.row(key), (old db).meetings.row(key))
    } else if (old db).meetings.row(key)?.status is some(:given_back(_)) {
      db.meetings.row(key)?.status is not some(:booked(_))
    }
  }

  claim if succeeds and result is :saved {
    (old db).series.row(id) is some(was)
      and db.series.row(id)
        == Series { ..was, request: change.request, usual_room_id: seen.plan.usual.id }
  }

  claim db.series.differs_only_at((old db).series, id)
  claim identical(db, State {
    ..old db,
    series: db.series,
    meetings: db.meetings,
    last_change: db.last_change,
  })

  saved = access.series(db, user, id, :organize)
  proposal = propose(db, db.office_time(tx.now), id, saved, change)
  if proposal.review != seen { return :stale(proposal) }
  plan = proposal.review.plan
  placing.check_has_a_room(plan)

  db.begin_change(id)
  db.series.put(id, Series { ..saved, request: change.request, usual_room_id: plan.usual.id })
  clear_dates(edit db.meetings, id, change.request)
  placing.add_meetings(edit db.meetings, id, change.request, plan.placements)
  :saved
}

// Removes the series' dates from the request's From on, apart from those that stay given back.
fn clear_dates(edit meetings: Meetings, id: Text, request: Request) {
  claim every key: MeetingKey { is_cleared(old meetings, meetings, key, id, request) }

  rows = meetings.all().under(id).to_list()
  for done, (key, meeting) in rows {
    invariant every other: MeetingKey {
      identical(meetings.row(other), (old meetings).row(other))
        or is_cleared(old meetings, meetings, other, id, request)
    }

    invariant every (earlier, _) in rows[..done] {
      is_cleared(old meetings, meetings, earlier, id, request)
    }

    if key.1 < request.from { continue }
    if meeting.status is :given_back(_) and request.falls_on(key.1) {
      meetings.put(key, Meeting { ..meeting, slot: request.slot, head_count: request.head_count })
    } else {
      meetings.remove(key)
    }
  }
}

spec fn is_cleared(
  before: Meetings,
  after: Meetings,
  key: MeetingKey,
  id: Text,
  request: Request,
) -> Bool {
  if key.0 != id or key.1 < request.from {
    identical(after.row(key), before.row(key))
  } else if before.row(key) is some(was)
      and was.status is :given_back(_)
      and is_in_run(key.1, request) {
    after.row(key)
      == Meeting { slot: request.slot, head_count: request.head_count, status: was.status }
  } else {
    after.row(key) is none
  }
}

spec fn is_in_run(date: Date, request: Request) -> Bool {
  request.from <= date <= request.until and date.weekday() == request.weekday
}

spec fn can_be_changed(
  db: State,
  clock: OfficeTime,
  user: User,
  id: Text,
  request: Request,
) -> Bool {
  db.series.row(id)?.organizer_id == user.id
    and clock.today < request.from
    and run_dates.can_be_planned(db, clock, request)
}

// Whether this is a review that the rules allow, for the rooms and meetings that are stored.
spec fn is_right_review(
  db: State,
  clock: OfficeTime,
  id: Text,
  change: Change,
  review: Review,
) -> Bool {
  plan = review.plan
  dates = plan.placements.map(it => it.date)
  run_dates.lists_dates_to_place(db, dates, change.request, clock, id)
    and choices.is_right_usual_for_change(db, id, change, dates, plan.usual.id)
    and (every it in plan.placements {
      choices.is_right_room_for_change(db, id, change, plan.usual.id, it.date, it.room?.id)
    })
    and lists_replaced_dates(db, id, change.request, review.replaced)
}

// Each of the series' dates from the request's From on is listed, as it's stored.
spec fn lists_replaced_dates(
  db: State,
  id: Text,
  request: Request,
  replaced: [ReplacedDate],
) -> Bool {
  (every date: Date {
    if date >= request.from and db.meetings.row((id, date)) is not none {
      any it in replaced { it.date == date }
    }
  }) and every it in replaced { is_as_stored(db, id, request, it) }
}

spec fn is_as_stored(db: State, id: Text, request: Request, shown: ReplacedDate) -> Bool {
  shown.date >= request.from
    and db.meetings.row((id, shown.date)) is some(meeting)
    and (shown.slot, shown.head_count) == (meeting.slot, meeting.head_count)
    and shown.is_dropped == (not is_in_run(shown.date, request))
    and match shown.standing {
      :booked(room) => meeting.status == :booked(room.id)
      :left_over => meeting.status is :left_over
      :given_back(_) => meeting.status is :given_back(_)
    }
}

fn propose(
  db: State,
  clock: OfficeTime,
  id: Text,
  saved: Series,
  change: Change,
) -> ChangeProposal {
  claim succeeds
    == (clock.today < change.request.from and run_dates.can_be_planned(db, clock, change.request))
  claim if succeeds and db.series.row(id) == saved {
    result.change == change and is_right_review(db, clock, id, change, result.review)
  }

  // Nobody is sent to a room that another series has, or that's too small.
  claim if succeeds {
    every placement in result.review.plan.placements {
      if placement.room is some(room) {
        choices.can_host(
          db, room.id, placement.date, change.request.slot, change.request.head_count, id,
        )
      }
    }
  }

  // So long as no room is promised twice, asking to keep a room that still fits never loses it.
  claim if succeeds and change.keeps_rooms and db.is_valid() {
    every placement in result.review.plan.placements {
      if choices.own_room(db, id, placement.date, change.request.slot) is some(own_id)
          and choices.fits(db, own_id, change.request.head_count) {
        placement.room?.id == own_id
      }
    }
  }

  request = change.request
  if request.from <= clock.today {
    fail calls.invalid("A change can't start before tomorrow.", field: "from")
  }

  dates = run_dates.dates_to_place(db, clock, request, id)
  found = vacancies.find(db, request.slot, dates, replaced_id: id)
  usual = usual_for_change(found, saved, change) else fail vacancies.nothing_fits(found)
  placements = dates.map(date => Placement {
    date,
    room: room_for_change(db, found, id, change, usual.id, date),
  })

  ChangeProposal {
    change,
    review: Review {
      plan: Plan { usual, placements },
      replaced: replaced_dates(db, id, saved, request),
    },
    vacancies: vacancies.large_enough(found, request.head_count),
  }
}

fn usual_for_change(found: [Vacancy], saved: Series, change: Change) -> RoomLabel? {
  (was, request) = (saved.request, change.request)
  if not change.keeps_rooms { return planner.usual_room(found, request.head_count)?.room }
  is_same_time = was.weekday == request.weekday and was.slot == request.slot
  planner.usual_room_again(found, request.head_count, saved.usual_room_id, is_same_time)?.room
}

fn room_for_change(
  db: State,
  found: [Vacancy],
  id: Text,
  change: Change,
  usual_id: Str,
  date: Date,
) -> RoomLabel? {
  claim if lists_free_rooms(db, found, id, change.request.slot, date) {
    choices.is_right_room_for_change(db, id, change, usual_id, date, result?.id)
  }

  request = change.request
  if change.keeps_rooms
      and db.meetings.get((id, date)) is some(was)
      and was.slot == request.slot
      and was.status is :booked(own_id)
      and planner.room_if_it_will_do(found, request.head_count, own_id, date) is some(room) {
    return room
  }

  planner.room_on(found, request.head_count, usual_id, date)
}

// Whether `found` has just the rooms that are in use, and says rightly which are free on this date.
spec fn lists_free_rooms(db: State, found: [Vacancy], id: Text, slot: Slot, date: Date) -> Bool {
  (every it in found {
    db.rooms.row(it.room.id) is some(room)
      and not room.is_retired
      and it.room.seats == room.details.seats
      and it.free_dates.has(date) == (not choices.is_taken(db, it.room.id, date, slot, id))
  })
    and every room_id: Text {
      if db.rooms.row(room_id) is some(room) and not room.is_retired {
        any it in found { it.room.id == room_id }
      }
    }
}

fn replaced_dates(db: State, id: Text, saved: Series, request: Request) -> List<ReplacedDate> {
  claim lists_replaced_dates(db, id, request, result)

  rows = db.meetings.all().under(id).to_list()
  var replaced = List<ReplacedDate>()
  for done, (key, meeting) in rows {
    invariant every it in replaced { is_as_stored(db, id, request, it) }
    invariant every (earlier, _) in rows[..done] {
      if earlier.1 >= request.from {
        any it in replaced { it.date == earlier.1 }
      }
    }

    if key.1 < request.from { continue }
    replaced.push(ReplacedDate {
      date: key.1,
      slot: meeting.slot,
      head_count: meeting.head_count,
      standing: series.standing_of(db, saved, meeting),
      is_dropped: not request.falls_on(key.1),
    })
  }

  replaced
}
