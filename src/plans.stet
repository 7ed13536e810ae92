// Making a plan, and saving it as a series. A plan holds no rooms until it's saved.
import calls
import time { Date }
import server/backend { Now, Tx, User }
import server/private_rows { Private }
import ../share/heading { Heading }
import ../share/plan { Placement, Plan, Vacancy }
import ../share/requests { Request }
import ../share/slots { OfficeTime, Slot }
import ./choices
import ./planner
import ./state { Meeting, MeetingKey, Meetings, Series, State }
import ./vacancies

// A plan, and what explains it. `begun_count` is how many of the run's dates it was too late for.
pub data Proposal { request: Request, plan: Plan, vacancies: List<Vacancy>, begun_count: Int }

pub type Outcome = saved(series_id: Text) | stale(Proposal)

const max_run_days = 366
const max_days_ahead = 731

export query preview(_: User, db: State, now: Now, request: Request) -> Proposal {
  claim succeeds == can_be_planned(db, db.office_time(now), request)
  claim if succeeds { is_right_plan(db, db.office_time(now), request, result.plan) }

  // It's the same plan that `save` compares with.
  claim if succeeds { result == propose(db, db.office_time(now), request) }

  propose(db, db.office_time(now), request)
}

const shifts_in_minutes = [30, -30, 60, -60, 90, -90, 120, -120]
const max_other_times = 3

export query other_times(_: User, db: State, now: Now, request: Request) -> List<Slot> {
  claim if succeeds {
    every it in result {
      has_one_room(db, db.office_time(now), Request { ..request, slot: it }, none)
    }
  }

  nearby_times(db, db.office_time(now), request, none)
}

// The nearest times at which one room could have every date of the request. `replaced_id` is the
// series that it would change, if any.
pub fn nearby_times(
  db: State,
  clock: OfficeTime,
  request: Request,
  replaced_id: Text?,
) -> List<Slot> {
  claim if succeeds {
    every it in result {
      has_one_room(db, clock, Request { ..request, slot: it }, replaced_id)
    }
  }

  dates = dates_to_come(request, clock)
  var slots = List<Slot>()
  for shift in shifts_in_minutes {
    slot = request.slot.shifted(shift) else continue
    if dates.any(date => clock.has_reached(date, slot.start)) { continue }
    if is_one_room_free(db, clock, Request { ..request, slot }, replaced_id) { slots.push(slot) }
    if slots.size == max_other_times { break }
  }

  slots.sorted_by(slot => slot.start)
}

// This works out the dates afresh, since at a later time it may not be too late for today.
fn is_one_room_free(db: State, clock: OfficeTime, request: Request, replaced_id: Text?) -> Bool {
  claim if succeeds and result { has_one_room(db, clock, request, replaced_id) }

  dates = dates_to_place(db, clock, request, replaced_id)
  found = vacancies.find(db, request.slot, dates, replaced_id)
  found.any(it => it.room.seats >= request.head_count and it.free_dates == dates)
}

// Whether some room could have every date that a plan for this request would list.
pub spec fn has_one_room(
  db: State,
  clock: OfficeTime,
  request: Request,
  replaced_id: Text?,
) -> Bool {
  any id: Text {
    every date: Date {
      if is_wanted(date, request, clock) and not choices.is_given_back(db, replaced_id, date) {
        choices.can_host(db, id, date, request.slot, request.head_count, replaced_id)
      }
    }
  }
}

// `seen` comes from the browser, so it's only compared with a plan that's made here and now.
export mutation save(
  edit db: State,
  edit tx: Tx,
  request: Request,
  seen: Plan,
  heading: Heading,
) -> Outcome {
  spec clock = (old db).office_time((old tx).now)

  // It's stale just when the request would now get another plan, which is the one that's sent back.
  // A fresh plan is saved, unless it has no room on any date.
  claim if propose(old db, clock, request) returns fresh {
    if fresh.plan != seen {
      succeeds and result == :stale(fresh)
    } else if any placement in seen.placements { placement.room is not none } {
      succeeds and result is :saved(_)
    } else {
      fails
    }
  }

  // Whatever the browser sends, it's only saved if it's right for the rooms as they are now.
  claim if succeeds and result is :saved(_) {
    can_be_planned(old db, clock, request) and is_right_plan(old db, clock, request, seen)
  }

  claim if fails or result is :stale(_) { identical(db, old db) }
  claim if succeeds and result is :saved(series_id) {
    every placement in seen.placements {
      db.meetings.row((series_id, placement.date)) is some(meeting)
        and meeting.slot == request.slot
        and meeting.head_count == request.head_count
        and meeting.room_id() == placement.room?.id
    }
  }

  // It adds the plan's dates and one series, which is the caller's, and changes nothing else.
  claim if succeeds and result is :saved(series_id) {
    every key: MeetingKey {
      identical(db.meetings.row(key), (old db).meetings.row(key))
        or ((old db).meetings.row(key) is none
          and any placement in seen.placements { key == (series_id, placement.date) })
    }
  }

  claim if succeeds and result is :saved(series_id) {
    (old db).series.row(series_id) is none
      and db.series.row(series_id) is some(added)
      and (added.organizer_id, added.request) == (tx.user_id, request)
      and (added.usual_room_id, added.is_private) == (seen.usual.id, heading.is_private)
      and db.series.differs_only_at((old db).series, series_id)
      and db.titles.differs_only_at((old db).titles, series_id)
  }

  claim identical(db, State {
    ..old db,
    series: db.series,
    titles: db.titles,
    meetings: db.meetings,
  })

  proposal = propose(db, db.office_time(tx.now), request)
  if proposal.plan != seen { return :stale(proposal) }
  plan = proposal.plan
  check_has_a_room(plan)

  id = tx.new_id()
  db.series.insert(id, Series {
    organizer_id: tx.user_id,
    request,
    usual_room_id: plan.usual.id,
    is_private: heading.is_private,
  })

  db.titles.insert(id, Private(tx.user_id, heading.title))
  add_meetings(edit db.meetings, id, request, plan.placements)
  :saved(id)
}

pub fn check_has_a_room(plan: Plan) {
  if plan.placed_count() == 0 { fail calls.invalid("No room is free on any of those dates.") }
}

pub fn add_meetings(
  edit meetings: Meetings,
  series_id: Text,
  request: Request,
  placements: [Placement],
) {
  claim every placement in placements {
    meetings.row((series_id, placement.date)) == meeting_for(request, placement)
  }

  // No other row is touched.
  claim every key: MeetingKey {
    identical(meetings.row(key), (old meetings).row(key))
      or ((old meetings).row(key) is none
        and any placement in placements { key == (series_id, placement.date) })
  }

  for placement in placements {
    meetings.insert((series_id, placement.date), meeting_for(request, placement))
  }
}

fn meeting_for(request: Request, placement: Placement) -> Meeting {
  Meeting {
    slot: request.slot,
    head_count: request.head_count,
    status: if placement.room is some(room) { :booked(room.id) } else { :left_over },
  }
}

// Whether this is a plan that the rules allow, for the rooms and meetings that are stored.
spec fn is_right_plan(db: State, clock: OfficeTime, request: Request, plan: Plan) -> Bool {
  (slot, head_count) = (request.slot, request.head_count)
  dates = plan.placements.map(it => it.date)
  lists_wanted_dates(dates, request, clock)
    and choices.is_right_usual(db, plan.usual.id, dates, slot, head_count, none)
    and every it in plan.placements {
      choices.is_right_room(db, it.room?.id, plan.usual.id, it.date, slot, head_count, none)
    }
}

// Each is listed once, in order.
spec fn lists_wanted_dates(dates: [Date], request: Request, clock: OfficeTime) -> Bool {
  (every date: Date { dates.has(date) == is_wanted(date, request, clock) })
    and every i in 0..dates.size {
      every j in 0..i { dates[j] < dates[i] }
    }
}

// The same, without those that the series `replaced_id` has given back.
pub spec fn lists_dates_to_place(
  db: State,
  dates: [Date],
  request: Request,
  clock: OfficeTime,
  replaced_id: Text?,
) -> Bool {
  (every date: Date {
    dates.has(date)
      == (is_wanted(date, request, clock) and not choices.is_given_back(db, replaced_id, date))
  })
    and every i in 0..dates.size {
      every j in 0..i { dates[j] < dates[i] }
    }
}

pub spec fn is_wanted(date: Date, request: Request, clock: OfficeTime) -> Bool {
  request.from <= date <= request.until
    and date.weekday() == request.weekday
    and not clock.has_reached(date, request.slot.start)
}

pub spec fn can_be_planned(db: State, clock: OfficeTime, request: Request) -> Bool {
  is_bookable_run(request, clock) and any id: Text { choices.fits(db, id, request.head_count) }
}

// The limits are written out again, so that a slip in the constants isn't shared.
spec fn is_bookable_run(request: Request, clock: OfficeTime) -> Bool {
  time.days_between(request.from, request.until) <= 366
    and time.days_between(clock.today, request.until) <= 365 + 366
    and any date: Date { is_wanted(date, request, clock) }
}

fn propose(db: State, clock: OfficeTime, request: Request) -> Proposal {
  claim succeeds == can_be_planned(db, clock, request)
  claim if succeeds {
    result.request == request and is_right_plan(db, clock, request, result.plan)
  }

  // Nobody is sent to a room that's taken or too small, or to a time that has begun.
  claim if succeeds {
    every placement in result.plan.placements {
      not clock.has_reached(placement.date, request.slot.start)
        and if placement.room is some(room) {
          choices.can_host(db, room.id, placement.date, request.slot, request.head_count, none)
        }
    }
  }

  // A date is only left over if no room could have it.
  claim if succeeds {
    every placement in result.plan.placements {
      every id: Text {
        if choices.can_host(db, id, placement.date, request.slot, request.head_count, none) {
          placement.room is not none
        }
      }
    }
  }

  dates = dates_to_come(request, clock)
  found = vacancies.find(db, request.slot, dates)
  plan = planner.place(found, request.head_count, dates) else fail nothing_fits(found)
  Proposal {
    request,
    plan,
    vacancies: large_enough(found, request.head_count),
    begun_count: request.dates().size - dates.size,
  }
}

pub fn large_enough(found: [Vacancy], head_count: Int) -> List<Vacancy> {
  found.filter(it => it.room.seats >= head_count).sorted_by(it => it.room.seats)
}

pub fn nothing_fits(found: [Vacancy]) -> calls.CallError {
  largest = found.max_by(vacancy => vacancy.room.seats)?.room else return calls.invalid(
    "There are no rooms to book yet. Ask your office manager to list them."
  )
  calls.invalid("The largest room, {largest.name}, seats {largest.seats}.", field: "head_count")
}

// Leaves out the dates that the series `replaced_id` has given back.
pub fn dates_to_place(
  db: State,
  clock: OfficeTime,
  request: Request,
  replaced_id: Text?,
) -> List<Date> {
  claim succeeds == is_bookable_run(request, clock)
  claim if succeeds {
    lists_dates_to_place(db, result, request, clock, replaced_id)
  }

  dates = dates_to_come(request, clock)
  id = replaced_id else return dates
  dates.filter(date => db.meetings.get((id, date))?.status is not some(:given_back(_)))
}

// Refuses a run that's too long or too far off, or has no date that can still be booked.
fn dates_to_come(request: Request, clock: OfficeTime) -> List<Date> {
  claim succeeds == is_bookable_run(request, clock)
  claim if succeeds { lists_wanted_dates(result, request, clock) }

  if request.until < request.from {
    fail calls.invalid("The run can't end before it starts.", field: "until")
  }

  if time.days_between(request.from, request.until) > max_run_days {
    fail calls.invalid("A series can run for up to a year.", field: "until")
  }

  if time.days_between(clock.today, request.until) > max_days_ahead {
    fail calls.invalid("Rooms can be booked up to two years ahead.", field: "until")
  }

  dates = request.dates()
  if dates.is_empty() {
    fail calls.invalid("That day of the week doesn't fall between those dates.", field: "until")
  }

  to_come = dates.filter(date => not clock.has_reached(date, request.slot.start))
  if to_come.is_empty() {
    fail calls.invalid("It's too late to book any of those dates.", field: "until")
  }

  to_come
}
