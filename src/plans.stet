// Making a plan, and saving it as a series. A plan holds no rooms until it's saved.
import server/backend { Now, Tx, User }
import server/private_rows { Private }
import ../share/heading { Heading }
import ../share/plan { Plan, Vacancy }
import ../share/requests { Request }
import ../share/slots { OfficeTime, Slot }
import ./choices
import ./placing
import ./planner
import ./run_dates
import ./state { MeetingKey, Series, State }
import ./suggestions
import ./vacancies

// A plan, and what explains it. `begun_count` is how many of the run's dates it was too late for.
pub data Proposal { request: Request, plan: Plan, vacancies: List<Vacancy>, begun_count: Int }

pub type Outcome = saved(series_id: Text) | stale(Proposal)

export query preview(_: User, db: State, now: Now, request: Request) -> Proposal {
  claim succeeds == run_dates.can_be_planned(db, db.office_time(now), request)
  claim if succeeds { is_right_plan(db, db.office_time(now), request, result.plan) }

  // It's the same plan that `save` compares with.
  claim if succeeds { result == propose(db, db.office_time(now), request) }

  propose(db, db.office_time(now), request)
}

export query other_times(_: User, db: State, now: Now, request: Request) -> List<Slot> {
  claim if succeeds {
    every it in result {
      suggestions.has_one_room(db, db.office_time(now), Request { ..request, slot: it }, none)
    }
  }

  suggestions.nearby_times(db, db.office_time(now), request, none)
}

// `seen` comes from the browser, so it's only compared with a plan that's made here and now.
export mutation save(
  edit db: State,
  edit tx: Tx,
  request: Request,
  seen: Plan,
  heading: Heading,
) -> Outcome {
  spec clock = (old db).office_time((old tx).now)

  // It's stale just when the request would now get another plan, which is the one that's sent back.
  // A fresh plan is saved, unless it has no room on any date.
  claim if propose(old db, clock, request) returns fresh {
    if fresh.plan != seen {
      succeeds and result == :stale(fresh)
    } else if any placement in seen.placements { placement.room is not none } {
      succeeds and result is :saved(_)
    } else {
      fails
    }
  }

  // Whatever the browser sends, it's only saved if it's right for the rooms as they are now.
  claim if succeeds and result is :saved(_) {
    run_dates.can_be_planned(old db, clock, request) and is_right_plan(old db, clock, request, seen)
  }

  claim if fails or result is :stale(_) { identical(db, old db) }
  claim if succeeds and result is :saved(series_id) {
    every placement in seen.placements {
      db.meetings.row((series_id, placement.date)) is some(meeting)
        and meeting.slot == request.slot
        and meeting.head_count == request.head_count
        and meeting.room_id() == placement.room?.id
    }
  }

  // It adds the plan's dates and one series, which is the caller's, and changes nothing else.
  claim if succeeds and result is :saved(series_id) {
    every key: MeetingKey {
      identical(db.meetings.row(key), (old db).meetings.row(key))
        or ((old db).meetings.row(key) is none
          and any placement in seen.placements { key == (series_id, placement.date) })
    }
  }

  claim if succeeds and result is :saved(series_id) {
    (old db).series.row(series_id) is none
      and db.series.row(series_id) is some(added)
      and (added.organizer_id, added.request) == (tx.user_id, request)
      and (added.usual_room_id, added.is_private) == (seen.usual.id, heading.is_private)
      and db.series.differs_only_at((old db).series, series_id)
      and db.titles.differs_only_at((old db).titles, series_id)
  }

  claim identical(db, State {
    ..old db,
    series: db.series,
    titles: db.titles,
    meetings: db.meetings,
  })

  proposal = propose(db, db.office_time(tx.now), request)
  if proposal.plan != seen { return :stale(proposal) }
  plan = proposal.plan
  prove (plan.placed_count() > 0) == (any it in seen.placements { it.room is not none })
  placing.check_has_a_room(plan)

  id = tx.new_id()
  db.series.insert(id, Series {
    organizer_id: tx.user_id,
    request,
    usual_room_id: plan.usual.id,
    is_private: heading.is_private,
  })

  db.titles.insert(id, Private(tx.user_id, heading.title))
  placing.add_meetings(edit db.meetings, id, request, plan.placements)
  :saved(id)
}

// Whether this is a plan that the rules allow, for the rooms and meetings that are stored.
spec fn is_right_plan(db: State, clock: OfficeTime, request: Request, plan: Plan) -> Bool {
  (slot, head_count) = (request.slot, request.head_count)
  dates = plan.placements.map(it => it.date)
  run_dates.lists_dates_to_place(db, dates, request, clock, none)
    and choices.is_right_usual(db, plan.usual.id, dates, slot, head_count, none)
    and every it in plan.placements {
      choices.is_right_room(db, it.room?.id, plan.usual.id, it.date, slot, head_count, none)
    }
}

fn propose(db: State, clock: OfficeTime, request: Request) -> Proposal {
  claim succeeds == run_dates.can_be_planned(db, clock, request)
  claim if succeeds {
    result.request == request and is_right_plan(db, clock, request, result.plan)
  }

  dates = run_dates.dates_to_place(db, clock, request, none)
  found = vacancies.find(db, request.slot, dates)
  plan = planner.place(found, request.head_count, dates) else fail vacancies.nothing_fits(found)
  Proposal {
    request,
    plan,
    vacancies: vacancies.large_enough(found, request.head_count),
    begun_count: request.dates().size - dates.size,
  }
}
