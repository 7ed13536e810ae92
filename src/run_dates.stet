// The limits on a run, and which of its dates need a room, for a plan or a change. `replaced_id` is
// the series that's being changed, if any.
import calls
import time { Date }
import ../share/requests { Request }
import ../share/slots { OfficeTime }
import ./choices
import ./state { State }

const max_run_days = 366
const max_days_ahead = 731

// The run's dates that haven't begun, without those that the series `replaced_id` has given back.
pub fn dates_to_place(
  db: State,
  clock: OfficeTime,
  request: Request,
  replaced_id: Text?,
) -> List<Date> {
  claim succeeds == is_bookable_run(request, clock)
  claim if succeeds {
    lists_dates_to_place(db, result, request, clock, replaced_id)
  }

  dates = dates_to_come(request, clock)
  prove lists_dates_to_place(db, dates, request, clock, none)
  id = replaced_id else return dates
  dates.filter(date => db.meetings.get((id, date))?.status is not some(:given_back(_)))
}

// Refuses a run that's too long or too far off, or has no date that can still be booked.
fn dates_to_come(request: Request, clock: OfficeTime) -> List<Date> {
  if request.until < request.from {
    fail calls.invalid("The run can't end before it starts.", field: "until")
  }

  if time.days_between(request.from, request.until) > max_run_days {
    fail calls.invalid("A series can run for up to a year.", field: "until")
  }

  if time.days_between(clock.today, request.until) > max_days_ahead {
    fail calls.invalid("Rooms can be booked up to two years ahead.", field: "until")
  }

  dates = request.dates()
  if dates.is_empty() {
    fail calls.invalid("That day of the week doesn't fall between those dates.", field: "until")
  }

  to_come = dates.filter(date => not clock.has_reached(date, request.slot.start))
  if to_come.is_empty() {
    fail calls.invalid("It's too late to book any of those dates.", field: "until")
  }

  to_come
}

pub spec fn can_be_planned(db: State, clock: OfficeTime, request: Request) -> Bool {
  is_bookable_run(request, clock) and any id: Text { choices.fits(db, id, request.head_count) }
}

// The limits are written out again, so that a slip in the constants isn't shared.
spec fn is_bookable_run(request: Request, clock: OfficeTime) -> Bool {
  time.days_between(request.from, request.until) <= 366
    and time.days_between(clock.today, request.until) <= 365 + 366
    and any date: Date { is_wanted(date, request, clock) }
}

// Each wanted date is listed once, in order, unless the series `replaced_id` has given it back.
pub spec fn lists_dates_to_place(
  db: State,
  dates: [Date],
  request: Request,
  clock: OfficeTime,
  replaced_id: Text?,
) -> Bool {
  (every date: Date {
    dates.has(date)
      == (is_wanted(date, request, clock) and not choices.is_given_back(db, replaced_id, date))
  })
    and every i in 0..dates.size {
      every j in 0..i { dates[j] < dates[i] }
    }
}

pub spec fn is_wanted(date: Date, request: Request, clock: OfficeTime) -> Bool {
  request.from <= date <= request.until
    and date.weekday() == request.weekday
    and not clock.has_reached(date, request.slot.start)
}
