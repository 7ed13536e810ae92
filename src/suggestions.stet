// Suggests other times for a plan or a change that has gaps.
import time { Date }
import ../share/requests { Request }
import ../share/slots { OfficeTime, Slot }
import ./choices
import ./run_dates { dates_to_place, is_wanted }
import ./state { State }
import ./vacancies

const shifts_in_minutes = [30, -30, 60, -60, 90, -90, 120, -120]
const max_other_times = 3

// The nearest times at which one room could have every date of the request. `replaced_id` is the
// series that it would change, if any.
pub fn nearby_times(
  db: State,
  clock: OfficeTime,
  request: Request,
  replaced_id: Text?,
) -> List<Slot> {
  claim if succeeds {
    every it in result {
      has_one_room(db, clock, Request { ..request, slot: it }, replaced_id)
    }
  }

  dates = dates_to_place(db, clock, request, none)
  var slots = List<Slot>()
  for shift in shifts_in_minutes {
    slot = request.slot.shifted(shift) else continue
    if dates.any(date => clock.has_reached(date, slot.start)) { continue }
    if is_one_room_free(db, clock, Request { ..request, slot }, replaced_id) { slots.push(slot) }
    if slots.size == max_other_times { break }
  }

  slots.sorted_by(slot => slot.start)
}

// This works out the dates afresh, since at a later time it may not be too late for today.
fn is_one_room_free(db: State, clock: OfficeTime, request: Request, replaced_id: Text?) -> Bool {
  claim if succeeds and result { has_one_room(db, clock, request, replaced_id) }

  dates = dates_to_place(db, clock, request, replaced_id)
  found = vacancies.find(db, request.slot, dates, replaced_id)
  found.any(it => it.room.seats >= request.head_count and it.free_dates == dates)
}

// Whether some room could have every date that a plan for this request would list.
pub spec fn has_one_room(
  db: State,
  clock: OfficeTime,
  request: Request,
  replaced_id: Text?,
) -> Bool {
  any id: Text {
    every date: Date {
      if is_wanted(date, request, clock) and not choices.is_given_back(db, replaced_id, date) {
        choices.can_host(db, id, date, request.slot, request.head_count, replaced_id)
      }
    }
  }
}
