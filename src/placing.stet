// Saves a plan's dates as meetings, for a new series or a change.
import calls
import ../share/plan { Placement, Plan }
import ../share/requests { Request }
import ./state { Meeting, MeetingKey, Meetings }

pub fn check_has_a_room(plan: Plan) {
  if plan.placed_count() == 0 { fail calls.invalid("No room is free on any of those dates.") }
}

pub fn add_meetings(
  edit meetings: Meetings,
  series_id: Text,
  request: Request,
  placements: [Placement],
) {
  claim every placement in placements {
    meetings.row((series_id, placement.date)) == meeting_for(request, placement)
  }

  // No other row is touched.
  claim every key: MeetingKey {
    identical(meetings.row(key), (old meetings).row(key))
      or ((old meetings).row(key) is none
        and any placement in placements { key == (series_id, placement.date) })
  }

  for placement in placements {
    meetings.insert((series_id, placement.date), meeting_for(request, placement))
  }
}

fn meeting_for(request: Request, placement: Placement) -> Meeting {
  Meeting {
    slot: request.slot,
    head_count: request.head_count,
    status: if placement.room is some(room) { :booked(room.id) } else { :left_over },
  }
}
