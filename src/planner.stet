// Places a series, given which rooms are free when. It knows nothing of the store or the clock.
import time { Date }
import ../share/plan { Placement, Plan, RoomLabel, Vacancy }

// Returns none if no room seats everyone. Between equal rooms, the earlier in `vacancies` wins.
pub fn place(vacancies: [Vacancy], head_count: Int, dates: [Date]) -> Plan? {
  claim (result is none) == (every vacancy in vacancies { vacancy.room.seats < head_count })

  // Each date is listed once, in order, with the room that `room_on` gives it.
  claim if result is some(made) {
    usual_room(vacancies, head_count) is some(chosen)
      and made.usual == chosen.room
      and made.placements.size == dates.size
      and every i in 0..dates.size {
        made.placements[i].date == dates[i]
          and made.placements[i].room == room_on(vacancies, head_count, chosen.room.id, dates[i])
      }
  }

  // Nobody is sent to a room that's taken, or where they'd have to stand.
  claim if result is some(made) {
    every placement in made.placements {
      if placement.room is some(room) {
        any vacancy in vacancies {
          vacancy.room == room and suits(vacancy, head_count, placement.date)
        }
      }
    }
  }

  usual = (try usual_room(vacancies, head_count)).room
  placements =
    dates.map(date => Placement { date, room: room_on(vacancies, head_count, usual.id, date) })
  Plan { usual, placements }
}

// The claims go by this, and the code by `will_do`, so that a slip in one isn't shared.
spec fn suits(vacancy: Vacancy, head_count: Int, date: Date) -> Bool {
  head_count <= vacancy.room.seats and vacancy.free_dates.has(date)
}

pub fn usual_room(vacancies: [Vacancy], head_count: Int) -> Vacancy? {
  claim (result is none) == (every vacancy in vacancies { vacancy.room.seats < head_count })
  claim if result is some(usual) { vacancies.has(usual) and head_count <= usual.room.seats }

  // No room that fits is free more often, or is smaller and free as often.
  claim every other in vacancies {
    if result is some(usual) and head_count <= other.room.seats {
      other.free_dates.size < usual.free_dates.size
        or (other.free_dates.size == usual.free_dates.size and usual.room.seats <= other.room.seats)
    }
  }

  vacancies
    .filter(vacancy => vacancy.room.seats >= head_count)
    .min_by(vacancy => (-vacancy.free_dates.size, vacancy.room.seats))
}

// The usual room of a series that's changed and keeps its rooms. `was_id` is the one that it has.
pub fn usual_room_again(
  vacancies: [Vacancy],
  head_count: Int,
  was_id: Str,
  is_same_time: Bool,
) -> Vacancy? {
  best = try usual_room(vacancies, head_count)
  was = vacancies.first_where(it => it.room.id == was_id and it.room.seats >= head_count)
    else return best
  if is_same_time or was.free_dates.size == best.free_dates.size { was } else { best }
}

// Returns the usual room if it will do on this date, and otherwise the smallest that will.
pub fn room_on(vacancies: [Vacancy], head_count: Int, usual_id: Str, date: Date) -> RoomLabel? {
  claim (result is none) == (every vacancy in vacancies { not suits(vacancy, head_count, date) })
  claim if result is some(room) {
    any vacancy in vacancies { vacancy.room == room and suits(vacancy, head_count, date) }
  }

  spec is_usual_free = any vacancy in vacancies {
    vacancy.room.id == usual_id and suits(vacancy, head_count, date)
  }

  claim if is_usual_free { result is some(room) and room.id == usual_id }
  claim every other in vacancies {
    if not is_usual_free and suits(other, head_count, date) {
      result is some(room) and room.seats <= other.room.seats
    }
  }

  if room_if_it_will_do(vacancies, head_count, usual_id, date) is some(usual) { return usual }
  vacancies.filter(it => will_do(it, head_count, date)).min_by(it => it.room.seats)?.room
}

// Returns that one room, if it will do on this date.
pub fn room_if_it_will_do(
  vacancies: [Vacancy],
  head_count: Int,
  id: Str,
  date: Date,
) -> RoomLabel? {
  vacancies.first_where(it => it.room.id == id and will_do(it, head_count, date))?.room
}

fn will_do(vacancy: Vacancy, head_count: Int, date: Date) -> Bool {
  vacancy.room.seats >= head_count and vacancy.free_dates.has(date)
}
