// What an organizer asks for: a weekly time, a head count and a run of dates.
import time { Date }
import ./room_details { Seats }
import ./slots { Slot }

// Monday is 1, as in `Date.weekday`.
pub type Weekday = Int where 1 <= it <= 7

pub data Request { weekday: Weekday, slot: Slot, head_count: Seats, from: Date, until: Date }

// What replaces a saved series' dates, from the request's `from` on.
pub data Change { request: Request, keeps_rooms: Bool }

// The dates of the run that fall on the weekday, in order. Both ends of the run count.
pub fn Request.dates(self) -> List<Date> {
  claim every date: Date {
    result.has(date) == (@from <= date <= @until and date.weekday() == @weekday)
  }

  claim every i in 0..result.size {
    every j in 0..i { result[j] < result[i] }
  }

  @from.through(@until).filter(date => date.weekday() == @weekday)
}

pub fn Request.falls_on(self, date: Date) -> Bool {
  claim result == @dates().has(date)

  @from <= date <= @until and date.weekday() == @weekday
}
