// Times of day, as the office's clock shows them.
import time { Date }

pub const minutes_per_day = 24 * 60
pub const minutes_per_step = 15

// Minutes since midnight. The last one is the midnight that ends the day.
pub type Minute = Int
  where 0 <= it <= minutes_per_day and it % minutes_per_step == 0, "Choose a quarter of an hour."

pub data Slot { start: Minute, end: Minute } where start < end

pub fn Slot.overlaps(self, other: Slot) -> Bool {
  // The rule against double booking rests on this, so it's said a second way: they share a minute.
  claim result == (max(@start, other.start) < min(@end, other.end))

  @start < other.end and other.start < @end
}

// Keeps its length, unless that would take it past midnight.
pub fn Slot.starting_at(self, start: Minute) -> Slot {
  require start < minutes_per_day

  Slot { start, end: min(start + @end - @start, minutes_per_day) }
}

// Returns none if it would no longer fit in the day.
pub fn Slot.shifted(self, minutes: Int) -> Slot? {
  Slot { start: try Minute.of(@start + minutes), end: try Minute.of(@end + minutes) }
}

// What the office's calendar and clock show.
pub data OfficeTime { today: Date, minute: Int }

pub fn OfficeTime.has_reached(self, date: Date, minute: Int) -> Bool {
  // Every rule about time rests on this, so it's said a second way, in minutes from today's start.
  claim if 0 <= @minute < minutes_per_day and 0 <= minute <= minutes_per_day {
    result == (time.days_between(@today, date) * minutes_per_day + minute <= @minute)
  }

  date < @today or (date == @today and minute <= @minute)
}
