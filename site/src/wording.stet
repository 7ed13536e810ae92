// How the screens write times and dates.
import locale
import time { Date, TimeOfDay }
import ../../share/requests { Request }
import ../../share/slots { Slot, minutes_per_day }
import ../../src/series { Standing }

// As in "10:30 AM".
pub fn clock_time(minute: Int) -> Text {
  locale.time(TimeOfDay.from_ms_since_midnight(minute.floor_mod(minutes_per_day) * 60_000))
}

// As in "Tue, Mar 2" or "Tue, Mar 2, 2027".
pub fn short_date(date: Date, with_year: Bool = false) -> Text {
  "{locale.date(date, :short_weekday)}, {month_and_day(date, with_year)}"
}

pub fn month_and_day(date: Date, with_year: Bool) -> Text {
  locale.date(date, if with_year { :medium } else { :month_and_day })
}

// The dates are in order.
pub fn span_years(dates: [Date]) -> Bool { dates.first()?.year != dates.last()?.year }

// A text for each month, as in "March 9 and 16" or "March 9 and 16, 2027". The dates are in order.
pub fn days_by_month(dates: [Date], with_year: Bool) -> List<Text> {
  dates.chunks_by(date => (date.year, date.month)).map(days => {
    named = "{locale.date(days[0], :month)} {locale.list(days.map(it => "{it.day}"))}"
    if with_year { "{named}, {days[0].year}" } else { named }
  })
}

// As in "10:00 AM – 11:30 AM".
pub fn time_range(slot: Slot) -> Text { "{clock_time(slot.start)} – {clock_time(slot.end)}" }

// As in "Tuesdays, 10:00 AM – 11:00 AM · 6 people".
pub fn weekly(request: Request) -> Text {
  "{locale.weekday_name(request.weekday)}s, {time_range(request.slot)} · {people(request.head_count)}"
}

fn people(head_count: Int) -> Text { head_count.with_noun("person", "people") }

// Those of a date's weekday, time and head count that aren't the request's.
pub fn differences(request: Request, date: Date, slot: Slot, head_count: Int) -> List<Text> {
  var found = List<Text>()
  if date.weekday() != request.weekday { found.push(locale.date(date, :weekday)) }
  if slot != request.slot { found.push(time_range(slot)) }
  if head_count != request.head_count { found.push(people(head_count)) }
  found
}

// Where a saved date meets.
pub fn place(standing: Standing) -> Text {
  match standing {
    :booked(room) => room.name
    :left_over => "No room"
    :given_back(_) => "Given back"
  }
}
