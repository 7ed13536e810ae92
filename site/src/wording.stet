// How the screens write times and dates.
import locale
import time { Date, TimeOfDay }
import ../../share/requests { Request }
import ../../share/slots { Slot, minutes_per_day }
import ../../src/series { Standing }

// As in "10:30 AM".
pub fn clock_time(minute: Int) -> Text {
  locale.time(TimeOfDay.from_ms_since_midnight(minute.floor_mod(minutes_per_day) * 60_000))
}

// As in "Tue, Mar 2".
pub fn short_date(date: Date) -> Text {
  "{locale.date(date, :short_weekday)}, {locale.date(date, :month_and_day)}"
}

// A text for each month, as in "March 9 and 16" or "March 9 and 16, 2027". The dates are in order.
pub fn days_by_month(dates: [Date], with_year: Bool) -> List<Text> {
  dates.chunks_by(date => (date.year, date.month)).map(days => {
    named = "{locale.date(days[0], :month)} {locale.list(days.map(it => "{it.day}"))}"
    if with_year { "{named}, {days[0].year}" } else { named }
  })
}

// As in "10:00 AM – 11:30 AM".
pub fn time_range(slot: Slot) -> Text { "{clock_time(slot.start)} – {clock_time(slot.end)}" }

// As in "Tuesdays, 10:00 AM – 11:00 AM · 6 people".
pub fn weekly(request: Request) -> Text {
  people = request.head_count.with_noun("person", "people")
  "{locale.weekday_name(request.weekday)}s, {time_range(request.slot)} · {people}"
}

// Where a saved date meets.
pub fn place(standing: Standing) -> Text {
  match standing {
    :booked(room) => room.name
    :left_over => "No room"
    :given_back(_) => "Given back"
  }
}
