// How the screens write times and dates.
import locale
import time { Date, TimeOfDay }
import ../../share/slots { minutes_per_day }

// As in "10:30 AM".
pub fn clock_time(minute: Int) -> Text {
  locale.time(TimeOfDay.from_ms_since_midnight(minute.floor_mod(minutes_per_day) * 60_000))
}

// As in "Tue, Mar 2".
pub fn short_date(date: Date) -> Text {
  "{locale.date(date, :short_weekday)}, {locale.date(date, :month_and_day)}"
}
