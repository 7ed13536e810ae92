// One day's bookings for every room, or else the meetings that someone is looking for.
import icons { Icon }
import json { Json }
import locale
import storage
import time { Date }
import unicode
import ../../share/search_text { SearchText, max_search_length }
import ../../src/schedule { Day }
import ./layout { Shell }
import ./search_results { SearchResults }
import ./timeline { Timeline }
import ./wording

data Searches { typed: List<Text> = [] }
Searches is Json

// What has been typed in this tab's search box. It may be a private name, so the address has only
// its position here, which nobody else's account can read and signing out erases.
live searches = storage.slot("searches", Searches {}, area: :session, shows_notice: false)

view ScheduleScreen(edit date: Date? = none, edit search: Size? = none) at "/schedule" in Shell {
  live day = await Server.schedule.day(@date)
  live typed: Text = if @search is some(at) { @searches.value.typed.get(at) else "" } else { "" }

  fn search_for(text: Text) {
    count = @searches.value.typed.size
    at = min(@search else count, count)
    @searches.change(it => if at < it.typed.size {
      it.typed[at] = copy text
    } else {
      it.typed.push(copy text)
    })

    @search = at
  }

  <title>"Schedule"</title>
  <main class="flow">
    <form role="search" data-never-store="" on.submit={}>
      <input
        type="search"
        aria-label="Find a meeting"
        placeholder="Find a meeting"
        maxlength={max_search_length}
        autocomplete="off"
        value={@typed}
        on.input={search_for(value)}
      />
    </form>
    if unicode.trim(@typed).is_empty() {
      <DaySchedule day={@day} date={edit @date}/>
    } else if SearchText.of(@typed) is some(words) {
      <SearchResults typed={words}/>
    } else {
      <p role="alert">"Enter up to {max_search_length} characters."</p>
    }
  </main>
}

view DaySchedule(day: Day, edit date: Date?) {
  live booking_count = day.rooms.sum(room => room.bookings.size)

  <header>
    <hgroup>
      <h1>{locale.date(day.date, :full)}</h1>
      <p>
        if @booking_count == 0 {
          "Nothing is booked."
        } else {
          "{@booking_count.with_noun("meeting", "meetings")}"
        }
      </p>
    </hgroup>
    <div class="row">
      <a class="button" href="/schedule">"Today"</a>
      // A form that saves nothing counts as a search, so Back doesn't warn of a lost entry.
      <form on.submit={}>
        <input
          type="date"
          aria-label="Go to date"
          value={some(@date else day.date)}
          on.change={if value is not none { @date = value }}
        />
      </form>
      if day.date >= day.clock.today {
        <a class="button primary" href="/plan?from={day.date}">"Plan from here"</a>
      }
    </div>
  </header>
  <Week chosen={day.date} today={day.clock.today}/>
  if day.rooms.is_empty() {
    <p class="empty">"There are no rooms to show."</p>
  } else {
    <Timeline day={day}/>
    if @booking_count > 0 { <Agenda day={day}/> }
  }
}

view Week(chosen: Date, today: Date) {
  <div class="week">
    <a
      class="button ghost icon"
      aria-label="Previous week"
      href="/schedule?date={chosen.plus_days(-7) else chosen}"
    >
      <Icon name={icons.chevron_left}/>
    </a>
    for weekday in 1..=7 {
      date = chosen.plus_days(weekday - chosen.weekday()) else continue
      <a
        class="day"
        class.today={date == today}
        href="/schedule?date={date}"
        aria-current={if date == chosen { "date" }}
      >
        <small>{locale.date(date, :short_weekday)}</small>
        " {date.day}"
      </a>
    }
    <a
      class="button ghost icon"
      aria-label="Next week"
      href="/schedule?date={chosen.plus_days(7) else chosen}"
    >
      <Icon name={icons.chevron_right}/>
    </a>
  </div>
}

// The same meetings in order of time, with room for their whole names.
view Agenda(day: Day) {
  live meetings = day.rooms
    .flat_map(line => line.bookings.map(booking => (line.room.name, booking)))
    .sorted_by(((_, booking)) => booking.slot.start)

  <ol class="list agenda" aria-label="Meetings in order of time">
    for (room_name, booking) in @meetings key booking.series_id {
      <li>
        <span class="muted when">{wording.time_range(booking.slot)}</span>
        <div>
          <a href="/series/{booking.series_id}">{booking.title}</a>
          <small>"{room_name} · {booking.organizer}"</small>
        </div>
      </li>
    }
  </ol>
}
