// Draws a day with a line for each room, and the hours running across.
import ../../src/schedule { Booking, Day }
import ./wording

data Hours { first: Int, last: Int }

// The working day, widened to take in any meeting that's outside it.
fn Hours.new(day: Day) -> Hours {
  var hours = Hours { first: 8, last: 18 }
  for line in day.rooms {
    for booking in line.bookings {
      hours.first = min(hours.first, booking.slot.start / 60)
      hours.last = max(hours.last, booking.slot.end.ceil_div(60))
    }
  }

  hours
}

fn Hours.percent_for(self, minutes: Int) -> F64 { F64(minutes * 100) / F64((@last - @first) * 60) }
fn Hours.percent_at(self, minute: Int) -> F64 { @percent_for(minute - @first * 60) }

pub view Timeline(day: Day) {
  live hours = Hours(day)
  live now_percent = @hours.percent_at(day.clock.minute)

  <div class="timeline" tabindex="0" role="group" aria-label="Bookings by room">
    <div style.min-width="{9 + (@hours.last - @hours.first) * 5}rem">
      <div class="line" aria-hidden="true">
        <div class="room"></div>
        <div class="track">
          for hour in @hours.first..@hours.last {
            <small class="hour">{wording.clock_time(hour * 60)}</small>
          }
        </div>
      </div>
      for line in day.rooms key line.room.id {
        <div class="line" role="group" aria-label={line.room.name}>
          <div class="room">
            <strong>{line.room.name}</strong>
            <small>
              if line.is_retired { "Retired" } else { "Seats {line.room.seats}" }
            </small>
          </div>
          <div class="track bookings">
            for hour in @hours.first..@hours.last key hour { <span class="hour"></span> }
            for booking in line.bookings { <Block booking={booking} hours={@hours}/> }
            if day.date == day.clock.today and 0.0 <= @now_percent < 100.0 {
              <span class="now" style.left="{@now_percent}%"></span>
            }
          </div>
        </div>
      }
    </div>
  </div>
}

// A short meeting has little room for words, so the tooltip has them all.
view Block(booking: Booking, hours: Hours) {
  live description = "{booking.title}, {wording.time_range(booking.slot)}, {booking.organizer}"

  <a
    class="booking"
    class.mine={booking.is_mine}
    href="/series/{booking.series_id}"
    aria-label={@description}
    data-tip={@description}
    style.left="{hours.percent_at(booking.slot.start)}%"
    style.width="{hours.percent_for(booking.slot.end - booking.slot.start)}%"
  >
    if booking.slot.end - booking.slot.start >= 30 {
      <b>{booking.title}</b>
      <small>
        if booking.is_mine { "You" } else { "{booking.organizer}" }
      </small>
    }
  </a>
}
