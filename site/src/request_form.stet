// The form that asks for a weekly time, a head count and a run of dates.
import locale
import time { Date }
import ../../share/requests { Request, Weekday }
import ../../share/room_details { Seats }
import ../../share/slots { Minute, Slot, minutes_per_day, minutes_per_step }
import ./layout { Field }
import ./wording

const suggested_weeks = 12

pub view RequestForm(first_date: Date, edit slot: Slot, on.change, on.find: Request) {
  live last_date = first_date.plus_days(suggested_weeks * 7 - 1) else first_date

  fn find(weekday: Weekday, head_count: Seats, from: Date, until: Date) {
    await on.find(Request { weekday, slot: @slot, head_count, from, until })
  }

  // The times are in a var that a reload forgets, so the other fields mustn't come back alone.
  // allow(unchecked-edit): The fields only suggest dates, and replace nothing that's saved.
  <form class="card" data-never-store="" on.input={on.change()} on.submit={await find(form)}>
    <WeekdayChoice suggested={first_date.weekday()}/>
    <div class="pair"><SlotFields slot={edit @slot}/></div>
    <div class="pair">
      <Field label="From" name="from" type="date" value="{first_date}" required/>
      <Field label="Until" name="until" type="date" value="{@last_date}" required/>
    </div>
    <Field label="Head count" name="head_count" type="number" min="1" value="4" required/>
    <button class="primary">"Find rooms"</button>
  </form>
}

view WeekdayChoice(suggested: Int) {
  <fieldset>
    <legend>"Every"</legend>
    <div class="weekdays">
      for weekday in 1..=7 {
        <label>
          <input type="radio" name="weekday" value="{weekday}" checked={weekday == suggested}/>
          {locale.weekday_name(weekday, short: true)}
        </label>
      }
    </div>
  </fieldset>
}

view SlotFields(edit slot: Slot) {
  <label>
    "Starts"
    <select value={@slot.start} on.change={@slot = @slot.starting_at(value)}>
      <TimeOptions first={0} last={minutes_per_day - minutes_per_step}/>
    </select>
  </label>
  <label>
    "Ends"
    <select value={@slot.end} on.change={@slot = Slot { start: @slot.start, end: value }}>
      <TimeOptions first={@slot.start + minutes_per_step} last={minutes_per_day}/>
    </select>
  </label>
}

view TimeOptions(first: Int, last: Int) {
  for step in first / minutes_per_step..=last / minutes_per_step {
    minute = step * minutes_per_step
    <option value="{minute}">{wording.clock_time(minute)}</option>
  }
}
