// The form that asks for a weekly time, a head count and a run of dates.
import locale
import time { Date }
import ../../share/requests { Request, Weekday }
import ../../share/room_details { Seats }
import ../../share/slots { Slot, minutes_per_day, minutes_per_step }
import ./entries { Entries }
import ./layout { Field }
import ./wording

// `children` are any more fields.
pub view RequestForm(edit entries: Entries, children: view(), on.find: Request) {
  // These are read from the form, so that one that doesn't fit gets its message.
  fn find(weekday: Weekday, head_count: Seats, from: Date, until: Date) {
    await on.find(Request { weekday, slot: @entries.slot, head_count, from, until })
  }

  // A reload forgets a suggested time that was picked, so the other fields mustn't come back alone.
  <form class="card" data-never-store="" on.submit={await find(form)}>
    <WeekdayChoice chosen={edit @entries.weekday}/>
    <div class="pair"><SlotFields slot={edit @entries.slot}/></div>
    <div class="pair">
      <Field label="From" name="from" type="date" value={edit @entries.from} required/>
      <Field label="Until" name="until" type="date" value={edit @entries.until} required/>
    </div>
    <Field
      label="Head count"
      name="head_count"
      type="number"
      min="1"
      value={edit @entries.head_count}
      required
    />
    children()
    <button class="primary">"Find rooms"</button>
  </form>
}

view WeekdayChoice(edit chosen: Weekday) {
  <fieldset>
    <legend>"Every"</legend>
    <div class="weekdays">
      for weekday in 1..=7 {
        <label>
          <input
            type="radio"
            name="weekday"
            value="{weekday}"
            checked={weekday == @chosen}
            on.change={@chosen = weekday}
          />
          {locale.weekday_name(weekday, short: true)}
        </label>
      }
    </div>
  </fieldset>
}

view SlotFields(edit slot: Slot) {
  <label>
    "Starts"
    <select value={@slot.start} on.change={@slot = @slot.starting_at(value)}>
      <TimeOptions first={0} last={minutes_per_day - minutes_per_step}/>
    </select>
  </label>
  <label>
    "Ends"
    <select value={@slot.end} on.change={@slot = Slot { start: @slot.start, end: value }}>
      <TimeOptions first={@slot.start + minutes_per_step} last={minutes_per_day}/>
    </select>
  </label>
}

view TimeOptions(first: Int, last: Int) {
  for step in first / minutes_per_step..=last / minutes_per_step {
    minute = step * minutes_per_step
    <option value="{minute}">{wording.clock_time(minute)}</option>
  }
}
