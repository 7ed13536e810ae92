// Suggests times at which a series wouldn't have to change rooms.
import ../../share/requests { Request }
import ../../share/slots { Slot }
import ../../src/changes
import ../../src/plans
import ./wording

// `replaced_id` is the series that's being changed, if any.
pub view OtherTimes(request: Request, replaced_id: Text?, on.pick: Slot) {
  if replaced_id is some(id) {
    <TimesForChange series_id={id} request={request} on.pick={await on.pick(value)}/>
  } else {
    <TimesForPlan request={request} on.pick={await on.pick(value)}/>
  }
}

view TimesForPlan(request: Request, on.pick: Slot) {
  live slots = Server.plans.other_times(request)

  <TimeChoices slots={@slots else []} on.pick={await on.pick(value)}/>
}

view TimesForChange(series_id: Text, request: Request, on.pick: Slot) {
  live slots = Server.changes.other_times(series_id, request)

  <TimeChoices slots={@slots else []} on.pick={await on.pick(value)}/>
}

view TimeChoices(slots: List<Slot>, on.pick: Slot) {
  if not slots.is_empty() {
    <div class="row other-times">
      "One room is free every week at"
      for slot in slots key slot.start {
        <button class="small" on.click={await on.pick(slot)}>
          {wording.clock_time(slot.start)}
        </button>
      }
    </div>
  }
}
