// Suggests times at which a series wouldn't have to change rooms.
import ../../share/requests { Request }
import ../../share/slots { Slot }
import ../../src/changes
import ../../src/plans
import ./wording

pub view OtherTimes(request: Request, on.pick: Slot) {
  live slots = Server.plans.other_times(request)

  <TimeChoices slots={@slots else []} on.pick={await on.pick(value)}/>
}

pub view OtherTimesForChange(series_id: Text, request: Request, on.pick: Slot) {
  live slots = Server.changes.other_times(series_id, request)

  <TimeChoices slots={@slots else []} on.pick={await on.pick(value)}/>
}

view TimeChoices(slots: List<Slot>, on.pick: Slot) {
  if not slots.is_empty() {
    <div class="row other-times">
      "One room is free every week at"
      for slot in slots key slot.start {
        <button class="small" on.click={await on.pick(slot)}>
          {wording.clock_time(slot.start)}
        </button>
      }
    </div>
  }
}
