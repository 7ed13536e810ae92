// All that an organizer has entered on the planning screen, or been shown there, and hasn't saved.
import time { Date }
import ../../share/plan { Plan }
import ../../share/slots { Slot }
import ../../src/plans { Proposal }
import ./entries { Entries }

const suggested_weeks = 12

pub fn suggested_entries(first_date: Date) -> Entries {
  Entries {
    weekday: first_date.weekday(),
    slot: Slot { start: 10 * 60, end: 11 * 60 },
    from: first_date,
    until: first_date.plus_days(suggested_weeks * 7 - 1),
    head_count: 4,
  }
}

// Starting over gives the next `number`, so that a late reply can't land in the wrong draft.
//
// `proposal` isn't a live query, since a plan mustn't change under the eyes of someone who is about
// to save it. If it goes stale, they're told when they try.
pub data PlanDraft {
  key number: Int = 0,
  entries: Entries,
  proposal: Proposal? = none,
  stale_plan: Plan? = none,
  title: Text = "",
  is_private: Bool = false,
}

// Whether the form no longer asks for what the plan was made for.
pub fn PlanDraft.is_edited(self) -> Bool {
  planned = @proposal?.request else return false
  @entries != Entries.of(planned)
}

// Whether it has nothing but the first values of an earlier day.
pub fn PlanDraft.is_old_blank(self, today: Date) -> Bool {
  @proposal is none
    and @entries.from is some(day)
    and day < today
    and @entries == suggested_entries(day)
}
