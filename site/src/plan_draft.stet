// All that an organizer has entered on the planning screen, or been shown there, and hasn't saved.
import time { Date }
import ../../share/plan { Plan }
import ../../share/requests { Request, Weekday }
import ../../share/slots { Slot }
import ../../src/plans { Proposal }

const suggested_weeks = 12

// What the request's form holds. A field that's blank or doesn't read is none.
pub data Entries { weekday: Weekday, slot: Slot, from: Date?, until: Date?, head_count: Int? }

pub fn Entries.suggested(first_date: Date) -> Entries {
  Entries {
    weekday: first_date.weekday(),
    slot: Slot { start: 10 * 60, end: 11 * 60 },
    from: first_date,
    until: first_date.plus_days(suggested_weeks * 7 - 1),
    head_count: 4,
  }
}

pub fn Entries.of(request: Request) -> Entries {
  Entries {
    weekday: request.weekday,
    slot: request.slot,
    from: request.from,
    until: request.until,
    head_count: Int(request.head_count),
  }
}

// Starting over gives the next `number`, so that a late reply can't land in the wrong draft.
//
// `proposal` isn't a live query, since a plan mustn't change under the eyes of someone who is about
// to save it. If it goes stale, they're told when they try.
pub data PlanDraft {
  key number: Int = 0,
  entries: Entries,
  proposal: Proposal? = none,
  stale_plan: Plan? = none,
  title: Text = "",
  is_private: Bool = false,
}

// Whether the form no longer asks for what the plan was made for.
pub fn PlanDraft.is_edited(self) -> Bool {
  planned = @proposal?.request else return false
  @entries != Entries.of(planned)
}

// Whether it has nothing but the first values of an earlier day.
pub fn PlanDraft.is_old_blank(self, today: Date) -> Bool {
  @proposal is none
    and @entries.from is some(day)
    and day < today
    and @entries == Entries.suggested(day)
}
