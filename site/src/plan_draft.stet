// The draft of a new series.
import time { Date }
import ../../share/slots { Slot }
import ../../src/plans { Proposal }
import ./drafts { Draft }
import ./entries { Entries }
import ./plan_review

pub data Naming { title: Text = "", is_private: Bool = false }
pub type PlanDraft = Draft<Proposal, Naming>

const suggested_weeks = 12

pub fn opened_on(first_date: Date, number: Int) -> PlanDraft {
  Draft { number, entries: suggested_entries(first_date), extras: Naming {} }
}

fn suggested_entries(first_date: Date) -> Entries {
  Entries {
    weekday: first_date.weekday(),
    slot: Slot { start: 10 * 60, end: 11 * 60 },
    from: first_date,
    until: first_date.plus_days(suggested_weeks * 7 - 1),
    head_count: 4,
  }
}

// Whether it has nothing but the first values of an earlier day.
pub fn is_old_blank(draft: PlanDraft, today: Date) -> Bool {
  draft.proposal is none
    and draft.entries.from is some(day)
    and day < today
    and draft.entries == suggested_entries(day)
}
