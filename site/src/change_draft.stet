// All that an organizer has entered to change a series, or been shown for that, and hasn't saved.
import ../../share/requests { Request }
import ../../src/changes { ChangeProposal, Review }
import ./entries { Entries }

// As in a PlanDraft, `number` keeps a late reply out of the wrong draft, and `proposal` isn't live.
pub data ChangeDraft {
  key number: Int,
  first_entries: Entries,
  entries: Entries,
  keeps_rooms: Bool = true,
  proposal: ChangeProposal? = none,
  stale_review: Review? = none,
}

pub fn ChangeDraft.opened_with(request: Request, number: Int) -> ChangeDraft {
  ChangeDraft { number, first_entries: Entries.of(request), entries: Entries.of(request) }
}

pub fn ChangeDraft.is_untouched(self) -> Bool {
  @proposal is none and @keeps_rooms and @entries == @first_entries
}

// Whether the form no longer asks for what was reviewed.
pub fn ChangeDraft.is_edited(self) -> Bool {
  reviewed = @proposal?.change else return false
  @entries != Entries.of(reviewed.request) or @keeps_rooms != reviewed.keeps_rooms
}
