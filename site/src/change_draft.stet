// The draft of a change to a saved series.
import ../../share/requests { Request }
import ../../src/changes { ChangeProposal }
import ./change_review
import ./drafts { Draft }
import ./entries { Entries }

pub data ChangeExtras { first_entries: Entries, keeps_rooms: Bool = true }
pub type ChangeDraft = Draft<ChangeProposal, ChangeExtras>

pub fn opened_with(request: Request, number: Int) -> ChangeDraft {
  entries = Entries.of(request)
  Draft { number, entries, extras: ChangeExtras { first_entries: entries } }
}

pub fn is_untouched(draft: ChangeDraft) -> Bool {
  draft.proposal is none
    and draft.extras.keeps_rooms
    and draft.entries == draft.extras.first_entries
}

// Whether the form no longer asks for what was reviewed, which includes "Keep its rooms".
pub fn is_outdated(draft: ChangeDraft) -> Bool {
  reviewed = draft.proposal?.change else return false
  draft.has_other_request() or draft.extras.keeps_rooms != reviewed.keeps_rooms
}
