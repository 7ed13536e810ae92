// All that an organizer has entered for a plan or a change, or been shown for it, and hasn't saved.
import ./entries { Entries }
import ./proposed { Proposed }

// Starting over gives the next `number`, so that a late reply can't land in the wrong draft.
// `extras` has the fields that only a plan has, or only a change.
//
// `proposal` isn't a live query, since it mustn't change under the eyes of someone who is about to
// save it. If it goes stale, they're told when they try, and it's then kept as `stale`.
pub data Draft<P, Extras> {
  key number: Int,
  entries: Entries,
  extras: Extras,
  proposal: P? = none,
  stale: P? = none,
}

// Whether the form no longer has the request that the proposal was made for.
pub fn Draft.has_other_request<P: Proposed, Extras>(self) -> Bool {
  @proposal is some(proposal) and @entries != Entries.of(proposal.asked_for())
}

// Moving the focus keeps a second press of Enter from saving the fresh proposal unread.
pub fn Draft.show_again(edit self, take fresh: P, take in_place_of: P?) {
  @stale = in_place_of
  @proposal = fresh
  Window.focus("stale")
}
