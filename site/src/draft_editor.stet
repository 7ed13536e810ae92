// A request's form beside what the server proposes for it. Plan and Change both draw this, so
// whatever they pass it is all that differs between them.
import calls { CallError }
import icons { Icon }
import ../../share/requests { Request }
import ../../share/slots { Slot }
import ./drafts { Draft }
import ./other_times { OtherTimes }
import ./proposed { Proposed }
import ./request_form { RequestForm }
import ./review_parts { StaleNotice }
import ./vacancy_chart { VacancyChart }

// `replaced_id` is the series that's being changed, if any. `kept_number` gives the number of the
// screen's draft as it is now, which is another once this one has been started over. `is_outdated`
// means that the form no longer asks for what's proposed.
pub view DraftEditor<P: Proposed + Copy + Equal + Owned, Extras: Copy + Owned>(
  edit draft: Draft<P, Extras>,
  replaced_id: Text?,
  kept_number: fn() -> Int?,
  is_outdated: Bool,
  preview: later fn(Request) -> P fails CallError,
  more_fields: view(),
  review: view(P),
  save_form: view(P),
  placeholder: view(),
) {
  fn find_rooms(request: Request) {
    noticed = copy @draft.stale
    found = await preview(request)
    if kept_number() != @draft.number { return }
    @draft.proposal = found

    // If a save turned out stale meanwhile, its notice hasn't been read yet.
    if @draft.stale != noticed { return }
    @draft.stale = none
    Window.focus("plan")
  }

  fn try_time(request: Request, other_slot: Slot) {
    @draft.entries.slot = other_slot
    await find_rooms(Request { ..request, slot: other_slot })
  }

  <div class="planner">
    <RequestForm entries={edit @draft.entries} on.find={await find_rooms(value)}>
      more_fields()
    </RequestForm>
    if @draft.proposal is some(proposal) {
      (request, plan) = (proposal.asked_for(), proposal.proposed_plan())
      <div class="stack review">
        if @draft.stale is some(stale) {
          <StaleNotice different_count={proposal.different_count(stale)}/>
        }
        <div class="stack review" class.outdated={is_outdated}>
          review(proposal)
          if plan.has_gaps() and not is_outdated {
            <OtherTimes
              request={request}
              replaced_id={replaced_id}
              on.pick={await try_time(request, value)}
            />
          }
          // A change has no placements if all of its dates are given back.
          if not plan.placements.is_empty() {
            <VacancyChart vacancies={proposal.free_rooms()} plan={plan}/>
          }
        </div>
        save_form(proposal)
      </div>
    } else {
      <div class="empty">
        <Icon name={icons.calendar_search}/>
        placeholder()
      </div>
    }
  </div>
}
