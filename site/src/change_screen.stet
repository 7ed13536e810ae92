// Asking for a change to a saved series, reviewing it and saving it.
import icons { Icon }
import locale
import router
import widgets/toasts
import ../../share/requests { Change, Request }
import ../../share/slots { Slot }
import ../../src/changes { ChangeProposal }
import ./change_draft { ChangeDraft }
import ./change_review { ChangeReview }
import ./layout { Shell }
import ./other_times { OtherTimesForChange }
import ./request_form { RequestForm }
import ./review_parts { OutdatedNotice, StaleNotice }
import ./unsaved { Unsaved }
import ./vacancy_chart { VacancyChart }
import ./wording

// By series id. Like a plan that isn't saved, these outlast the screen, but they're only in memory.
var kept = Map<Text, ChangeDraft>()
var opened_count = 0

fn start_over(id: Text, latest: Request) {
  @opened_count += 1
  @kept[id] = ChangeDraft.opened_with(latest, @opened_count)
}

// This leaves a fresh draft, since the form stays in use until the series' screen has loaded.
fn close(id: Text, latest: Request) {
  router.push("/series/{id}")
  start_over(id, latest)
}

view ChangeScreen(id: Text) at "/series/{id}/change" in Shell {
  live opening = await Server.changes.opening(id)

  // The server draws this, since it runs no tasks.
  var blank = ChangeDraft.opened_with(@opening.request, 0)

  // The day or the series may have changed since an untouched draft was opened.
  task open_draft {
    if @kept.get(id).map(it => it.is_untouched()) else true { start_over(id, @opening.request) }
  }

  <title>"Change {@opening.heading.public_title()}"</title>
  <main class="flow">
    <header>
      <hgroup>
        <h1>"Change {@opening.heading.title}"</h1>
        <p>"Your series stays as it is until you save the change."</p>
      </hgroup>
      // It's too late to call off a save that's on its way.
      <button
        disabled={not Server.changes.save.pending.is_empty()}
        on.click={close(id, @opening.request)}
      >
        "Discard"
      </button>
    </header>
    if @kept.get(id) is some(draft) {
      <Changer key={draft.number} id={id} title={@opening.heading.title} draft={edit draft}/>
    } else {
      <Changer id={id} title={@opening.heading.title} draft={edit @blank}/>
    }
  </main>
}

view Changer(id: Text, title: Text, edit draft: ChangeDraft) {
  live is_edited = @draft.is_edited()

  fn find_rooms(request: Request) {
    noticed = copy @draft.stale_review
    found = await Server.changes.preview(id, Change { request, keeps_rooms: @draft.keeps_rooms })
    if @kept.get(id)?.number != @draft.number { return }
    @draft.proposal = found

    // If a save turned out stale meanwhile, its notice hasn't been read yet.
    if @draft.stale_review != noticed { return }
    @draft.stale_review = none
    Window.focus("plan")
  }

  fn try_time(request: Request, other_slot: Slot) {
    @draft.entries.slot = other_slot
    await find_rooms(Request { ..request, slot: other_slot })
  }

  fn save(seen: ChangeProposal) {
    if_unsaved = Unsaved {
      address: "/series/{id}/change",
      consequence: "“{title}” hasn't changed.",
      link_text: "Review the change",
    }

    outcome = await Server.changes.save(id, seen.change, seen.review) catch error {
      unsaved.report_failure(if_unsaved, error)
      fail error
    }

    match outcome {
      :saved => {
        toasts.show("Your change is saved.", kind: :success)
        close(id, seen.change.request)
      }
      :stale(fresh) => {
        unsaved.report(if_unsaved)
        @draft.stale_review = seen.review
        @draft.proposal = fresh
        Window.focus("stale")  // so that a second press of Enter can't save it unread
      }
    }
  }

  <div class="planner">
    <RequestForm entries={edit @draft.entries} on.find={await find_rooms(value)}>
      <label><input type="checkbox" checked={edit @draft.keeps_rooms}/>"Keep its rooms"</label>
    </RequestForm>
    if @draft.proposal is some(proposal) {
      (request, review) = (proposal.change.request, proposal.review)
      <div class="stack review">
        if @draft.stale_review is some(stale) {
          <StaleNotice different_count={change_review.differing_dates(review, stale).size}/>
        }
        <div class="stack review" class.outdated={@is_edited}>
          <ChangeReview request={request} review={review} stale_review={@draft.stale_review}/>
          if review.plan.has_gaps() and not @is_edited {
            <OtherTimesForChange
              series_id={id}
              request={request}
              on.pick={await try_time(request, value)}
            />
          }
          if not review.plan.placements.is_empty() {
            <VacancyChart vacancies={proposal.vacancies} plan={review.plan}/>
          }
        </div>
        // The key clears the refusal of an earlier request.
        <SaveChangeForm
          key={request}
          proposal={proposal}
          is_outdated={@is_edited}
          on.save={await save(proposal)}
        />
      </div>
    } else {
      <div class="empty">
        <Icon name={icons.calendar_search}/>
        <h2>"Your change will appear here"</h2>
        <p>"Dates before From stay as they are. The new run replaces all the others."</p>
      </div>
    }
  </div>
}

view SaveChangeForm(proposal: ChangeProposal, is_outdated: Bool, on.save) {
  live plan = proposal.review.plan
  live with_year = wording.span_years(@plan.placements.map(it => it.date))
  live losing =
    change_review.losing_dates(proposal.review).map(it => wording.month_and_day(it, @with_year))

  <form class="card" on.submit={await on.save()}>
    <div class="row">
      if not @losing.is_empty() {
        <p id="losing" class="warning">
          <strong>{locale.list(@losing)}</strong>
          if @losing.size == 1 { " would lose its room." } else { " would lose their rooms." }
        </p>
      }
      <button
        class="primary end"
        aria-describedby={if not @losing.is_empty() { "losing" }}
        disabled={is_outdated or @plan.placed_count() == 0}
      >
        "Save the change"
      </button>
    </div>
    if is_outdated {
      <OutdatedNotice/>
    } else if @plan.placed_count() == 0 {
      <p class="muted">"A change needs a room on at least one date."</p>
    }
  </form>
}
