// Asking for a weekly series, reviewing its plan and saving it.
import icons { Icon }
import time { Date }
import ../../share/requests { Request }
import ../../share/slots { Slot }
import ../../src/office
import ../../src/plans { Proposal }
import ./layout { Shell }
import ./other_times { OtherTimes }
import ./plan_draft { PlanDraft, suggested_entries }
import ./plan_review { PlanReview }
import ./request_form { RequestForm }
import ./review_parts { StaleNotice }
import ./save_form { SaveForm }
import ./vacancy_chart { VacancyChart }

// This outlasts the screen, but it's only in memory. The page is loaded afresh whenever someone
// signs out or someone else signs in, so nobody else can find it.
var kept: PlanDraft? = none

fn start_over(first_date: Date) {
  @kept = PlanDraft { number: (@kept?.number else 0) + 1, entries: suggested_entries(first_date) }
}

view PlanScreen(edit from: Date? = none) at "/plan" in Shell {
  live clock = await Server.office.clock()
  live today = @clock.shows.today

  // The server draws this, since it runs no tasks.
  var blank = PlanDraft { entries: suggested_entries(@from else @today) }

  task open_draft {
    if @from is some(first_date) {
      start_over(first_date)
      @from = none  // Otherwise Back to this address would start over again.
    } else if @kept.map(it => it.is_old_blank(@today)) else true {
      start_over(@today)
    }
  }

  <title>"Plan a series"</title>
  <main class="flow">
    <header>
      <hgroup>
        <h1>"Plan a weekly series"</h1>
        <p>"Nothing is booked until you save the plan."</p>
      </hgroup>
      // It's too late to call off a save that's on its way.
      <button disabled={not Server.plans.save.pending.is_empty()} on.click={start_over(@today)}>
        "Start over"
      </button>
    </header>
    if @kept is some(draft) {
      <Planner key={draft.number} draft={edit draft} on.saved={start_over(@today)}/>
    } else {
      <Planner draft={edit @blank}/>
    }
  </main>
}

view Planner(edit draft: PlanDraft, on.saved) {
  live is_edited = @draft.is_edited()

  fn find_rooms(request: Request) {
    noticed = copy @draft.stale_plan
    found = await Server.plans.preview(request)
    if @kept?.number != @draft.number { return }
    @draft.proposal = found

    // If a save turned out stale meanwhile, its notice hasn't been read yet.
    if @draft.stale_plan != noticed { return }
    @draft.stale_plan = none
    Window.focus("plan")
  }

  fn try_time(request: Request, other_slot: Slot) {
    @draft.entries.slot = other_slot
    await find_rooms(Request { ..request, slot: other_slot })
  }

  // Moving the focus keeps a second press of Enter from saving the new plan unread.
  fn show_again(fresh: Proposal) {
    @draft.stale_plan = @draft.proposal?.plan
    @draft.proposal = fresh
    Window.focus("stale")
  }

  <div class="planner">
    <RequestForm entries={edit @draft.entries} on.find={await find_rooms(value)}/>
    if @draft.proposal is some(proposal) {
      <div class="stack review">
        if @draft.stale_plan is some(stale_plan) {
          <StaleNotice different_count={plan_review.moved_count(proposal.plan, stale_plan)}/>
        }
        <div class="stack review" class.outdated={@is_edited}>
          <PlanReview proposal={proposal} stale_plan={@draft.stale_plan}/>
          if proposal.plan.has_gaps() and not @is_edited {
            <OtherTimes
              request={proposal.request}
              on.pick={await try_time(proposal.request, value)}
            />
          }
          <VacancyChart vacancies={proposal.vacancies} plan={proposal.plan}/>
        </div>
        <SaveForm
          proposal={proposal}
          title={edit @draft.title}
          is_private={edit @draft.is_private}
          is_outdated={@is_edited}
          on.saved={await on.saved()}
          on.stale={show_again(value)}
        />
      </div>
    } else {
      <div class="empty">
        <Icon name={icons.calendar_search}/>
        <h2>"Your plan will appear here"</h2>
        <p>
          "The room that's free most often becomes your usual one. When it's taken, you get the smallest free room that fits."
        </p>
      </div>
    }
  </div>
}
