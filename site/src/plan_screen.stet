// Asking for a weekly series, reviewing its plan and saving it.
import router
import time { Date }
import widgets/toasts
import ../../share/heading { Heading }
import ../../src/office
import ../../src/plans { Proposal }
import ./draft_editor { DraftEditor }
import ./layout { Field, Shell }
import ./plan_draft { Naming, PlanDraft }
import ./plan_review { PlanReview }
import ./review_parts { OutdatedNotice }
import ./unsaved { Unsaved }

// This outlasts the screen, but it's only in memory. The page is loaded afresh whenever someone
// signs out or someone else signs in, so nobody else can find it.
var kept: PlanDraft? = none

fn start_over(first_date: Date) {
  @kept = plan_draft.opened_on(first_date, (@kept?.number else 0) + 1)
}

view PlanScreen(edit from: Date? = none) at "/plan" in Shell {
  live clock = await Server.office.clock()
  live today = @clock.shows.today

  // The server draws this, since it runs no tasks.
  var blank = plan_draft.opened_on(@from else @today, 0)

  task open_draft {
    if @from is some(first_date) {
      start_over(first_date)
      @from = none  // Otherwise Back to this address would start over again.
    } else if @kept.map(it => plan_draft.is_old_blank(it, @today)) else true {
      start_over(@today)
    }
  }

  <title>"Plan a series"</title>
  <main class="flow">
    <header>
      <hgroup>
        <h1>"Plan a weekly series"</h1>
        <p>"Nothing is booked until you save the plan."</p>
      </hgroup>
      // It's too late to call off a save that's on its way.
      <button disabled={not Server.plans.save.pending.is_empty()} on.click={start_over(@today)}>
        "Start over"
      </button>
    </header>
    if @kept is some(draft) {
      <PlanEditor key={draft.number} draft={edit draft} on.saved={start_over(@today)}/>
    } else {
      <PlanEditor draft={edit @blank}/>
    }
  </main>
}

view PlanEditor(edit draft: PlanDraft, on.saved) {
  live is_outdated = @draft.has_other_request()

  fn save(seen: Proposal, heading: Heading) {
    if_unsaved = Unsaved {
      address: "/plan",
      consequence: "“{heading.title}” isn't booked.",
      link_text: "Review the plan",
    }

    outcome = await unsaved.watch(
      if_unsaved,
      () => await Server.plans.save(seen.request, seen.plan, heading),
      is_stale: it => it is :stale(_),
    )

    match outcome {
      :saved(id) => {
        toasts.show("Your series is saved.", kind: :success)
        router.push("/series/{id}")
        await on.saved()
      }
      // A change is compared with `seen`, but a plan with the one on the screen. Those only differ
      // if "Find rooms" was answered during the save, and no rule asks for the difference.
      :stale(fresh) => @draft.show_again(fresh, in_place_of: @draft.proposal)
    }
  }

  <DraftEditor
    draft={edit @draft}
    replaced_id={none}
    kept_number={() => @kept?.number}
    is_outdated={@is_outdated}
    preview={request => await Server.plans.preview(request)}
  >
    view review(proposal) {
      <PlanReview proposal={proposal} stale_plan={@draft.stale?.plan}/>
    }
    view save_form(proposal) {
      // Unlike a change's, this has no key, so a refusal outlasts its plan (README.md, Known
      // flaws).
      <SavePlanForm
        proposal={proposal}
        naming={edit @draft.extras}
        is_outdated={@is_outdated}
        on.save={await save(proposal, value)}
      />
    }
    view placeholder() {
      <h2>"Your plan will appear here"</h2>
      <p>
        "The room that's free most often becomes your usual one. When it's taken, you get the smallest free room that fits."
      </p>
    }
  </DraftEditor>
}

view SavePlanForm(proposal: Proposal, edit naming: Naming, is_outdated: Bool, on.save: Heading) {
  // The name may be private, so it's kept off the device. With no room, there's nothing to name.
  <form
    class="card"
    data-never-store=""
    hidden={proposal.plan.placed_count() == 0}
    on.submit={await on.save(form)}
  >
    <Field
      label="Name of the meeting"
      name="title"
      value={edit @naming.title}
      required
      autocomplete="off"
    />
    <div class="row">
      <label>
        <input type="checkbox" name="is_private" checked={edit @naming.is_private}/>
        "Hide the name from everyone else"
      </label>
      <button class="primary end" disabled={is_outdated}>
        "Save and book {proposal.plan.placed_count().with_noun("date", "dates")}"
      </button>
    </div>
    if is_outdated { <OutdatedNotice/> }
  </form>
}
