// Asking for a change to a saved series, reviewing it and saving it.
import locale
import router
import widgets/toasts
import ../../share/requests { Change, Request }
import ../../src/changes { ChangeProposal }
import ./change_draft { ChangeDraft }
import ./change_review { ChangeReview }
import ./draft_editor { DraftEditor }
import ./layout { Shell }
import ./review_parts { OutdatedNotice }
import ./unsaved { Unsaved }
import ./wording

// By series id. Like a plan that isn't saved, these outlast the screen, but they're only in memory.
var kept = Map<Text, ChangeDraft>()
var opened_count = 0

fn start_over(id: Text, latest: Request) {
  @opened_count += 1
  @kept[id] = change_draft.opened_with(latest, @opened_count)
}

// This leaves a fresh draft, since the form stays in use until the series' screen has loaded.
fn close(id: Text, latest: Request) {
  router.push("/series/{id}")
  start_over(id, latest)
}

view ChangeScreen(id: Text) at "/series/{id}/change" in Shell {
  live opening = await Server.changes.opening(id)

  // The server draws this, since it runs no tasks.
  var blank = change_draft.opened_with(@opening.request, 0)

  // The day or the series may have changed since an untouched draft was opened.
  task open_draft {
    if @kept.get(id).map(change_draft.is_untouched) else true { start_over(id, @opening.request) }
  }

  <title>"Change {@opening.heading.public_title()}"</title>
  <main class="flow">
    <header>
      <hgroup>
        <h1>"Change {@opening.heading.title}"</h1>
        <p>"Your series stays as it is until you save the change."</p>
      </hgroup>
      // It's too late to call off a save that's on its way.
      <button
        disabled={not Server.changes.save.pending.is_empty()}
        on.click={close(id, @opening.request)}
      >
        "Discard"
      </button>
    </header>
    if @kept.get(id) is some(draft) {
      <ChangeEditor key={draft.number} id={id} title={@opening.heading.title} draft={edit draft}/>
    } else {
      <ChangeEditor id={id} title={@opening.heading.title} draft={edit @blank}/>
    }
  </main>
}

view ChangeEditor(id: Text, title: Text, edit draft: ChangeDraft) {
  live is_outdated = change_draft.is_outdated(@draft)

  fn preview(request: Request) -> ChangeProposal {
    await Server.changes.preview(id, Change { request, keeps_rooms: @draft.extras.keeps_rooms })
  }

  fn save(seen: ChangeProposal) {
    if_unsaved = Unsaved {
      address: "/series/{id}/change",
      consequence: "“{title}” hasn't changed.",
      link_text: "Review the change",
    }

    outcome = await unsaved.watch(
      if_unsaved,
      () => await Server.changes.save(id, seen.change, seen.review),
      is_stale: it => it is :stale(_),
    )

    match outcome {
      :saved => {
        toasts.show("Your change is saved.", kind: :success)
        close(id, seen.change.request)
      }
      :stale(fresh) => @draft.show_again(fresh, in_place_of: seen)
    }
  }

  <DraftEditor
    draft={edit @draft}
    replaced_id={id}
    kept_number={() => @kept.get(id)?.number}
    is_outdated={@is_outdated}
    preview={request => await preview(request)}
  >
    view more_fields() {
      <label>
        <input type="checkbox" checked={edit @draft.extras.keeps_rooms}/>"Keep its rooms"
      </label>
    }
    view review(proposal) {
      <ChangeReview
        request={proposal.change.request}
        review={proposal.review}
        stale_review={@draft.stale?.review}
      />
    }
    view save_form(proposal) {
      // The key clears the refusal of an earlier request.
      <SaveChangeForm
        key={proposal.change.request}
        proposal={proposal}
        is_outdated={@is_outdated}
        on.save={await save(proposal)}
      />
    }
    view placeholder() {
      <h2>"Your change will appear here"</h2>
      <p>"Dates before From stay as they are. The new run replaces all the others."</p>
    }
  </DraftEditor>
}

view SaveChangeForm(proposal: ChangeProposal, is_outdated: Bool, on.save) {
  live plan = proposal.review.plan
  live with_year = wording.span_years(@plan.placements.map(it => it.date))
  live losing =
    change_review.losing_dates(proposal.review).map(it => wording.month_and_day(it, @with_year))

  <form class="card" on.submit={await on.save()}>
    <div class="row">
      if not @losing.is_empty() {
        <p id="losing" class="warning">
          <strong>{locale.list(@losing)}</strong>
          if @losing.size == 1 { " would lose its room." } else { " would lose their rooms." }
        </p>
      }
      <button
        class="primary end"
        aria-describedby={if not @losing.is_empty() { "losing" }}
        disabled={is_outdated or @plan.placed_count() == 0}
      >
        "Save the change"
      </button>
    </div>
    if is_outdated {
      <OutdatedNotice/>
    } else if @plan.placed_count() == 0 {
      <p class="muted">"A change needs a room on at least one date."</p>
    }
  </form>
}
