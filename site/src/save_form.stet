// Names a planned series and saves it.
import router
import widgets/toasts
import ../../share/heading { Heading }
import ../../src/plans { Proposal }
import ./layout { Field }
import ./review_parts { OutdatedNotice }
import ./unsaved { Unsaved }

// `is_outdated` means that the request has been edited since the plan was made.
pub view SaveForm(
  proposal: Proposal,
  edit title: Text,
  edit is_private: Bool,
  is_outdated: Bool,
  on.saved,
  on.stale: Proposal,
) {
  fn save(heading: Heading) {
    if_unsaved = Unsaved {
      address: "/plan",
      consequence: "“{heading.title}” isn't booked.",
      link_text: "Review the plan",
    }

    outcome = await Server.plans.save(proposal.request, proposal.plan, heading) catch error {
      unsaved.report_failure(if_unsaved, error)
      fail error
    }

    match outcome {
      :saved(id) => {
        toasts.show("Your series is saved.", kind: :success)
        router.push("/series/{id}")
        await on.saved()
      }
      :stale(fresh) => {
        unsaved.report(if_unsaved)
        await on.stale(fresh)
      }
    }
  }

  // The name may be private, so it's kept off the device.
  <form
    class="card"
    data-never-store=""
    hidden={proposal.plan.placed_count() == 0}
    on.submit={await save(form)}
  >
    <Field
      label="Name of the meeting"
      name="title"
      value={edit @title}
      required
      autocomplete="off"
    />
    <div class="row">
      <label>
        <input type="checkbox" name="is_private" checked={edit @is_private}/>
        "Hide the name from everyone else"
      </label>
      <button class="primary end" disabled={is_outdated}>
        "Save and book {proposal.plan.placed_count().with_noun("date", "dates")}"
      </button>
    </div>
    if is_outdated { <OutdatedNotice/> }
  </form>
}
