// The heading and the notices that a plan's review and a change's both have.
import locale
import ../../share/plan { Plan }
import ../../share/requests { Request }
import ./wording

pub view ReviewHeading(plan: Plan, request: Request) {
  <hgroup>
    <h2 id="plan" tabindex="-1">
      if plan.placements.is_empty() {
        "All of those dates are given back"
      } else if plan.placed_count() == 0 {
        "No room is free at that time"
      } else {
        "Your usual room is {plan.usual.name}"
      }
    </h2>
    <p>{wording.weekly(request)}</p>
  </hgroup>
}

pub view LeftOverNotice(plan: Plan) {
  live dates =
    plan.placements.filter(it => it.room is none).map(it => locale.date(it.date, :month_and_day))

  if 0 < plan.placed_count() < plan.placements.size {
    <div class="alert danger">
      <p>
        <strong>"Left over: {locale.list(@dates)}."</strong>
        " Every room that fits is taken. You can save the rest now, and your series will offer you any room that comes free."
      </p>
    </div>
  }
}

pub view StaleNotice(different_count: Int) {
  <div id="stale" class="alert warning" role="alert" tabindex="-1">
    <p>
      <strong>"Nothing was saved."</strong>
      " Things have changed since you made that plan, so here's a new one to review."
      if different_count > 0 {
        " {different_count.with_noun("date is", "dates are")} different."
      }
    </p>
  </div>
}

pub view OutdatedNotice() {
  <p role="status" class="warning">
    "You've changed the request. Find rooms again before you save."
  </p>
}
