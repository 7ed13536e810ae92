// A plan, as its organizer sees it before saving.
import locale
import ../../share/plan { Placement, Plan }
import ../../share/requests { Request }
import ../../src/plans { Proposal }
import ./date_tiles { DateTile, DateTiles, Tally, kind_for }
import ./wording

// `stale_plan` is the one that this has replaced, if any. The differences are marked.
pub view PlanReview(proposal: Proposal, stale_plan: Plan?) {
  live plan = proposal.plan

  <PlanHeading plan={@plan} request={proposal.request}/>
  <Tally kinds={@plan.placements.map(it => kind_for(it.room, @plan.usual))} usual={@plan.usual}/>
  <DateTiles>
    for placement in @plan.placements {
      <DateTile date={placement.date} kind={kind_for(placement.room, @plan.usual)}>
        <p>
          <strong>{placement.room?.name else "No room"}</strong>
          if stale_plan is some(stale) and moved_from(stale, placement) is some(was) {
            <small><mark>"was {was.room?.name else "left over"}"</mark></small>
          } else if placement.room is some(room) {
            <small>"Seats {room.seats}"</small>
          }
        </p>
      </DateTile>
    }
  </DateTiles>
  if proposal.begun_count > 0 {
    <p class="muted">
      "This leaves out {proposal.begun_count.with_noun("date", "dates")} that it's too late to book."
    </p>
  }
  <LeftOverNotice plan={@plan}/>
}

pub view PlanHeading(plan: Plan, request: Request) {
  <hgroup>
    <h2 id="plan" tabindex="-1">
      if plan.placements.is_empty() {
        "All of those dates are given back"
      } else if plan.placed_count() == 0 {
        "No room is free at that time"
      } else {
        "Your usual room is {plan.usual.name}"
      }
    </h2>
    <p>{wording.weekly(request)}</p>
  </hgroup>
}

// Returns where the stale plan had this date, if that was somewhere else.
fn moved_from(stale_plan: Plan, placement: Placement) -> Placement? {
  stale_plan.placements.first_where(
    was => was.date == placement.date and was.room?.id != placement.room?.id
  )
}

pub fn moved_count(plan: Plan, stale_plan: Plan) -> Int {
  plan.placements.count(it => moved_from(stale_plan, it) is not none)
}

pub view LeftOverNotice(plan: Plan) {
  live dates =
    plan.placements.filter(it => it.room is none).map(it => locale.date(it.date, :month_and_day))

  if 0 < plan.placed_count() < plan.placements.size {
    <div class="alert danger">
      <p>
        <strong>"Left over: {locale.list(@dates)}."</strong>
        " Every room that fits is taken. You can save the rest now, and your series will offer you any room that comes free."
      </p>
    </div>
  }
}

pub view StaleNotice(different_count: Int) {
  <div id="stale" class="alert warning" role="alert" tabindex="-1">
    <p>
      <strong>"Nothing was saved."</strong>
      " Things have changed since you made that plan, so here's a new one to review."
      if different_count > 0 {
        " {different_count.with_noun("date is", "dates are")} different."
      }
    </p>
  </div>
}
