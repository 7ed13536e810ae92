// A plan, as its organizer sees it before saving.
import ../../share/plan { Placement, Plan }
import ../../src/plans { Proposal }
import ./date_tiles { DateTile, DateTiles, Tally, kind_for }
import ./review_parts { LeftOverNotice, ReviewHeading }

// `stale_plan` is the one that this has replaced, if any. The differences are marked.
pub view PlanReview(proposal: Proposal, stale_plan: Plan?) {
  live plan = proposal.plan

  <ReviewHeading plan={@plan} request={proposal.request}/>
  <Tally kinds={@plan.placements.map(it => kind_for(it.room, @plan.usual))} usual={@plan.usual}/>
  <DateTiles>
    for placement in @plan.placements {
      <DateTile date={placement.date} kind={kind_for(placement.room, @plan.usual)}>
        <p>
          <strong>{placement.room?.name else "No room"}</strong>
          if stale_plan is some(stale) and moved_from(stale, placement) is some(was) {
            <small><mark>"was {was.room?.name else "left over"}"</mark></small>
          } else if placement.room is some(room) {
            <small>"Seats {room.seats}"</small>
          }
        </p>
      </DateTile>
    }
  </DateTiles>
  if proposal.begun_count > 0 {
    <p class="muted">
      "This leaves out {proposal.begun_count.with_noun("date", "dates")} that it's too late to book."
    </p>
  }
  <LeftOverNotice plan={@plan}/>
}

// Returns where the stale plan had this date, if that was somewhere else.
fn moved_from(stale_plan: Plan, placement: Placement) -> Placement? {
  stale_plan.placements.first_where(
    was => was.date == placement.date and was.room?.id != placement.room?.id
  )
}

pub fn moved_count(plan: Plan, stale_plan: Plan) -> Int {
  plan.placements.count(it => moved_from(stale_plan, it) is not none)
}
