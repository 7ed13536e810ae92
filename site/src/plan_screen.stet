// Asking for a weekly series, reviewing its plan and saving it.
import icons { Icon }
import time { Date }
import ../../share/plan { Plan }
import ../../share/requests { Request }
import ../../share/slots { Slot }
import ../../src/office
import ../../src/plans { Proposal }
import ./layout { Shell }
import ./other_times { OtherTimes }
import ./plan_review { PlanReview, StaleNotice }
import ./request_form { Entries, RequestForm }
import ./save_form { SaveForm }
import ./vacancy_chart { VacancyChart }

view PlanScreen(from: Date? = none) at "/plan" in Shell {
  live clock = await Server.office.clock()
  var entries = Entries.suggested(from else @clock.shows.today)

  // This isn't a live query, since a plan mustn't change under the eyes of someone who is about to
  // save it. If it goes stale, they're told when they try.
  var proposal: Proposal? = none
  var stale_plan: Plan? = none
  live is_edited = @entries.request() != @proposal?.request

  fn find_rooms(request: Request) {
    @proposal = await Server.plans.preview(request)
    @stale_plan = none
    Window.focus("plan")
  }

  fn try_time(request: Request, other_slot: Slot) {
    @entries.slot = other_slot
    await find_rooms(Request { ..request, slot: other_slot })
  }

  // Moving the focus keeps a second press of Enter from saving the new plan unread.
  fn show_again(fresh: Proposal) {
    @stale_plan = @proposal?.plan
    @proposal = fresh
    Window.focus("stale")
  }

  <title>"Plan a series"</title>
  <main class="flow">
    <header>
      <hgroup>
        <h1>"Plan a weekly series"</h1>
        <p>"Nothing is booked until you save the plan."</p>
      </hgroup>
    </header>
    <div class="planner">
      <RequestForm entries={edit @entries} on.find={await find_rooms(value)}/>
      if @proposal is some(proposal) {
        <div class="stack review">
          if @stale_plan is some(stale_plan) {
            <StaleNotice plan={proposal.plan} stale_plan={stale_plan}/>
          }
          <div class="stack review" class.outdated={@is_edited}>
            <PlanReview proposal={proposal} stale_plan={@stale_plan}/>
            if proposal.plan.has_gaps() and not @is_edited {
              <OtherTimes
                request={proposal.request}
                on.pick={await try_time(proposal.request, value)}
              />
            }
            <VacancyChart vacancies={proposal.vacancies} plan={proposal.plan}/>
          </div>
          <SaveForm proposal={proposal} is_outdated={@is_edited} on.stale={show_again(value)}/>
        </div>
      } else {
        <div class="empty">
          <Icon name={icons.calendar_search}/>
          <h2>"Your plan will appear here"</h2>
          <p>
            "The room that's free most often becomes your usual one. When it's taken, you get the smallest free room that fits."
          </p>
        </div>
      }
    </div>
  </main>
}
