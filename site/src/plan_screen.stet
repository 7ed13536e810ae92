// Asking for a weekly series, reviewing its plan and saving it.
import icons { Icon }
import time { Date }
import ../../share/plan { Plan }
import ../../share/requests { Request, Weekday }
import ../../share/room_details { Seats }
import ../../share/slots { Slot }
import ../../src/office
import ../../src/plans { Proposal }
import ./layout { Shell }
import ./other_times { OtherTimes }
import ./plan_review { PlanReview, StaleNotice }
import ./request_form { RequestForm }
import ./save_form { SaveForm }
import ./vacancy_chart { VacancyChart }

const suggested_weeks = 12

view PlanScreen(from: Date? = none) at "/plan" in Shell {
  live clock = await Server.office.clock()

  // What the form holds. These aren't one record, since Back wouldn't then fill them in again.
  var weekday: Weekday = (from else @clock.shows.today).weekday()
  var slot = Slot { start: 10 * 60, end: 11 * 60 }
  var first_date: Date? = from else @clock.shows.today
  var last_date: Date? = @first_date?.plus_days(suggested_weeks * 7 - 1)
  var head_count: Seats? = 4

  // This isn't a live query, since a plan mustn't change under the eyes of someone who is about to
  // save it. If it goes stale, they're told when they try.
  var proposal: Proposal? = none
  var stale_plan: Plan? = none
  live is_edited = @proposal?.request is some(it)
    and (@weekday != it.weekday
      or @slot != it.slot
      or @first_date != it.from
      or @last_date != it.until
      or @head_count != it.head_count)

  fn find_rooms(request: Request) {
    @proposal = await Server.plans.preview(request)
    @stale_plan = none
    Window.focus("plan")
  }

  fn try_time(request: Request, other_slot: Slot) {
    @slot = other_slot
    await find_rooms(Request { ..request, slot: other_slot })
  }

  // Moving the focus keeps a second press of Enter from saving the new plan unread.
  fn show_again(fresh: Proposal) {
    @stale_plan = @proposal?.plan
    @proposal = fresh
    Window.focus("stale")
  }

  <title>"Plan a series"</title>
  <main class="flow">
    <header>
      <hgroup>
        <h1>"Plan a weekly series"</h1>
        <p>"Nothing is booked until you save the plan."</p>
      </hgroup>
    </header>
    <div class="planner">
      <RequestForm
        day={edit @weekday}
        slot={edit @slot}
        first_date={edit @first_date}
        last_date={edit @last_date}
        people={edit @head_count}
        on.find={await find_rooms(value)}
      />
      if @proposal is some(proposal) {
        <div class="stack review">
          if @stale_plan is some(stale_plan) {
            <StaleNotice plan={proposal.plan} stale_plan={stale_plan}/>
          }
          <div class="stack review" class.outdated={@is_edited}>
            <PlanReview proposal={proposal} stale_plan={@stale_plan}/>
            if proposal.plan.has_gaps() and not @is_edited {
              <OtherTimes
                request={proposal.request}
                on.pick={await try_time(proposal.request, value)}
              />
            }
            <VacancyChart vacancies={proposal.vacancies} plan={proposal.plan}/>
          </div>
          <SaveForm proposal={proposal} is_outdated={@is_edited} on.stale={show_again(value)}/>
        </div>
      } else {
        <div class="empty">
          <Icon name={icons.calendar_search}/>
          <h2>"Your plan will appear here"</h2>
          <p>
            "The room that's free most often becomes your usual one. When it's taken, you get the smallest free room that fits."
          </p>
        </div>
      }
    </div>
  </main>
}
