// Shows why a plan chose its rooms: a line for each room that fits, with a mark for each date.
import ../../share/plan { Placement, Plan, Vacancy }
import ./date_tiles { kind_for }
import ./wording

pub view VacancyChart(vacancies: List<Vacancy>, plan: Plan) {
  <details>
    <summary>"Why these rooms?"</summary>
    <p class="muted">
      "These rooms are large enough. Your dates are in color, and stripes mean that a room is taken."
    </p>
    <ul class="vacancies">
      for vacancy in vacancies key vacancy.room.id {
        <li>
          <span class="room">{vacancy.room.name}<small>" seats {vacancy.room.seats}"</small></span>
          <span class="marks" aria-hidden="true">
            for placement in plan.placements {
              <Mark vacancy={vacancy} placement={placement} plan={plan}/>
            }
          </span>
          <small class="count">"Free on {vacancy.free_dates.size} of {plan.placements.size}"</small>
          <TakenDates vacancy={vacancy} plan={plan}/>
        </li>
      }
    </ul>
  </details>
}

const max_dates_unfolded = 6

// The same as the stripes, in words.
view TakenDates(vacancy: Vacancy, plan: Plan) {
  dates = plan.placements.map(it => it.date)
  taken = dates.filter(date => not vacancy.free_dates.has(date))
  months = wording.days_by_month(taken, with_year: wording.span_years(dates))

  if taken.size > max_dates_unfolded {
    <details class="taken-dates">
      <summary>
        <span class="sr-only">"{vacancy.room.name}: "</span>"Taken on {taken.size} dates"
      </summary>
      for month in months { <p>{month}</p> }
    </details>
  } else if not taken.is_empty() {
    <p class="taken-dates">"Taken on {months.join("; ")}."</p>
  }
}

view Mark(vacancy: Vacancy, placement: Placement, plan: Plan) {
  when = wording.short_date(placement.date)

  if placement.room == vacancy.room {
    <i class={kind_for(placement.room, plan.usual).class_name} data-tip="{when}: in your plan"></i>
  } else if vacancy.free_dates.has(placement.date) {
    <i data-tip="{when}: free"></i>
  } else {
    <i class="taken" data-tip="{when}: taken"></i>
  }
}
