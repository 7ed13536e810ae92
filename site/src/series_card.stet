// A series at a glance, with a square for each of its dates.
import icons { Icon }
import locale
import ../../src/series { ShownSeries }
import ./date_tiles { Tally }
import ./series_screen { kind_of }
import ./wording

pub view SeriesCard(shown: ShownSeries) {
  live offer_count = shown.dates.count(day => day.standing is :left_over and day.offer is not none)
  live taken_count =
    shown.dates.count(day => day.standing is :given_back(some(_)) and not day.is_over)

  <article class="card stack">
    <div class="row top">
      <hgroup>
        <h2>
          <a href="/series/{shown.id}">{shown.heading.title}</a>
          if shown.heading.is_private {
            <span class="badge"><Icon name={icons.lock}/>"Private"</span>
          }
        </h2>
        <p>{wording.weekly(shown.request)}</p>
      </hgroup>
      <a class="button small" href="/series/{shown.id}" aria-label="Dates of {shown.heading.title}">
        "Dates"<Icon name={icons.chevron_right}/>
      </a>
    </div>
    <Strip shown={shown}/>
    <Tally kinds={shown.dates.map(day => kind_of(shown, day))} usual={shown.usual}/>
    if @offer_count > 0 {
      <a class="status success" href="/series/{shown.id}">
        "A room has come free for {@offer_count.with_noun("left-over date", "left-over dates")}"
      </a>
    }
    if @taken_count > 0 {
      <a class="status warning" href="/series/{shown.id}">
        "An office manager has given back {@taken_count.with_noun("date", "dates")}"
      </a>
    }
  </article>
}

// Screen readers get the tally instead, and each date on the series' own screen.
view Strip(shown: ShownSeries) {
  <ol class="strip" aria-hidden="true">
    for i, day in shown.dates {
      <li>
        <small>
          if i == 0 or shown.dates[i - 1].date.month != day.date.month {
            "{locale.date(day.date, :short_month)}"
          }
        </small>
        <span
          class={kind_of(shown, day).class_name}
          class.over={day.is_over}
          data-tip="{wording.short_date(day.date)}: {wording.place(day.standing)}"
        >
          "{day.date.day}"
        </span>
      </li>
    }
  </ol>
}
