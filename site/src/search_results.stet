// The series that match what's typed in "Find a meeting".
import calls
import ../../share/search_text { SearchText }
import ../../src/search { Match, Matches }
import ./wording

pub view SearchResults(typed: SearchText) {
  live latest = Server.search.find(typed)
  live shown = calls.keep_previous(@latest)

  <header>
    <hgroup>
      <h1>"Search results"</h1>
      <p role="status">{@latest.failure?.message else summary(@shown.value)}</p>
    </hgroup>
  </header>
  if @latest.failure is none and @shown.value is some(found) and found.total > 0 {
    <ol class="list results" aria-label="Meetings in order of name" aria-busy={@shown.is_stale}>
      for result in found.listed { <Result result={result}/> }
    </ol>
  }
}

fn summary(matches: Matches?) -> Text {
  found = matches else return "Searching…"
  match found.total {
    0 => "No meetings match."
    1 => "1 meeting matches."
    _ if found.total == found.listed.size => "{found.total} meetings match."
    _ => "{found.total.with_commas()} meetings match. These are the first {found.listed.size}."
  }
}

view Result(result: Match) {
  <li>
    <div>
      <a href="/series/{result.series_id}">{result.title}</a>
      <small>{result.organizer}</small>
    </div>
    <p>
      <span>
        "{wording.short_date(result.date, with_year: true)} · {wording.time_range(result.slot)}"
      </span>
      <strong class.danger={result.standing is :left_over}>{wording.place(result.standing)}</strong>
    </p>
  </li>
}
