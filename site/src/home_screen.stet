// The first screen: where the user's next meetings are, and how each of their series stands.
import icons { Icon }
import locale
import time { Date }
import widgets/tabs
import ../../src/account
import ../../src/rooms
import ../../src/series { ShownSeries }
import ./date_tiles { DateKind, Leaf }
import ./layout { Shell }
import ./series_card { SeriesCard }
import ./series_screen { kind_of }
import ./wording

view HomeScreen() at "/" in Shell {
  live mine = await Server.series.mine()
  live has_rooms = await Server.rooms.are_any_listed()
  live is_manager = await Server.account.is_staff()

  <title>"Your meetings"</title>
  <main class="flow">
    <header>
      <h1>"Your meetings"</h1>
      <a class="button primary" href="/plan"><Icon name={icons.plus}/>"Plan a series"</a>
    </header>
    if not @has_rooms {
      <div class="empty">
        <Icon name={icons.door_open}/>
        <h2>"There are no rooms yet"</h2>
        if @is_manager {
          <a class="button" href="/rooms">"List the rooms"</a>
        } else {
          <p>"Once your office manager has listed them, you can book here."</p>
        }
      </div>
    } else if @mine.is_empty() {
      <div class="empty">
        <Icon name={icons.calendar_sync}/>
        <h2>"You haven't planned anything yet"</h2>
        <p>"Say when you meet and how many are coming, and get a room for each week at once."</p>
      </div>
    } else {
      <div class="overview">
        <ComingUp mine={@mine}/>
        <SeriesList mine={@mine}/>
      </div>
    }
  </main>
}

table Stage | label: Str {
  current   | "Current"
  finished  | "Finished"
}

// A series that a manager has ended stays current, so that its organizer finds out.
fn stage_of(shown: ShownSeries) -> Stage {
  if shown.dates.all(day => day.is_over or day.standing is :given_back(none)) {
    :finished
  } else {
    :current
  }
}

view SeriesList(mine: List<ShownSeries>) {
  var stage = Stage.current
  live listed = mine
    .filter(it => stage_of(it) == @stage)
    .sorted_by(it => (it.request.weekday, it.request.slot.start))

  <div>
    <tabs.Tabs
      id="stages"
      aria-label="Your series"
      items={Stage.all}
      selected={@stage}
      on.select={@stage = value}
    >
      view label(tab) { "{tab.label} ({mine.count(it => stage_of(it) == tab)})" }
    </tabs.Tabs>
    <tabs.Panel id="stages" class="stack cards">
      for shown in @listed { <SeriesCard shown={shown}/> }
      if @listed.is_empty() { <p class="empty">"You have no {@stage.name} series."</p> }
    </tabs.Panel>
  </div>
}

const max_coming_up = 5

view ComingUp(mine: List<ShownSeries>) {
  live next = next_meetings(mine)

  <aside class="stack">
    <h2>"Coming up"</h2>
    if @next.is_empty() { <p class="muted">"You have no meetings to come."</p> }
    for meeting in @next key "{meeting.series_id} {meeting.date}" {
      <a class="next {meeting.kind.class_name}" href="/series/{meeting.series_id}">
        <Leaf date={meeting.date}/>
        <span>
          <strong>{meeting.title}</strong>
          <small class="place">
            "{locale.date(meeting.date, :short_weekday)} {wording.clock_time(meeting.start)} · {meeting.place}"
          </small>
        </span>
      </a>
    }
  </aside>
}

data NextMeeting {
  series_id: Text,
  title: Text,
  date: Date,
  start: Int,
  kind: DateKind,
  place: Text,
}

fn next_meetings(mine: [ShownSeries]) -> List<NextMeeting> {
  var next = List<NextMeeting>()
  for shown in mine {
    for day in shown.dates {
      if day.is_over or day.standing is :given_back(_) { continue }
      next.push(NextMeeting {
        series_id: shown.id,
        title: shown.heading.title,
        date: day.date,
        start: day.slot.start,
        kind: kind_of(shown, day),
        place: wording.place(day.standing),
      })
    }
  }

  next.sort_by(meeting => (meeting.date, meeting.start))
  next.truncate(max_coming_up)
  next
}
