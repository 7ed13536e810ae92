// One series, date by date. Any colleague can open it to see where to go.
import icons { Icon }
import locale
import widgets/dialog
import widgets/toasts
import ../../share/plan { RoomLabel }
import ../../src/dates
import ../../src/series { SeriesDate, ShownSeries }
import ./date_tiles { DateKind, DateTile, DateTiles, Tally }
import ./layout { Shell }
import ./rename_series { RenameButton }
import ./wording

pub fn kind_of(shown: ShownSeries, day: SeriesDate) -> DateKind {
  match day.standing {
    :booked(room) => date_tiles.kind_for(room, shown.usual)
    :left_over => :left_over
    :given_back(_) => :given_back
  }
}

view SeriesScreen(id: Text) at "/series/{id}" in Shell {
  live shown = await Server.series.one(id)
  live with_year = wording.span_years(@shown.dates.map(it => it.date))

  <title>{@shown.heading.public_title()}</title>
  <main class="flow">
    <header>
      <hgroup>
        <h1>{@shown.heading.title}</h1>
        <p>"{wording.weekly(@shown.request)} · Organized by {@shown.organizer}"</p>
      </hgroup>
      <div class="row">
        if @shown.may_organize {
          if @shown.heading.is_private {
            <span class="badge"><Icon name={icons.lock}/>"Private"</span>
          }
          <a class="button" href="/series/{id}/change"><Icon name={icons.calendar_cog}/>"Change"</a>
          <RenameButton shown={@shown}/>
        }
        if @shown.may_give_back { <EndButton shown={@shown}/> }
      </div>
    </header>
    <dl class="stats">
      <div><dt>"Usual room"</dt><dd>{@shown.usual.name}</dd></div>
      if @shown.dates.first() is some(first) and @shown.dates.last() is some(last) {
        <div><dt>"First date"</dt><dd>{locale.date(first.date)}</dd></div>
        <div><dt>"Last date"</dt><dd>{locale.date(last.date)}</dd></div>
      }
    </dl>
    <Tally kinds={@shown.dates.map(day => kind_of(@shown, day))} usual={@shown.usual}/>
    <DateTiles>
      for day in @shown.dates {
        <SavedDate shown={@shown} day={day} with_year={@with_year}/>
      }
    </DateTiles>
  </main>
}

view SavedDate(shown: ShownSeries, day: SeriesDate, with_year: Bool) {
  live when = wording.short_date(day.date, with_year: with_year)
  live own = wording.differences(shown.request, day.date, day.slot, day.head_count)

  <DateTile date={day.date} kind={kind_of(shown, day)} is_over={day.is_over} with_year={with_year}>
    <p>
      <strong>{wording.place(day.standing)}</strong>
      if day.standing is :given_back(some(manager)) { <span>" by {manager}"</span> }
      if not @own.is_empty() { <small class="own">{@own.join(" · ")}</small> }
      <small>{remark(day)}</small>
    </p>
    if shown.may_give_back and not day.is_over and day.standing is :booked(room) {
      <GiveBackButton series_id={shown.id} day={day} when={@when} room={room}/>
    }
    if shown.may_organize and day.offer is some(room) {
      <BookButton series_id={shown.id} day={day} when={@when} room={room}/>
    }
  </DateTile>
}

fn remark(day: SeriesDate) -> Text {
  match day.standing {
    _ if day.offer is some(room) => "{room.name} is free"
    :given_back(_) => ""
    _ if day.is_over => "Over"
    _ if day.has_begun => "Under way"
    :booked(room) => "Seats {room.seats}"
    :left_over => "None that fits is free"
  }
}

view BookButton(series_id: Text, day: SeriesDate, when: Text, room: RoomLabel) {
  <button
    class="small"
    aria-label="Book {room.name} on {when}"
    data-tip="{room.name} seats {room.seats}"
    on.click={await Server.dates.book(series_id, day.date, room.id)}
  >
    "Book it"
  </button>
}

view GiveBackButton(series_id: Text, day: SeriesDate, when: Text, room: RoomLabel) {
  <button
    class="small ghost"
    aria-label="Give back {when}"
    on.click={
      (question, done) = ("Give back {room.name} on {when}?", "You've given back {when}.")
      room_id = copy room.id  // `room` may change while they're being asked.
      detail = "Someone else can then book it. The other dates stay where they are."
      if await dialog.confirm(
        question,
        detail: detail,
        accept: "Give it back",
        decline: "Keep it",
      ) {
        await Server.dates.give_back(series_id, day.date, room_id)
        toasts.show(done, kind: :success)
      }
    }
  >
    "Give back"
  </button>
}

view EndButton(shown: ShownSeries) {
  if shown.dates.any(day => not day.has_begun and day.standing is not :given_back(_)) {
    <button
      on.click={
        is_sure = await dialog.confirm(
          "End this series?",
          detail: "Every date that hasn't begun is given back, and others can book its room.",
          accept: "Give them all back",
          decline: "Keep them",
          is_destructive: true,
        )
        if is_sure { await Server.dates.give_back_rest(shown.id) }
      }
    >
      <Icon name={icons.calendar_x}/>"End series"
    </button>
  }
}
