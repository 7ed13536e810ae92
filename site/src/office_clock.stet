// Shows the office's time, and lets a manager choose its zone.
import editing { Draft }
import icons { Icon }
import locale
import text_search
import widgets/combobox
import widgets/dialog
import ../../share/time_zones { as_words, is_offset }
import ../../src/office { OfficeClock }
import ./wording

pub view OfficeClockNote(clock: OfficeClock, is_manager: Bool) {
  var is_choosing = false
  live needs_zone = is_manager and clock.time_zone is none

  <div
    class="row office-clock"
    class.alert={@needs_zone}
    class.warning={@needs_zone}
    class.muted={not @needs_zone}
  >
    <Icon name={icons.clock}/>
    <p>
      "It's {wording.clock_time(clock.shows.minute)} on {wording.short_date(clock.shows.today)} "
      "at the office ({as_option(clock.time_zone else "UTC").label})."
      if @needs_zone {
        " Set the time zone, so that the app knows which meetings have begun."
      }
    </p>
    if is_manager {
      <button class="small end" on.click={@is_choosing = true}>"Set time zone"</button>
    }
  </div>
  if @is_choosing {
    <TimeZoneDialog current={clock.time_zone} on.close={@is_choosing = false}/>
  }
}

fn as_option(zone: Str) -> combobox.Option {
  combobox.Option { value: zone, label: as_words(zone) }
}

// Typing an option's whole label picks it, but only with the same spaces between the words.
fn as_offer(zone: Str, typed: Str) -> combobox.Option {
  (label, words) = (as_words(zone), as_words(typed))
  is_respaced = typed.size != words.size and text_search.equals_no_case(words, label)
  combobox.Option { value: zone, label: if is_respaced { typed } else { label } }
}

fn example_zone() -> Text {
  if locale.zone_name() is some(own) and not is_offset(own) { as_words(own) } else { "UTC" }
}

view TimeZoneDialog(current: Text?, on.close) {
  var draft = Draft.of(current)
  var words = ""
  live found = Server.office.find_time_zones(@words)

  <dialog.Dialog aria-label="The office's time zone" on.close={on.close()}>
    <form
      edits={edit @draft}
      key={1}
      on.submit={
        await Server.office.set_time_zone(form)
        on.close()
      }
    >
      <h2>"The office's time zone"</h2>
      <p class="muted">
        "Only a few large cities are listed, so type one that keeps the same time as yours, such as New York for Boston. "
        "Meetings that are already booked keep their time on the clock."
      </p>
      <div class="zone-field">
        <combobox.SelectField
          value={edit @draft}
          aria-label="Time zone"
          options={@found.map(zones => zones.map(zone => as_offer(zone, @words.trim())))}
          saved={current.map(zone => as_option(zone))}
          placeholder="Such as {example_zone()}"
          on.search={@words = value}
        />
      </div>
      <footer>
        <button type="button" on.click={on.close()}>"Cancel"</button>
        <button class="primary">"Save"</button>
      </footer>
    </form>
  </dialog.Dialog>
}
