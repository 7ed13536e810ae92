// Shows the office's time, and lets a manager choose its zone.
import editing { Draft }
import icons { Icon }
import locale
import widgets/combobox
import widgets/dialog
import ../../src/office { OfficeClock }
import ./wording

pub view OfficeClockNote(clock: OfficeClock, is_manager: Bool) {
  var is_choosing = false
  live needs_zone = is_manager and clock.time_zone is none

  <div
    class="row office-clock"
    class.alert={@needs_zone}
    class.warning={@needs_zone}
    class.muted={not @needs_zone}
  >
    <Icon name={icons.clock}/>
    <p>
      "It's {wording.clock_time(clock.shows.minute)} on {wording.short_date(clock.shows.today)} "
      "at the office ({as_option(clock.time_zone else "UTC").label})."
      if @needs_zone {
        " Set the time zone, so that the app knows which meetings have begun."
      }
    </p>
    if is_manager {
      <button class="small end" on.click={@is_choosing = true}>"Set time zone"</button>
    }
  </div>
  if @is_choosing {
    <TimeZoneDialog current={clock.time_zone} on.close={@is_choosing = false}/>
  }
}

fn as_option(zone: Str) -> combobox.Option {
  combobox.Option { value: zone, label: zone.replace("_", " ") }
}

view TimeZoneDialog(current: Text?, on.close) {
  var draft = Draft.of(current)
  var words = ""
  live found = Server.office.find_time_zones(@words)

  <dialog.Dialog aria-label="The office's time zone" on.close={on.close()}>
    <form
      edits={edit @draft}
      key={1}
      on.submit={
        await Server.office.set_time_zone(form)
        on.close()
      }
    >
      <h2>"The office's time zone"</h2>
      <p class="muted">
        "Type a nearby city. Meetings that are already booked keep their time on the clock."
      </p>
      <div class="zone-field">
        <combobox.SelectField
          value={edit @draft}
          aria-label="Time zone"
          options={@found.map(zones => zones.map(zone => as_option(zone)))}
          saved={current.map(zone => as_option(zone))}
          placeholder="Such as {as_option(locale.zone_name() else "UTC").label}"
          on.search={@words = value}
        />
      </div>
      <footer>
        <button type="button" on.click={on.close()}>"Cancel"</button>
        <button class="primary">"Save"</button>
      </footer>
    </form>
  </dialog.Dialog>
}
