// Lets an organizer change what a series is called, and who can see that.
import editing { Draft }
import icons { Icon }
import widgets/dialog
import ../../src/series { ShownSeries }
import ./layout { Field }

pub view RenameButton(shown: ShownSeries) {
  var is_open = false

  <button on.click={@is_open = true}><Icon name={icons.pencil}/>"Rename"</button>
  if @is_open {
    <RenameDialog shown={shown} on.close={@is_open = false}/>
  }
}

view RenameDialog(shown: ShownSeries, on.close) {
  var draft = Draft.of(shown.heading)

  <dialog.Dialog aria-label="Rename series" on.close={on.close()}>
    <form
      edits={edit @draft}
      key={shown.id}
      on.submit={
        await Server.series.rename(shown.id, form)
        on.close()
      }
    >
      <h2>"Rename series"</h2>
      <Field label="Name of the meeting" value={edit @draft.title} required autofocus/>
      <label>
        <input type="checkbox" checked={edit @draft.is_private}/>"Hide the name from everyone else"
      </label>
      <footer>
        <button type="button" on.click={on.close()}>"Cancel"</button>
        <button class="primary">"Save"</button>
      </footer>
    </form>
  </dialog.Dialog>
}
