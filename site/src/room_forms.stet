// The dialogs in which an office manager describes a room.
import editing { Draft }
import widgets/dialog
import ../../share/room_details { RoomDetails }
import ../../src/rooms { ListedRoom }
import ./layout { Field }

pub view NewRoomDialog(on.close) {
  var draft = Draft<RoomDetails>.blank()

  <dialog.Dialog aria-label="New room" on.close={on.close()}>
    <form
      edits={edit @draft}
      key={1}
      on.submit={
        await Server.rooms.add(form)
        on.close()
      }
    >
      <h2>"New room"</h2>
      <RoomFields details={edit @draft}/>
      <footer>
        <button type="button" on.click={on.close()}>"Cancel"</button>
        <button class="primary">"Add room"</button>
      </footer>
    </form>
  </dialog.Dialog>
}

pub view EditRoomDialog(room: ListedRoom, on.close) {
  var draft = Draft.of(room.details)

  <dialog.Dialog aria-label="Edit room" on.close={on.close()}>
    <form
      edits={edit @draft}
      key={room.id}
      on.submit={
        await Server.rooms.update(room.id, form)
        on.close()
      }
    >
      <h2>"Edit room"</h2>
      <RoomFields details={edit @draft}/>
      <footer>
        <button type="button" on.click={on.close()}>"Cancel"</button>
        <button class="primary">"Save"</button>
      </footer>
    </form>
  </dialog.Dialog>
}

view RoomFields(edit details: Draft<RoomDetails>) {
  <Field label="Name" value={edit @details.name} required autofocus/>
  <Field label="Number of seats" type="number" min="1" value={edit @details.seats} required/>
  <Field label="Location and equipment (optional)" value={edit @details.note}/>
}
