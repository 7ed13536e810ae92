// The list of rooms. Office managers also get the buttons that change it.
import fields
import icons { Icon }
import extra/data_table
import widgets/dialog
import widgets/menus
import ../../src/account
import ../../src/office
import ../../src/rooms { ListedRoom }
import ./layout { Shell }
import ./office_clock { OfficeClockNote }
import ./room_forms { EditRoomDialog, NewRoomDialog }

// The table finds each column's field by its name.
data RoomRow { room: ListedRoom }

RoomRow is fields.Fields

view RoomsScreen() at "/rooms" in Shell {
  live listed = await Server.rooms.list()
  live is_manager = await Server.account.is_staff()
  live clock = await Server.office.clock()
  var is_adding = false
  var edited_id: Text? = none

  <title>"Rooms"</title>
  <main class="flow">
    <header>
      <hgroup>
        <h1>"Rooms"</h1>
        <p>"Every plan chooses from these."</p>
      </hgroup>
      if @is_manager {
        <button class="primary" on.click={@is_adding = true}>
          <Icon name={icons.plus}/>"Add a room"
        </button>
      }
    </header>
    <RoomTable listed={@listed} is_manager={@is_manager} on.choose={@edited_id = value}/>
    <OfficeClockNote clock={@clock} is_manager={@is_manager}/>
    if @is_adding { <NewRoomDialog on.close={@is_adding = false}/> }
    if @listed.first_where(room => room.id == @edited_id) is some(room) {
      <EditRoomDialog room={room} on.close={@edited_id = none}/>
    }
  </main>
}

view RoomTable(listed: List<ListedRoom>, is_manager: Bool, on.choose: Text) {
  live columns = [
    data_table.column("room.details.name", "Room", cell_class: "wrap"),
    data_table.column("room.details.seats", "Seats", width: 100, numeric: true),
    data_table.column(
      "room.details.note",
      "Location and equipment",
      sortable: false,
      cell_class: "wrap",
    ),
    data_table.column("room.booking_count", "Bookings from today", width: 190, numeric: true),
    data_table.actions_column("Actions"),
  ]
  live rows = listed.map(room => RoomRow { room })
  live table = data_table.table(@rows, row => row.room.id, @columns, is_paged: false)

  <data_table.Table table={@table} label="Rooms" empty="No rooms have been listed yet.">
    view cell(row, field) {
      room = row.room
      match field {
        "room.details.name" => <span class="row">
          <strong>{room.details.name}</strong>
          if room.is_retired { <span class="badge">"Retired"</span> }
        </span>
        "actions" => if is_manager { <RoomMenu room={room} on.choose={on.choose(room.id)}/> }
        else => "{@table.cell_text(row, field)}"
      }
    }
  </data_table.Table>
}

view RoomMenu(room: ListedRoom, on.choose) {
  action retire() {
    skip if running

    detail = "It won't be offered for new bookings. Meetings that already have it keep it."
    if await dialog.confirm("Retire {room.details.name}?", detail: detail, accept: "Retire it") {
      await Server.rooms.set_retired(room.id, true)
    }
  }

  <menus.Menu class="ghost icon small" aria-label="Change {room.details.name}">
    view label() { <Icon name={icons.ellipsis}/> }
    <menus.MenuItem on.click={on.choose()}>"Edit"</menus.MenuItem>
    if room.is_retired {
      <menus.MenuItem on.click={await Server.rooms.set_retired(room.id, false)}>
        "Put back in use"
      </menus.MenuItem>
    } else {
      <menus.MenuItem on.click={retire()}>"Retire"</menus.MenuItem>
    }
  </menus.Menu>
}
