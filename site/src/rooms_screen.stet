// The list of rooms. Office managers also get the buttons that change it.
import fields
import icons { Icon }
import extra/data_table
import ../../src/account
import ../../src/office
import ../../src/rooms { ListedRoom }
import ./layout { Shell }
import ./office_clock { OfficeClockNote }
import ./room_forms { NewRoomDialog }

// The table sorts by these fields.
data RoomRow { id: Text, name: Text, seats: Int, note: Text }

RoomRow is fields.Fields

fn RoomRow.new(room: ListedRoom) -> RoomRow {
  details = room.details
  RoomRow { id: room.id, name: details.name, seats: details.seats, note: details.note }
}

view RoomsScreen() at "/rooms" in Shell {
  live listed = await Server.rooms.list()
  live is_manager = await Server.account.is_staff()
  live clock = await Server.office.clock()
  var is_adding = false

  <title>"Rooms"</title>
  <main class="flow">
    <header>
      <hgroup>
        <h1>"Rooms"</h1>
        <p>"Every plan chooses from these."</p>
      </hgroup>
      if @is_manager {
        <button class="primary" on.click={@is_adding = true}>
          <Icon name={icons.plus}/>"Add a room"
        </button>
      }
    </header>
    <RoomTable listed={@listed}/>
    <OfficeClockNote clock={@clock} is_manager={@is_manager}/>
    if @is_adding { <NewRoomDialog on.close={@is_adding = false}/> }
  </main>
}

view RoomTable(listed: List<ListedRoom>) {
  live columns = [
    data_table.column("name", "Room"),
    data_table.column("seats", "Seats", width: 100, numeric: true),
    data_table.column("note", "Location and equipment", sortable: false),
  ]
  live rows = listed.map(room => RoomRow(room))
  live table = data_table.table(@rows, row => row.id, @columns, is_paged: false)

  <data_table.Table table={@table} label="Rooms" empty="No rooms have been listed yet."/>
}
