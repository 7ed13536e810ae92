// What the server saves. Rows are held in memory, and each change is synced to a log on disk before
// the reply is sent. rules.stet has the rules that every change has to follow.
part rules

import time { Date }
import tzdata
import unicode
import zone { Zone }
import server/members
import server/private_rows { Private }
import server/saved_state
import server/store
import ../share/heading { Title }
import ../share/requests { Request }
import ../share/room_details { RoomDetails, Seats }
import ../share/slots { OfficeTime, Slot }
import ./roles
import ./roles { Role }

// A form shows the message that follows each `where`.
pub type UserName = Text
  where not it.is_blank() and it.char_count() <= 100, "Enter a name of up to 100 characters."

// One that hasn't been accepted. Its sender is whoever last sent it or changed its role.
pub data Invitation { sender_id: Text, role: Role }
pub data InvitationIndexes { sender: store.Index<Text> }

pub InvitationIndexes is store.Indexes<Text, Invitation> {
  fn add_keys(edit self, _id: Text, invitation: Invitation) { @sender.add(invitation.sender_id) }
}

pub data Room { details: RoomDetails, is_retired: Bool = false }
pub data RoomIndexes { name: store.Index<Text> }

pub RoomIndexes is store.Indexes<Text, Room> {
  fn add_keys(edit self, _id: Text, room: Room) {
    @name.add_unique(unicode.name_key(room.details.name))
  }
}

// `request` and `usual_room_id` are the latest. Dates before the request's From may differ.
pub data Series { organizer_id: Text, request: Request, usual_room_id: Text, is_private: Bool }
pub data SeriesIndexes { organizer: store.Index<Text> }

pub SeriesIndexes is store.Indexes<Text, Series> {
  fn add_keys(edit self, _id: Text, series: Series) { @organizer.add(series.organizer_id) }
}

pub type Status = booked(room_id: Text) | left_over | given_back(user_id: Text)

// One date of a series. Each is a row of its own, so that giving one back can't disturb the rest.
// It has its own time and head count, since its series may be changed from a later date on.
pub data Meeting { slot: Slot, head_count: Seats, status: Status }

pub fn Meeting.room_id(self) -> Text? {
  if @status is :booked(room_id) { room_id } else { none }
}

// The series' id, and the date.
pub type MeetingKey = (Text, Date)

// Finds the meetings that have a room on a date.
pub data MeetingIndexes { room_day: store.Index<(Text, Date)> }

pub MeetingIndexes is store.Indexes<MeetingKey, Meeting> {
  fn add_keys(edit self, key: MeetingKey, meeting: Meeting) {
    if meeting.status is :booked(room_id) { @room_day.add((room_id, key.1)) }
  }
}

pub type Meetings = store.Table<MeetingKey, Meeting, store.InMemory, MeetingIndexes>

// Finds a meeting that has this room, isn't over, and wouldn't fit in that many seats.
pub fn first_too_large(
  meetings: Meetings,
  room_id: Text,
  seats: Int,
  clock: OfficeTime,
) -> (MeetingKey, Meeting)? {
  claim match result {
    some((key, _)) => is_too_large(meetings, key, room_id, seats, clock)
    none => every key: MeetingKey { not is_too_large(meetings, key, room_id, seats, clock) }
  }

  // This reads the room's past meetings too, since a proof can't follow a walk that starts at a
  // date.
  booked = meetings.all_by(it => it.room_day).under(room_id).to_list()
  booked.first_where(((key, meeting)) => {
    meeting.head_count > seats and not clock.has_reached(key.1, meeting.slot.end)
  })
}

pub spec fn is_too_large(
  meetings: Meetings,
  key: MeetingKey,
  room_id: Text,
  seats: Int,
  clock: OfficeTime,
) -> Bool {
  meetings.row(key) is some(meeting)
    and meeting.status == :booked(room_id)
    and meeting.head_count > seats
    and not clock.has_reached(key.1, meeting.slot.end)
}

// A higher number tells the rules that this series is being changed. The fields are private, so
// only `State.begin_change` can raise it, and main.stet claims that only saving a change calls
// that.
pub type LastChange { number: Int = 0, series_id: Text = "" }

pub LastChange is store.Row

pub type State {
  // By user id. Show these to others, and not email addresses.
  pub names: store.Table<Text, UserName> = store.Table(),
  pub rooms: store.Table<Text, Room, store.InMemory, RoomIndexes> = store.Table(),  // by id
  pub time_zone: Text? = none,
  pub series: store.Table<Text, Series, store.InMemory, SeriesIndexes> = store.Table(),  // by id
  pub titles: store.Table<Text, Private<Title>> = store.Table(),  // by series id
  pub meetings: Meetings = store.Table(),
  // By the invitee's id. One from before senders were recorded has no row.
  pub invitations: store.Table<Text, Invitation, store.InMemory, InvitationIndexes> = store.Table(),
  pub last_change: LastChange = LastChange {},
}

pub State is store.Tables

pub fn State.begin_change(edit self, series_id: Text) {
  @last_change = LastChange { number: @last_change.number + 1, series_id }
}

// When the clocks go back, this stands still until they've caught up. So whatever has begun or is
// over stays that way.
pub fn State.office_time(self, now: Moment) -> OfficeTime {
  // A later tzdata may drop a saved name. A panic here would keep a manager from choosing another.
  office_zone = tzdata.load(@time_zone else "UTC") else Zone.new_utc()
  shown = time_in(office_zone, now)
  last_change = office_zone.previous_change(now + 1ms) else return shown
  shown_before = time_in(office_zone, last_change - 1ms)
  if shown.has_reached(shown_before.today, shown_before.minute) { shown } else { shown_before }
}

fn time_in(office_zone: Zone, moment: Moment) -> OfficeTime {
  local = office_zone.to_local(moment)
  OfficeTime { today: local.date, minute: local.time.hour * 60 + local.time.minute }
}

// The same as `first_too_large`, for every room as it is.
pub fn State.first_misfit(self, clock: OfficeTime) -> (Room, MeetingKey, Meeting)? {
  claim (result is none) == (every id: Text {
    if @rooms.row(id) is some(room) {
      every key: MeetingKey {
        not is_too_large(@meetings, key, id, room.details.seats, clock)
      }
    }
  })

  for (id, room) in @rooms.all().to_list() {
    if first_too_large(@meetings, id, room.details.seats, clock) is some((key, meeting)) {
      return (room, key, meeting)
    }
  }

  none
}

pub const database = saved_state.Database<State>.new()

// Users sign in with an email address that they've shown is theirs. Their session is in a cookie.
pub const store_options: saved_state.Options = saved_state.Options {
  members: members.Options {
    token_transport: :cookie,
    names: :confirmed_emails,
    // So that an admin who leaves can be removed by another. Any admin can then demote or disable
    // the rest.
    top_role: Role.admin.rank(),
  },
}
