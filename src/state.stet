// What the server saves, and the rules that it follows. Rows are held in memory, and each change is
// synced to a log on disk before the reply is sent.
import tzdata
import unicode
import zone { Zone }
import server/members
import server/saved_state
import server/store
import ../share/room_details { RoomDetails }
import ../share/slots { OfficeTime }
import ./roles { Role }

// A form shows the message that follows each `where`.
pub type UserName = Text
  where not it.is_blank() and it.char_count() <= 100, "Enter a name of up to 100 characters."

pub data Room { details: RoomDetails }
pub data RoomIndexes { name: store.Index<Text> }

pub RoomIndexes is store.Indexes<Text, Room> {
  fn add_keys(edit self, _id: Text, room: Room) {
    @name.add_unique(unicode.name_key(room.details.name))
  }
}

pub type State {
  // By user id. Show these to others, and not email addresses.
  pub names: store.Table<Text, UserName> = store.Table(),
  pub rooms: store.Table<Text, Room, store.InMemory, RoomIndexes> = store.Table(),  // by id
  pub time_zone: Text? = none,
}

pub State is store.Tables

pub fn State.office_time(self, now: Moment) -> OfficeTime {
  local = (tzdata.load(@time_zone else "UTC") else Zone.new_utc()).to_local(now)
  OfficeTime { today: local.date, minute: local.time.hour * 60 + local.time.minute }
}

pub const database = saved_state.Database<State>.new()

// Users sign in with an email address that they've shown is theirs. Their session is in a cookie.
pub const store_options: saved_state.Options = saved_state.Options {
  members: members.Options {
    token_transport: :cookie,
    names: :confirmed_emails,
    // So that an admin who leaves can be removed by another. Any admin can then demote or disable
    // the rest, so say that in your README.
    top_role: Role.admin.rank(),
  },
}

pub State is saved_state.Stored {
  keeps_members = true
  keeps_jobs = true
  staff_role = Role.staff.rank()  // The lowest rank for an export that takes `Staff`.

  // This runs after every change, whichever mutation, job or sign-up made it. If a rule is broken,
  // nothing is saved. To add a rule, copy one of these, and test it in state.tests.
  fn rules(before: State, after: State, edit tx: saved_state.Tx) {
    // A new table won't compile until it's listed here. Give it a rule, or write `name: _`.
    State { names, rooms, time_zone } = after

    only_own_name = names.all_changes(before.names, (member_id, _, _) => member_id == tx.user_id)
    tx.guard_rule(
      "only staff can set someone else's name",
      only_own_name or tx.role >= Role.staff.rank(),
    )

    may_change_rooms = rooms.all_changes(before.rooms, (_, _, _) => tx.role >= Role.staff.rank())
    kept_rooms = tx.keeps_rule("only an office manager can change the rooms", may_change_rooms)
    proved require kept_rooms

    may_change_zone = time_zone == before.time_zone or tx.role >= Role.staff.rank()
    kept_zone = tx.keeps_rule("only an office manager can set the time zone", may_change_zone)
    proved require kept_zone
  }
}
