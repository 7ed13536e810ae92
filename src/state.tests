// These tests break each rule in `State.rules` on purpose. The mutations never do, so nothing else
// would notice if a rule were weakened or removed. The same works for a rule that you add.

import ../share/room_details { RoomName, Seats }

fn room(name: RoomName, seats: Seats) -> Room { Room { details: RoomDetails { name, seats } } }

// Returns whether the rules let `user_id` make this edit, starting from a State with one room.
fn is_allowed(user_id: Str, role: Int = 0, make_edit: fn(edit State)) -> Bool {
  var before = State {}
  before.rooms.insert("cedar", room("Cedar", 8))
  var after = copy before, tx = saved_state.fake_tx(user_id, Moment.epoch(), role)
  make_edit(edit after)
  saved_state.run_rules(before, after, edit tx)
  tx.broken_rule is none  // It's an Error, whose text() is the rule's message, or else its name.
}

test "only staff can set someone else's name" {
  expect is_allowed("ann", current => current.names.put("ann", "Ann"))
  expect not is_allowed("bo", current => current.names.put("ann", "Ann"))
  expect is_allowed("bo", Role.staff.rank(), current => current.names.put("ann", "Ann"))
}

test "only an office manager can change the rooms" {
  expect is_allowed("bo", Role.staff.rank(), current => current.rooms.put("nook", room("Nook", 4)))
  expect not is_allowed("bo", current => current.rooms.put(each("cedar", "nook"), room("Nook", 4)))
}

test "only an office manager can set the time zone" {
  expect is_allowed("bo", Role.staff.rank(), current => { current.time_zone = "Asia/Tokyo" })
  expect not is_allowed("bo", current => { current.time_zone = "Asia/Tokyo" })
}
