// These tests break each rule in `State.rules` on purpose. The mutations never do, so nothing else
// would notice if a rule were weakened or removed.

import ../share/requests { tuesdays }
import ../share/room_details { RoomName }
import ../share/slots { day, hours }

const manager = Role.staff.rank()

fn room(name: RoomName, seats: Seats) -> Room { Room { details: RoomDetails { name, seats } } }

fn series_of(organizer_id: Str) -> Series {
  Series { organizer_id, request: tuesdays(), usual_room_id: "cedar", is_private: true }
}

// If there's no such series, this adds one of Bo's, at that time.
fn State.set(edit self, series_id: Str, date: Str, status: Status, slot: Slot = hours(10, 11)) {
  if not @series.has(series_id) {
    @series.insert(series_id, Series { ..series_of("bo"), request: Request { ..tuesdays(), slot } })
  }

  @meetings.put((series_id, day(date)), Meeting { slot, head_count: 6, status })
}

// Ann and Bo each have a series, and Ann's has Cedar from 10 to 11 on three Tuesdays.
fn office() -> State {
  var db = State {}
  db.rooms.insert("booth", room("Booth", 5))
  db.rooms.insert("birch", room("Birch", 6))
  db.rooms.insert("cedar", room("Cedar", 8))
  db.rooms.insert("attic", Room { ..room("Attic", 8), is_retired: true })
  db.series.insert("anns", series_of("ann"))
  db.titles.insert("anns", Private("ann", Title("Sync")))
  db.series.insert("bos", series_of("bo"))
  for date in ["2027-03-02", "2027-03-09", "2027-03-16"] { db.set("anns", date, :booked("cedar")) }
  db
}

// Returns whether the rules let `user_id` make this edit, halfway through Ann's second meeting.
fn is_allowed(
  user_id: Str,
  role: Int = 0,
  before: State = office(),
  make_edit: fn(edit State),
) -> Bool {
  now = day("2027-03-09").start_of_day() + 10h + 30m
  var after = copy before, tx = saved_state.fake_tx(user_id, now, role)
  make_edit(edit after)
  saved_state.run_rules(before, after, edit tx)
  tx.broken_rule is none
}

test "only staff can set someone else's name" {
  expect is_allowed("ann", db => db.names.put("ann", "Ann"))
  expect not is_allowed("bo", db => db.names.put("ann", "Ann"))
  expect is_allowed("bo", manager, db => db.names.put("ann", "Ann"))
}

test "only an office manager can change the rooms" {
  expect is_allowed("bo", manager, db => db.rooms.put("nook", room("Nook", 4)))
  expect not is_allowed("bo", db => db.rooms.put(each("birch", "nook"), room("Nook", 4)))
}

test "only an office manager can set the time zone" {
  expect is_allowed("bo", manager, db => { db.time_zone = "Asia/Tokyo" })
  expect not is_allowed("bo", db => { db.time_zone = "Asia/Tokyo" })
}

test "no room is promised to two meetings at once" {
  clashing = each(hours(10, 11), hours(9, 12), Slot { start: 645, end: 720 })
  expect not is_allowed("bo", db => db.set("new", "2027-03-16", :booked("cedar"), clashing))
  expect is_allowed("bo", db => db.set("new", "2027-03-16", :booked("birch"), clashing))
  expect is_allowed("bo", db => db.set("new", "2027-03-23", :booked("cedar"), clashing))
  expect is_allowed("bo", db => db.set("new", "2027-03-16", :booked("cedar"), hours(11, 12)))
}

test "only its organizer can add or change a series" {
  expect is_allowed("bo", db => db.series.put("new", series_of("bo")))
  expect not is_allowed("bo", manager, db => db.series.put("new", series_of("ann")))
  expect not is_allowed("bo", manager, db => db.series.put("anns", series_of("bo")))
  expect not is_allowed("bo", manager, db => db.series.remove("anns"))
}

test "only its organizer books a date, and only they or a manager give it back" {
  expect is_allowed("ann", db => db.set("anns", "2027-03-16", :given_back("ann")))
  expect is_allowed("bo", manager, db => db.set("anns", "2027-03-16", :given_back("bo")))
  expect not is_allowed("bo", db => db.set("anns", "2027-03-16", :given_back("bo")))
  expect not is_allowed("bo", manager, db => db.set("anns", "2027-03-23", :booked("cedar")))
}

test "a booked date can only be given back" {
  expect not is_allowed("ann", db => db.set("anns", "2027-03-16", :booked("birch")))
  expect not is_allowed("ann", db => db.set("anns", "2027-03-16", :left_over))
  expect not is_allowed("ann", db => db.set("anns", "2027-03-16", :booked("cedar"), hours(14, 15)))
  expect not is_allowed("ann", db => db.meetings.remove(("anns", day("2027-03-16"))))
}

test "a meeting is given a room that's in use and seats everyone" {
  expect is_allowed("bo", db => db.set("bos", "2027-03-23", :booked("birch")))
  expect not is_allowed(
    "bo",
    db => db.set("bos", "2027-03-23", :booked(each("booth", "attic", "nowhere"))),
  )
}

test "nobody books a time that has begun, or changes one that's over" {
  expect is_allowed("bo", db => db.set("new", "2027-03-09", :booked("birch"), hours(11, 12)))
  expect not is_allowed(
    "bo",
    db => db.set("bos", each("2027-03-02", "2027-03-09"), :booked("birch")),
  )
  expect is_allowed("ann", db => db.set("anns", "2027-03-09", :given_back("ann")))
  expect not is_allowed("ann", db => db.set("anns", "2027-03-02", :given_back("ann")))
}

test "only its organizer can rename a series" {
  renamed = Private("ann", Title("Standup"))
  expect is_allowed("ann", db => db.titles.put("anns", renamed))
  expect not is_allowed("bo", manager, db => db.titles.put("anns", renamed))
}

test "a room isn't removed, or made too small for a meeting that has it" {
  expect is_allowed("bo", manager, db => db.rooms.put("cedar", room("Cedar", 6)))
  expect is_allowed("bo", manager, db => db.rooms.put("birch", room("Birch", 1)))
  expect not is_allowed("bo", manager, db => db.rooms.put("cedar", room("Cedar", 5)))
  expect not is_allowed("bo", manager, db => db.rooms.remove("birch"))
}

test "a new time zone leaves no meeting to come in a room that's too small" {
  var shrunk = office()
  shrunk.set("new", "2027-03-09", :booked("booth"), hours(9, 10))
  expect is_allowed("bo", manager, before: shrunk, db => { db.time_zone = "Asia/Tokyo" })
  expect not is_allowed("bo", manager, before: shrunk, db => { db.time_zone = "Atlantic/Azores" })
  expect is_allowed("bo", manager, db => { db.time_zone = "Atlantic/Azores" })
}

test "a series keeps its request and its usual room" {
  saved = series_of("ann")
  later = Request { ..tuesdays(), slot: hours(14, 15) }
  expect is_allowed("ann", db => db.series.put("anns", Series { ..saved, is_private: false }))
  expect not is_allowed("ann", db => db.series.put("anns", Series { ..saved, request: later }))
  expect not is_allowed("ann", db => db.series.put("anns", Series {
    ..saved,
    usual_room_id: "birch",
  }))

  expect not is_allowed("ann", db => db.series.remove("anns"))
}

test "a date that's given back keeps its time and its head count" {
  (slot, head_count) = each((hours(14, 15), Seats(6)), (hours(10, 11), Seats(1)))
  changed = Meeting { slot, head_count, status: :given_back("ann") }
  expect not is_allowed("ann", db => db.meetings.put(("anns", day("2027-03-16")), changed))
}

test "a new date has its series' time and head count" {
  (slot, head_count) = each((hours(14, 15), Seats(6)), (hours(10, 11), Seats(1)))
  odd = Meeting { slot, head_count, status: :booked("birch") }
  expect not is_allowed("bo", db => db.meetings.put(("bos", day("2027-03-23")), odd))
}

test "a date that's given back says who did that" {
  expect not is_allowed("bo", manager, db => db.set("anns", "2027-03-16", :given_back("ann")))
  expect not is_allowed("ann", db => db.set("anns", "2027-03-16", :given_back("bo")))
}

// Begins a change to Ann's series, to 14:00 from that date on.
fn State.change_anns(edit self, from: Str = "2027-03-10") {
  request = Request { ..tuesdays(from), slot: hours(14, 15) }
  @begin_change("anns")
  @series.put("anns", Series { ..series_of("ann"), request, usual_room_id: "birch" })
}

// The same as `is_allowed`, for an edit that's part of that change.
fn is_allowed_in_change(before: State = office(), make_edit: fn(edit State)) -> Bool {
  is_allowed("ann", before: before, db => {
    db.change_anns()
    make_edit(edit db)
  })
}

test "a change can move or drop a date, to its series' new time" {
  expect is_allowed_in_change(
    db => db.set("anns", "2027-03-16", each(:booked("birch"), :left_over), hours(14, 15))
  )
  expect is_allowed_in_change(db => db.meetings.remove(("anns", day("2027-03-16"))))
  expect not is_allowed_in_change(db => db.set("anns", "2027-03-16", :booked("birch")))
  expect not is_allowed_in_change(
    db => db.set("anns", "2027-03-16", :booked("attic"), hours(14, 15))
  )
  expect not is_allowed_in_change(db => db.series.remove("anns"))
  expect not is_allowed("bo", manager, db => db.change_anns())
}

test "a change that has been saved loosens nothing for the next action" {
  var changed = office()
  changed.change_anns()
  is_reset = each(true, false)
  expect not is_allowed("ann", before: changed, db => {
    if is_reset { db.last_change = State {}.last_change }
    db.set("anns", "2027-03-16", :booked("birch"), hours(14, 15))
  })

  expect not is_allowed("ann", before: changed, db => db.series.put("anns", series_of("ann")))
}

test "a change only touches its own series, from its From on, and that's after today" {
  var before = office()
  before.series.insert("other", series_of("ann"))
  before.set("other", "2027-03-23", :booked("cedar"))
  expect not is_allowed_in_change(before, db => db.set("other", "2027-03-23", :given_back("ann")))
  expect not is_allowed_in_change(before, db => db.series.put("other", Series {
    ..series_of("ann"),
    is_private: false,
  }))

  expect not is_allowed("ann", db => db.change_anns(from: "2027-03-09"))
  from = each("2027-03-16", "2027-03-17")
  expect (from == "2027-03-16") == is_allowed("ann", db => {
    db.change_anns(from)
    db.meetings.remove(("anns", day("2027-03-16")))
  })
}

test "a change leaves a given-back date that way, or drops it from the run" {
  var before = office()
  for date in ["2027-03-16", "2027-04-06"] { before.set("anns", date, :given_back("mia")) }
  expect is_allowed_in_change(
    before,
    db => db.set("anns", "2027-03-16", :given_back("mia"), hours(14, 15)),
  )
  expect is_allowed_in_change(before, db => db.meetings.remove(("anns", day("2027-04-06"))))
  expect not is_allowed_in_change(before, db => db.meetings.remove(("anns", day("2027-03-16"))))
  status = each(Status.booked("birch"), Status.left_over, Status.given_back("ann"))
  expect not is_allowed_in_change(before, db => db.set("anns", "2027-03-16", status, hours(14, 15)))
  expect not is_allowed_in_change(
    db => db.set("anns", "2027-03-16", :given_back("mia"), hours(14, 15))
  )
}

fn admins_tx() -> saved_state.Tx {
  saved_state.fake_tx("ada", Moment.epoch(), Role.admin.rank())
}

fn add_invitee(edit tx: saved_state.Tx) -> Text {
  members.add_account(edit tx, "new@example.com", members.no_password(), database).id
}

test "an invitation rests on whoever gave it its role" {
  var after = State {}, tx = admins_tx()
  id = add_invitee(edit tx)
  members.set_role(edit tx, id, Role.admin.rank(), members.allowed_by_app(), database)
  (sender_id, role) = (each("ada", "ben", ""), each(Role.admin, Role.member))
  if sender_id != "" { after.invitations.put(id, Invitation { sender_id, role }) }
  saved_state.run_rules(State {}, after, edit tx)
  expect (tx.broken_rule is none) == (sender_id == "ada" and role is :admin)
}

test "an invitation has a sender until it's accepted or withdrawn" {
  var before = State {}, tx = admins_tx()
  (id, is_withdrawn) = (add_invitee(edit tx), each(true, false))
  before.invitations.put(id, Invitation { sender_id: "ada", role: :member })
  if is_withdrawn {
    members.withdraw_invitation(edit tx, id, members.allowed_by_app(), database)
  }

  saved_state.run_rules(before, State {}, edit tx)
  expect (tx.broken_rule is none) == is_withdrawn
}

test "nobody gets in by an invitation that its sender couldn't send now" {
  (senders_role, is_disabled, role, may_come_in) = each(
    (Role.admin, false, Role.admin, true),
    (Role.staff, false, Role.member, true),
    (Role.admin, true, Role.member, false),
    (Role.staff, false, Role.staff, false),
    (Role.member, false, Role.member, false),
  )

  var before = State {}, tx = admins_tx()
  sender_id = add_invitee(edit tx)
  members.set_role(edit tx, sender_id, senders_role.rank(), members.allowed_by_app(), database)
  if is_disabled {
    members.disable(edit tx, sender_id, members.allowed_by_app(), database)
  }

  before.invitations.put("cy", Invitation { sender_id, role })

  // With no server, the sender can't be given a password, so the other rules need a row for them.
  var after = State {}
  after.invitations.put(sender_id, Invitation { sender_id: "cy", role: senders_role })
  saved_state.act_as(edit tx, "cy")
  saved_state.run_rules(before, after, edit tx)
  expect (tx.broken_rule is none) == may_come_in
}
