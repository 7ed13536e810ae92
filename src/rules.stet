// The rules that every action has to follow, whichever mutation takes it. If one is broken, nothing
// is saved. Each `proved require` has `stet prove` show that no mutation ever breaks that rule.
part of state

pub State is saved_state.Stored {
  keeps_members = true
  keeps_jobs = true
  staff_role = Role.staff.rank()  // The lowest rank for an export that takes `Staff`.

  fn rules(before: State, after: State, edit tx: saved_state.Tx) {
    // A new table won't compile until it's listed here.
    State {
      names: _,
      invitations: _,
      rooms: _,
      series: _,
      titles: _,
      meetings: _,
      time_zone,
      last_change,
    } = after

    clock = before.office_time(tx.now)
    new_clock = if time_zone == before.time_zone { clock } else { after.office_time(tx.now) }

    people_rules(before, after, edit tx)
    room_rules(before, after, clock, edit tx)
    time_zone_rules(before, after, new_clock, edit tx)
    series_rules(before, after, edit tx)
    date_rules(before, after, clock, edit tx)
    if last_change.number > before.last_change.number {
      rules_in_a_change(before, after, last_change.series_id, clock, edit tx)
    } else {
      rules_outside_a_change(before, after, edit tx)
    }

    // Those rules are enough for every meeting, and not just those that changed.
    if not tx.skips_proof {
      proved require if before.all_meetings_fit(clock) { after.all_meetings_fit(new_clock) }
    }
  }

  fn invariants(before: State, after: State, edit checks: saved_state.Checks) {
    meetings = after.meetings
    no_clashes = meetings.all_changes(before.meetings, (key, _, _) => is_alone(meetings, key))
    kept_no_clashes = checks.keeps_rule("no room is promised to two meetings at once", no_clashes)
    proved require kept_no_clashes

    // When a release starts on stored rows, `before` is empty.
    starts_valid = before.meetings.size() > 0 or after.has_no_clashes()
    checks.guard_rule("no room has been promised twice already", starts_valid)

    // Those guards are enough to keep every two meetings apart, and not just those that changed.
    proved require if before.is_valid() and checks.have_passed() { after.is_valid() }
  }
}

fn is_by_manager(tx: saved_state.Tx) -> Bool { tx.role >= Role.staff.rank() }

fn people_rules(before: State, after: State, edit tx: saved_state.Tx) {
  State { names, invitations, .. } = after
  only_own_name = names.all_changes(before.names, (member_id, _, _) => member_id == tx.user_id)
  tx.guard_rule("only staff can set someone else's name", only_own_name or is_by_manager(tx))

  // A proof can't see into the library's accounts, so these three are only guarded.
  senders_are_recorded = tx.members.new_roles().all(given => {
    member = tx.members.get(given.id) else return true
    not member.invited
      or invitations.get(given.id)
        == Invitation { sender_id: tx.user_id, role: roles.with_rank(member.role) }
  })

  tx.guard_rule("an invitation rests on whoever gave it its role", senders_are_recorded)

  senders_stay = invitations.all_changes(before.invitations, (id, _, invitation) => {
    invitation is not none or tx.members.get(id)?.invited != true
  })

  tx.guard_rule("an invitation has a sender until it's accepted or withdrawn", senders_stay)

  may_come_in = if before.invitations.get(tx.user_id) is some(invitation) {
    tx.members.get(invitation.sender_id) is some(sender)
      and not sender.disabled
      and roles.with_rank(sender.role).may_invite(invitation.role)
  } else {
    true
  }

  tx.guard_rule("nobody gets in by an invitation that its sender couldn't send now", may_come_in)
}

fn room_rules(before: State, after: State, clock: OfficeTime, edit tx: saved_state.Tx) {
  State { rooms, meetings, .. } = after
  may_change_rooms = rooms.all_changes(before.rooms, (_, _, _) => is_by_manager(tx))
  kept_may_change_rooms =
    tx.keeps_rule("only an office manager can change the rooms", may_change_rooms)
  proved require kept_may_change_rooms

  rooms_still_fit = rooms.all_changes(before.rooms, (id, old_room, new_room) => {
    was = old_room else return true
    seats = new_room?.details.seats else return false
    seats >= was.details.seats or first_too_large(meetings, id, seats, clock) is none
  })

  kept_rooms_still_fit = tx.keeps_rule(
    "a room isn't removed, or made too small for a meeting that has it",
    rooms_still_fit,
  )
  proved require kept_rooms_still_fit
}

fn time_zone_rules(before: State, after: State, new_clock: OfficeTime, edit tx: saved_state.Tx) {
  is_same_zone = after.time_zone == before.time_zone
  may_set_zone = is_same_zone or is_by_manager(tx)
  kept_may_set_zone = tx.keeps_rule("only an office manager can set the time zone", may_set_zone)
  proved require kept_may_set_zone

  rooms_fit_in_zone = is_same_zone or after.first_misfit(new_clock) is none
  kept_rooms_fit_in_zone = tx.keeps_rule(
    "a new time zone leaves no meeting to come in a room that's too small",
    rooms_fit_in_zone,
  )
  proved require kept_rooms_fit_in_zone
}

fn series_rules(before: State, after: State, edit tx: saved_state.Tx) {
  State { series, titles, .. } = after
  only_own_series = series.all_old_rows(before.series, row => row.organizer_id == tx.user_id)
    and series.all_new_values(before.series, row => row.organizer_id, id => id == tx.user_id)
  kept_only_own_series =
    tx.keeps_rule("only its organizer can add or change a series", only_own_series)
  proved require kept_only_own_series

  only_own_titles = titles.all_changes(before.titles, (id, _, title) => {
    series.get(id)?.organizer_id == tx.user_id and title?.owner == tx.user_id
  })

  kept_only_own_titles = tx.keeps_rule("only its organizer can rename a series", only_own_titles)
  proved require kept_only_own_titles
}

fn date_rules(before: State, after: State, clock: OfficeTime, edit tx: saved_state.Tx) {
  State { rooms, series, meetings, .. } = after
  may_change_dates = meetings.all_changes(before.meetings, ((series_id, _), _, meeting) => {
    series.get(series_id)?.organizer_id == tx.user_id
      or (is_by_manager(tx) and meeting?.status is some(:given_back(_)))
  })

  kept_may_change_dates = tx.keeps_rule(
    "only its organizer books a date, and only they or a manager give it back",
    may_change_dates,
  )
  proved require kept_may_change_dates

  booked_rooms_fit = meetings.all_changes(before.meetings, (_, _, new_meeting) => {
    meeting = new_meeting else return true
    :booked(room_id) = meeting.status else return true
    rooms.get(room_id) is some(room)
      and not room.is_retired
      and meeting.head_count <= room.details.seats
  })

  kept_booked_rooms_fit =
    tx.keeps_rule("a meeting is given a room that's in use and seats everyone", booked_rooms_fit)
  proved require kept_booked_rooms_fit

  not_too_late = meetings.all_changes(before.meetings, ((_, date), old_meeting, new_meeting) => {
    if old_meeting is some(was) and clock.has_reached(date, was.slot.end) { return false }
    meeting = new_meeting else return true
    meeting.status is not :booked(_) or not clock.has_reached(date, meeting.slot.start)
  })

  kept_not_too_late =
    tx.keeps_rule("nobody books a time that has begun, or changes one that's over", not_too_late)
  proved require kept_not_too_late
}

// For every action but saving a change to a series.
fn rules_outside_a_change(before: State, after: State, edit tx: saved_state.Tx) {
  State { series, meetings, .. } = after

  // A series' heading comes from its row, so an edit would seem to move it.
  requests_stay = series.all_changes(before.series, (_, old_series, new_series) => {
    was = old_series else return true
    now = new_series else return false
    now.request == was.request and now.usual_room_id == was.usual_room_id
  })

  kept_requests_stay =
    tx.keeps_rule("only a change gives a series another request or usual room", requests_stay)
  proved require kept_requests_stay

  dates_stay_put = meetings.all_changes(before.meetings, (_, old_meeting, new_meeting) => {
    was = old_meeting else return true
    now = new_meeting else return false
    now.slot == was.slot
      and now.head_count == was.head_count
      and (was.status is not :booked(_) or now.status is :given_back(_))
  })

  kept_dates_stay_put =
    tx.keeps_rule("outside a change, a booked date can only be given back", dates_stay_put)
  proved require kept_dates_stay_put

  new_dates_match = meetings.all_changes(before.meetings, (key, old_meeting, new_meeting) => {
    old_meeting is not none or after.matches_series(key, new_meeting)
  })

  kept_new_dates_match =
    tx.keeps_rule("a new date has its series' time and head count", new_dates_match)
  proved require kept_new_dates_match

  // An organizer is only told about the dates that someone else gave back.
  givers_are_named = meetings.all_changes(before.meetings, (_, _, meeting) => {
    some(:given_back(user_id)) = meeting?.status else return true
    user_id == tx.user_id
  })

  kept_givers_are_named =
    tx.keeps_rule("a date that's given back says who did that", givers_are_named)
  proved require kept_givers_are_named
}

// For saving a change to the series `id`. The first rule leaves it no other series to move.
fn rules_in_a_change(
  before: State,
  after: State,
  id: Text,
  clock: OfficeTime,
  edit tx: saved_state.Tx,
) {
  State { series, meetings, .. } = after
  stays_in_bounds = series.get(id) is some(row)
    and clock.today < row.request.from
    and series.all_changes(before.series, (other_id, _, _) => other_id == id)
    and meetings.all_changes(
      before.meetings,
      (key, _, _) => key.0 == id and key.1 >= row.request.from,
    )

  kept_stays_in_bounds = tx.keeps_rule(
    "a change only touches its own series, from its From on, and that's after today",
    stays_in_bounds,
  )
  proved require kept_stays_in_bounds

  changed_dates_match =
    meetings.all_changes(before.meetings, (key, _, meeting) => after.matches_series(key, meeting))
  kept_changed_dates_match =
    tx.keeps_rule("a change gives a date its series' time and head count", changed_dates_match)
  proved require kept_changed_dates_match

  dates_stay_given_back = meetings.all_changes(before.meetings, (key, old_meeting, new_meeting) => {
    if old_meeting?.status is not some(:given_back(_)) { return true }
    new_meeting?.status == old_meeting?.status
      or (new_meeting is none
        and series.get(key.0) is some(saved)
        and not saved.request.falls_on(key.1))
  })

  kept_dates_stay_given_back = tx.keeps_rule(
    "a change leaves a given-back date that way, or drops it from the run",
    dates_stay_given_back,
  )
  proved require kept_dates_stay_given_back

  new_givers_are_named = meetings.all_changes(before.meetings, (_, old_meeting, meeting) => {
    some(:given_back(user_id)) = meeting?.status else return true
    user_id == tx.user_id or old_meeting?.status == meeting?.status
  })

  kept_new_givers_are_named =
    tx.keeps_rule("a date that a change gives back says who did that", new_givers_are_named)
  proved require kept_new_givers_are_named
}

// Whether a date, unless it has been removed, has its series' time and head count. The other rules
// go by a date's own row, but those who attend go by its series.
fn State.matches_series(self, key: MeetingKey, meeting: Meeting?) -> Bool {
  saved = meeting else return true
  @series.get(key.0) is some(row)
    and saved.slot == row.request.slot
    and saved.head_count == row.request.head_count
}

// Whether no other meeting has this one's room during any of its time.
fn is_alone(meetings: Meetings, key: MeetingKey) -> Bool {
  claim result == (every other_key: MeetingKey { not do_clash(meetings, key, other_key) })

  meeting = meetings.get(key) else return true
  :booked(room_id) = meeting.status else return true
  neighbors = meetings.all_with_key(it => it.room_day, (room_id, key.1)).to_list()
  neighbors.all(((other_key, other)) => other_key == key or not other.slot.overlaps(meeting.slot))
}

fn State.has_no_clashes(self) -> Bool {
  claim if result { @is_valid() }

  for key in @meetings.all().keys() {
    if not is_alone(@meetings, key) { return false }
  }

  true
}

// Whether two meetings have the same room on the same day, and neither ends before the other
// starts.
spec fn do_clash(meetings: Meetings, one_key: MeetingKey, other_key: MeetingKey) -> Bool {
  one_key != other_key
    and one_key.1 == other_key.1
    and meetings.row(one_key) is some(one)
    and meetings.row(other_key) is some(other)
    and one.status is :booked(_)
    and one.status == other.status
    and not (one.slot.end <= other.slot.start or other.slot.end <= one.slot.start)
}

pub spec fn State.is_valid(self) -> Bool {
  every one: MeetingKey {
    every other: MeetingKey { not do_clash(@meetings, one, other) }
  }
}

pub proof fn new_state_is_valid() { claim State {}.is_valid() }

// Whether every booked room exists, and seats everyone unless its meeting is over.
spec fn State.all_meetings_fit(self, clock: OfficeTime) -> Bool {
  every key: MeetingKey {
    if @meetings.row(key) is some(meeting) and meeting.status is :booked(room_id) {
      @rooms.row(room_id) is some(room)
        and (meeting.head_count <= room.details.seats or clock.has_reached(key.1, meeting.slot.end))
    }
  }
}

pub proof fn new_state_fits(clock: OfficeTime) { claim State {}.all_meetings_fit(clock) }

// This covers the time between one change and the next.
pub proof fn meetings_still_fit(db: State, earlier: OfficeTime, later: OfficeTime) {
  require db.all_meetings_fit(earlier) and later.has_reached(earlier.today, earlier.minute)

  claim db.all_meetings_fit(later)
}
