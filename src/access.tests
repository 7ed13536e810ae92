import calls { Edit }
import server/access_test { Customer }
import server/request_search
import server/scenarios { TestClient, anonymous }
import server/two_worlds
import ../share/heading { Heading, Title }
import ../share/requests { Change, tuesdays }
import ../share/room_details { RoomDetails, RoomName }
import ./changes
import ./dates
import ./helpers/accounts { id_of, invited, signed_in }
import ./helpers/bookings { book, plan_for }
import ./helpers/offices { furnish }
import ./main { play }
import ./office
import ./people
import ./plans
import ./rooms
import ./schedule
import ./search
import ./series

// This fails if a user can see or change what's another's, or use what's only for staff. It finds
// each export by itself. The rooms and who has them are meant for everyone, so they're listed here.
test "each route keeps users apart" with scenarios {
  set_time_limit(5m)
  access_test.run(play, set_up_users, [
    :shared("/_calls/account/join"),
    :shared("/_calls/reset/*"),
    :shared("/_calls/rooms/list"),
    :shared("/_calls/plans/preview"),
    :shared_reply("/_calls/changes/preview"),
    :shared("/_calls/series/one"),
    :shared("/_calls/schedule/day"),
    :shared("/_calls/search/find"),
  ])
}

// The test above lets a `:shared` route send anything. This one plays a scene twice, changing only
// a secret, and fails if any route then sends an outsider something different.
test "only staff can tell what a member's email address is" with scenarios {
  set_time_limit(5m)
  two_worlds.run(play, worlds => {
    (admin, bo) = (furnish(), invited("bo"))
    _ = worlds.secretly_either(
      owner: admin,
      outsiders: [bo, anonymous()],
      () => admin.post_call(Server.people.invite("Ann", "ann@example.com", :member)),
      () => admin.post_call(Server.people.invite("Ann", "amy@example.com", :member)),
    )

    _ = (plan_for(admin, tuesdays()), plan_for(bo, tuesdays()))
    set_time_zone(admin)
  })
}

test "nobody else, not even an admin, can tell what a private series is called" with scenarios {
  set_time_limit(5m)
  two_worlds.run(play, worlds => {
    (admin, ann, bo) = (furnish(), invited("ann"), invited("bo"))
    plan = plan_for(ann, tuesdays())
    _ = worlds.secretly_either(
      owner: ann,
      outsiders: [copy admin, copy bo, anonymous()],
      () => ann.post_call(Server.plans.save(tuesdays(), plan, Heading {
        title: "Layoffs",
        is_private: true,
      })),
      () => ann.post_call(Server.plans.save(tuesdays(), plan, Heading {
        title: "Party",
        is_private: true,
      })),
    )

    // The test can't make up a date or a request that meets the secret series.
    _ = bo.send(Server.schedule.day(plan.placements[0].date))
    _ = (plan_for(admin, tuesdays()), book(bo, "Sync", tuesdays()))

    // Nor can it guess a word of the name. "Layoffs" sorts before "Offsite", and "Party" after it.
    _ = book(ann, "Offsite", tuesdays(head_count: 2))
    _ = (bo.send(Server.search.find("layoffs")), admin.send(Server.search.find("ann")))
    set_time_zone(admin)
  })
}

// This shows the generated requests a zone's name, which they can't make up.
fn set_time_zone(admin: TestClient) {
  current = admin.send(Server.office.clock()).time_zone
  _ = admin.send(Server.office.set_time_zone(Edit<Text?>.of(current, "Europe/London")))
}

// This sends generated requests, moves the clock and restarts the server.
test "no request breaks a rule or makes the server panic" (seed: request_search.Seed)
    with scenarios {
  set_time_limit(5m)
  request_search.run(play, seed, set_up_users)
}

// List what a lower role may use after `except`, so that a route that's added later is refused too.
const only_for_admins = """
  /_calls/people/* except /_calls/people/list /_calls/people/invite /_calls/people/withdraw
  /_calls/people/set_disabled
  """

// This is called for each of two users, on one server. If the test can't make an export work, it
// prints a line to add here, and a release waits for that.
fn set_up_users(name: Str) -> Customer {
  (user, signed_out, admin) = (invited(name), invited("old-{name}"), signed_in("admin"))
  expect signed_out.post("/_calls/sign_out", "").status() == 204
  (clerk, leaver) = (invited("clerk-{name}", :staff), invited("left-{name}", :staff))
  leaver_id = id_of(admin, "left-{name}")
  admin.send(Server.people.invite("Guest", "guest-{name}@example.com", :member))
  guest_id = id_of(admin, "guest-{name}")
  _ = admin.send(Server.people.set_role(guest_id, :staff))
  admin.send(Server.people.withdraw(guest_id))
  set_time_zone(admin)
  room_name = RoomName("Room {admin.send(Server.rooms.list()).size + 1}")
  admin.send(Server.rooms.add(RoomDetails { name: room_name, seats: 8 }))
  series_id = book(user, Title("Sync with {name}"), tuesdays(), is_private: true)
  shown = user.send(Server.series.one(series_id))
  user.send(Server.dates.give_back(series_id, shown.dates[0].date, shown.usual.id))
  user.send(Server.dates.book(series_id, shown.dates[0].date, shown.usual.id))

  // This leaves the dates as they are, so that it isn't stale when it's replayed.
  change = Change { request: tuesdays("2027-03-09"), keeps_rooms: true }
  _ = user.send(Server.changes.opening(series_id))
  _ = user.send(Server.changes.other_times(series_id, change.request))
  seen = user.send(Server.changes.preview(series_id, change)).review
  expect user.send(Server.changes.save(series_id, change, seen)) is :saved
  Customer {
    people: [user],
    staff: [copy admin, copy clerk],  // They may see every user's data.
    staff_only: [
      "/_calls/office/* except /_calls/office/clock",
      "/_calls/people/*",
      "/_calls/rooms/* except /_calls/rooms/list /_calls/rooms/are_any_listed",
    ],
    refused: [(signed_out, "/_calls/account/my_name"), (clerk, only_for_admins)],
    leavers: [(leaver, admin.new_call(Server.people.set_disabled(leaver_id, true)))],
  }
}
