// Making requests, booking them on the server, and reading back what it has. `tuesdays`, `day` and
// `hours` are beside the tests in share/, which use them too.
import calls { ExportCall }
import time { Date }
import server/scenarios { TestClient }
import ../../share/heading { Heading, Title }
import ../../share/plan { Plan }
import ../../share/requests { Change, Request, tuesdays }
import ../../share/room_details { Seats }
import ../../share/slots { Slot, day }
import ../dates
import ../plans
import ../rooms
import ../series

pub const half_past_ten = Slot { start: 630, end: 690 }

pub fn once(date: Str, slot: Slot, head_count: Seats = 2) -> Request {
  Request { weekday: day(date).weekday(), slot, head_count, from: day(date), until: day(date) }
}

// What's left out is as "Change" opens for that series.
pub fn asking(
  weekday: Int = 2,
  slot: Slot = half_past_ten,
  head_count: Seats = 6,
  from: Str = "2027-03-02",
  until: Str = "2027-03-31",
  keeps_rooms: Bool = true,
) -> Change {
  Change { request: Request { ..tuesdays(from, until, head_count), weekday, slot }, keeps_rooms }
}

pub fn titled(title: Title) -> Heading { Heading { title, is_private: false } }

pub fn plan_for(organizer: TestClient, request: Request) -> Plan {
  organizer.send(Server.plans.preview(request)).plan
}

// Plans a series and saves it. Returns its id.
pub fn book(
  organizer: TestClient,
  title: Title,
  request: Request,
  is_private: Bool = false,
) -> Text {
  saving = Server.plans.save(request, plan_for(organizer, request), Heading { title, is_private })
  :saved(id) = organizer.send(saving) else panic("the plan has only just been made")
  id
}

// The call that gives back the room that this date has now, if it has one.
pub fn giving_back(viewer: TestClient, id: Str, date: Date) -> ExportCall<()> {
  shown = viewer.send(Server.series.one(id))
  standing = shown.dates.first_where(it => it.date == date)?.standing
  Server.dates.give_back(id, date, if standing is some(:booked(room)) { room.id } else { "" })
}

pub fn retire(admin: TestClient, name: Str) {
  room = admin.send(Server.rooms.list()).first_where(it => it.details.name == name)
  admin.send(Server.rooms.set_retired(room?.id else panic("it isn't listed"), true))
}

pub fn rooms_in(plan: Plan) -> Text { plan.placements.map(it => it.room?.name else "-").join(" ") }

// Gives each date's room, or "-" if it was left over, or "x" if it was given back.
pub fn outline(viewer: TestClient, id: Str) -> Text {
  words: List<Text> = viewer.send(Server.series.one(id)).dates.map(it => match it.standing {
    :booked(room) => room.name
    :left_over => "-"
    :given_back(_) => "x"
  })

  words.join(" ")
}
