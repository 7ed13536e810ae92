// Compares the search with going through each series' own page, after generated steps. The model
// shares no code with the search.
import server/scenarios { TestClient, move_clock }
import ../share/heading { Title }
import ../share/requests { Change, Request }
import ../share/search_text { SearchText }
import ../share/slots { day, hours }
import ./changes
import ./dates
import ./helpers/accounts { signed_in }
import ./helpers/bookings { book, giving_back, plan_for }
import ./helpers/offices { varied_office }
import ./main { play }
import ./search { Match }
import ./series

with scenarios

const titles: [Str] = ["Design sync", "DESIGN SYNC", "budget", "Lee's day", "A.B", "Zebra park"]
const words: [Str] = ["", "e", "E", "SIGN", "sync", "ann", "Lee", "park", "a.", "private", "cha"]

type Hour = Int where 9 <= it <= 11
type Week = Int where 0 <= it <= 3
data Wish { week: Week, more_weeks: Week, hour: Hour }

type Step =
  | add(person: u8, title: u8, is_private: Bool, wish: Wish)
  | change(series: u8, wish: Wish)
  | give_back(series: u8, date: u8)
  | end(series: u8)
  | skip_to(days: Week, hour: Hour)

fn pick<T: Copy>(items: [T], number: u8) -> T { copy items[Int(number) % items.size] }

// Each series has its organizer's position in `people`.
data World { people: List<TestClient>, series: List<(Text, u8)>, elapsed: Duration = 0s }

fn World.pick_series(self, number: u8) -> (Text, TestClient) {
  (id, person) = pick(@series, number)
  (id, pick(@people, person))
}

fn sign_everyone_in() -> List<TestClient> { ["ann", "bo", "mia"].map(name => signed_in(name)) }

fn World.days_gone(self) -> Int { @elapsed.ms() / 24h.ms() }

// It starts tomorrow at the earliest.
fn World.request(self, wish: Wish) -> Request {
  from = day("2027-03-02").plus_days(@days_gone() + 7 * wish.week) else panic("it's near")
  until = from.plus_days(7 * wish.more_weeks) else panic("it's near")
  Request {
    weekday: from.weekday(),
    slot: hours(wish.hour, wish.hour + 1),
    head_count: 6,
    from,
    until,
  }
}

fn World.take_step(edit self, step: Step) {
  match step {
    :add(person, title, is_private, wish) => {
      (organizer, request) = (pick(@people, person), @request(wish))
      if plan_for(organizer, request).placed_count() == 0 { return }
      id = book(organizer, Title(pick(titles, title)), request, is_private: is_private)
      @series.push((id, person))
    }
    :change(number, wish) => {
      (id, organizer) = @pick_series(number)
      change = Change { request: @request(wish), keeps_rooms: true }
      review = organizer.send(Server.changes.preview(id, change)).review
      if review.plan.placed_count() == 0 { return }
      expect organizer.send(Server.changes.save(id, change, review)) is :saved
    }
    :give_back(number, date) => {
      (id, organizer) = @pick_series(number)
      shown = pick(organizer.send(Server.series.one(id)).dates, date)
      if shown.is_over or shown.standing is not :booked(_) { return }
      organizer.send(giving_back(organizer, id, shown.date))
    }
    :end(number) => {
      (id, organizer) = @pick_series(number)
      organizer.send(Server.dates.give_back_rest(id))
    }
    :skip_to(days, hour) => {
      later = 24h * (@days_gone() + 1 + days) + 1h * (hour - 9)
      move_clock(later - @elapsed)
      @elapsed = later
      @people = sign_everyone_in()  // A session ends after 30 days.
    }
  }
}

fn World.found_by_hand(self, viewer: TestClient, typed: Str) -> List<Match> {
  var found = List<Match>()
  for (id, _) in @series {
    page = viewer.send(Server.series.one(id))
    (title, organizer) = (copy page.heading.title, copy page.organizer)
    text = "{title} {organizer}".lower_ascii()
    if typed.split(' ').list().any(word => not text.contains(word.lower_ascii())) { continue }
    next = page.dates.first_where(it => not it.is_over and it.standing is not :given_back(_))
      else continue
    found.push(Match {
      series_id: id,
      title,
      organizer,
      date: next.date,
      slot: next.slot,
      standing: next.standing,
    })
  }

  found.sorted_by(it => (it.title.lower_ascii(), it.date, it.slot.start, it.series_id[..]))
}

test "a search finds what going through every series' page would" (
  rounds: [(Step, u8, u8, u8); 12],
) {
  set_time_limit(2m)
  play(() => {
    _ = varied_office()
    var world = World { people: sign_everyone_in(), series: [] }
    for i, person in copy world.people {
      for shown in person.send(Server.series.mine()) { world.series.push((shown.id, u8(i))) }
    }

    for (step, person, first, second) in rounds {
      world.take_step(step)
      viewer = pick(world.people, person)
      for typed in ["e", "{pick(words, first)} {pick(words, second)}"] {
        expected = world.found_by_hand(viewer, typed)
        found = viewer.send(Server.search.find(SearchText(typed)))
        expect found.listed == expected and found.total == expected.size
      }
    }
  })
}
