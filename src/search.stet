// Finding a series by its name or its organizer's, whichever day it meets on.
import time { Date }
import unicode
import server/backend { Now, User }
import ../share/search_text { SearchText }
import ../share/slots { OfficeTime, Slot }
import ./access
import ./account
import ./series { Standing }
import ./state { Meeting, MeetingKey, State }

const max_listed = 20

// A series, and its next date.
pub data Match {
  key series_id: Text,
  title: Text,
  organizer: Text,
  date: Date,
  slot: Slot,
  standing: Standing,
}

// `total` also counts those that aren't listed.
pub data Matches { listed: List<Match>, total: Int }

export query find(user: User, db: State, now: Now, typed: SearchText) -> Matches {
  spec clock = db.office_time(now)
  spec words = words_in(typed)
  claim succeeds and every it in result.listed {
    has_words(db, user, words, it.series_id) and is_described(db, user, clock, it)
  }

  claim succeeds and result.listed.size == min(result.total, 20) and is_in_order(result.listed)
  claim succeeds
    and every it in result.listed { access.is_discreet(db, user, it.series_id, it.title) }

  // Nobody is told that a meeting isn't there when it is.
  claim succeeds and every key: MeetingKey {
    if has_words(db, user, words, key.0) and is_to_come(db, clock, key) {
      result.total > 20 or any it in result.listed { it.series_id == key.0 }
    }
  }

  first_in_order(all_matches(db, user, db.office_time(now), words_in(typed)))
}

fn first_in_order(take found: List<Match>) -> Matches {
  claim result.total == (old found).size and result.listed.size == min(result.total, 20)
  claim is_in_order(result.listed) and every it in result.listed { (old found).has(it) }
  claim every it in old found {
    result.listed.has(it) or (result.total > 20 and order_of(result.listed[19]) <= order_of(it))
  }

  total = found.size
  found.sort_by(it => (unicode.name_key(it.title), it.date, it.slot.start))
  found.truncate(max_listed)
  Matches { listed: found, total }
}

fn words_in(typed: Str) -> List<Text> { unicode.words(typed).map(word => unicode.name_key(word)) }

fn all_matches(db: State, user: User, clock: OfficeTime, words: [Text]) -> List<Match> {
  claim succeeds and every it in result {
    has_words(db, user, words, it.series_id) and is_described(db, user, clock, it)
  }

  claim succeeds and result.all_distinct(it => it.series_id)

  // Nobody is told that a meeting isn't there when it is.
  claim succeeds and every key: MeetingKey {
    if has_words(db, user, words, key.0) and is_to_come(db, clock, key) {
      any it in result { it.series_id == key.0 }
    }
  }

  ids = db.series.all().keys()
  var found = List<Match>()
  for done, id in ids {
    invariant every it in found {
      ids[..done].has(it.series_id)
        and has_words(db, user, words, it.series_id)
        and is_described(db, user, clock, it)
    }

    invariant found.all_distinct(it => it.series_id)
    invariant every key: MeetingKey {
      if ids[..done].has(key.0)
          and has_words(db, user, words, key.0)
          and is_to_come(db, clock, key) {
        any it in found { it.series_id == key.0 }
      }
    }

    if try_match(db, user, clock, words, id) is some(it) { found.push(it) }
  }

  found
}

// This goes by the title that `user` is shown, or a match would give a private one away.
pub fn try_match(db: State, user: User, clock: OfficeTime, words: [Text], id: Text) -> Match? {
  claim if db.series.row(id) is not none { succeeds }
  claim if succeeds {
    match result {
      some(it) =>
        it.series_id == id and has_words(db, user, words, id) and is_described(db, user, clock, it)
      none => not has_words(db, user, words, id)
        or every date: Date { not is_to_come(db, clock, (id, date)) }
    }
  }

  (date, meeting) = try next_date(db, clock, id)
  saved = access.series(db, user, id, :read)
  (title, organizer) = (access.title(db, user, id), account.name_of(db, saved.organizer_id))
  (title_key, organizer_key) = (unicode.name_key(title), unicode.name_key(organizer))
  if not words.all(word => title_key.contains(word) or organizer_key.contains(word)) { return none }
  standing = series.standing_of(db, saved, meeting)
  Match { series_id: id, title, organizer, date, slot: meeting.slot, standing }
}

// Series are kept for good, so this mustn't read all their past dates. It goes back from the last,
// since a proof can't follow a walk that starts at a date.
fn next_date(db: State, clock: OfficeTime, id: Text) -> (Date, Meeting)? {
  claim match result {
    some((date, meeting)) => is_next(db, clock, id, date) and db.meetings.row((id, date)) == meeting
    none => every date: Date { not is_to_come(db, clock, (id, date)) }
  }

  var next: (Date, Meeting)? = none
  for row in db.meetings.all().under(id).reversed() {
    invariant every other: Date {
      if is_to_come(db, clock, (id, other)) and _rest.rows_left().get((id, other)) is none {
        next is some((found, _)) and found <= other
      }
    }

    invariant if next is some((found, kept)) {
      is_to_come(db, clock, (id, found))
        and db.meetings.row((id, found)) == kept
        and every other: Date {
          if _rest.rows_left().get((id, other)) is not none { other < found }
        }
    }

    (date, meeting) = (row.key().1, row.value())
    if clock.has_reached(date, meeting.slot.end) { break }
    if meeting.status is not :given_back(_) { next = (date, meeting) }
  }

  next
}

spec fn is_to_come(db: State, clock: OfficeTime, key: MeetingKey) -> Bool {
  db.meetings.row(key) is some(meeting)
    and meeting.status is not :given_back(_)
    and not clock.has_reached(key.1, meeting.slot.end)
}

spec fn is_next(db: State, clock: OfficeTime, id: Text, date: Date) -> Bool {
  is_to_come(db, clock, (id, date)) and every other: Date {
    if is_to_come(db, clock, (id, other)) { date <= other }
  }
}

spec fn has_words(db: State, user: User, words: [Text], id: Text) -> Bool {
  db.series.row(id) is some(saved) and every word in words {
    unicode.name_key(access.title(db, user, id)).contains(word)
      or unicode.name_key(account.name_of(db, saved.organizer_id)).contains(word)
  }
}

spec fn is_described(db: State, user: User, clock: OfficeTime, it: Match) -> Bool {
  is_next(db, clock, it.series_id, it.date)
    and db.series.row(it.series_id) is some(saved)
    and db.meetings.row((it.series_id, it.date)) is some(meeting)
    and it.title == access.title(db, user, it.series_id)
    and it.organizer == account.name_of(db, saved.organizer_id)
    and it.slot == meeting.slot
    and it.standing == series.standing_of(db, saved, meeting)
}

spec fn order_of(it: Match) -> (Text, Date, Int) {
  (unicode.name_key(it.title), it.date, it.slot.start)
}

spec fn is_in_order(listed: [Match]) -> Bool {
  every i in 1..listed.size { order_of(listed[i - 1]) <= order_of(listed[i]) }
}

// Proves that a result and its series' page never send someone to different places. Nothing calls
// it.
pub fn agrees_with_page(
  user: User,
  db: State,
  now: Now,
  typed: SearchText,
  position: Int,
) -> ProofOnly<Bool> {
  claim succeeds and result

  it = find(user, db, now, typed).listed.get(position) else return proof_only(true)
  page = series.one(user, db, now, it.series_id)
  proof_only(
    any day in page.dates {
      (day.date, day.slot, day.standing) == (it.date, it.slot, it.standing) and not day.is_over
    }
  )
}
