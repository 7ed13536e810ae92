// Finding a series by its name or its organizer's, whichever day it meets on.
import time { Date }
import unicode
import server/backend { Now, User }
import ../share/search_text { SearchText }
import ../share/slots { OfficeTime, Slot }
import ./access
import ./account
import ./series { Standing }
import ./state { Meeting, State }

const max_listed = 20

// A series, and its next date.
pub data Match {
  key series_id: Text,
  title: Text,
  organizer: Text,
  date: Date,
  slot: Slot,
  standing: Standing,
}

// `total` also counts those that aren't listed.
pub data Matches { listed: List<Match>, total: Int }

export query find(user: User, db: State, now: Now, typed: SearchText) -> Matches {
  clock = db.office_time(now)
  words = unicode.words(typed).map(word => unicode.name_key(word))
  var found = db.series.all().keys().filter_map(id => try_match(db, user, clock, words, id))
  total = found.size
  found.sort_by(it => (unicode.name_key(it.title), it.date, it.slot.start))
  found.truncate(max_listed)
  Matches { listed: found, total }
}

// This goes by the title that `user` is shown, or a match would give a private one away.
fn try_match(db: State, user: User, clock: OfficeTime, words: [Text], id: Text) -> Match? {
  (date, meeting) = try next_date(db, clock, id)
  saved = access.series(db, user, id, :read)
  (title, organizer) = (access.title(db, user, id), account.name_of(db, saved.organizer_id))
  (title_key, organizer_key) = (unicode.name_key(title), unicode.name_key(organizer))
  if not words.all(word => title_key.contains(word) or organizer_key.contains(word)) { return none }
  standing = series.standing_of(db, saved, meeting)
  Match { series_id: id, title, organizer, date, slot: meeting.slot, standing }
}

// Series are kept for good, so this skips their past dates.
fn next_date(db: State, clock: OfficeTime, id: Text) -> (Date, Meeting)? {
  for row in db.meetings.all().from((id, clock.today)).through(id) {
    (date, meeting) = (row.key().1, row.value())
    if meeting.status is not :given_back(_) and not clock.has_reached(date, meeting.slot.end) {
      return (date, meeting)
    }
  }

  none
}
