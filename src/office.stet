// The office's clock, which decides whether a meeting has begun.
import calls { Edit }
import text_search
import tzdata
import server/backend { Now, Staff, Tx, User }
import ../share/slots { OfficeTime }
import ../share/time_zones { as_words, is_offset }
import ./state { State }

// `time_zone` is none until a manager has chosen one.
pub data OfficeClock { shows: OfficeTime, time_zone: Text? }

export query clock(_: User, db: State, now: Now) -> OfficeClock {
  OfficeClock { shows: db.office_time(now), time_zone: db.time_zone }
}

const max_suggestions = 30

export query find_time_zones(_: Staff, words: Text) -> List<Text> {
  wanted = as_words(words)
  var found = tzdata.names()
    .filter(name => not is_offset(name) and text_search.contains(as_words(name), wanted))
  found.truncate(max_suggestions)
  found
}

export mutation set_time_zone(_: Staff, edit db: State, edit tx: Tx, change: Edit<Text?>) -> Text? {
  chosen = change.over(db.time_zone)
  if tzdata.load(chosen else "") is none {
    fail calls.invalid("Choose one of the time zones in the list.")
  }

  db.time_zone = chosen

  // Turning the clock back revives meetings that were over, whose rooms may have shrunk since.
  if db.first_misfit(db.office_time(tx.now)) is some((room, key, meeting)) {
    fail calls.invalid(
      "In that zone, a meeting of {meeting.head_count} on {key.1} isn't over, and {room.details.name} now seats {room.details.seats}. Wait until it's over, or add the seats back."
    )
  }

  chosen
}
