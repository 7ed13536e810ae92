// Who may see and do what. Queries and mutations get their series and titles from here, and don't
// test the user themselves. What only managers may do takes a `Staff` instead.
import calls
import server/backend { User }
import server/private_rows
import ../share/heading { Title, hidden_title }
import ./roles { Role }
import ./state { Series, State }

pub type Action = read | give_back | organize

// The page is sent these answers too, so it offers only what the server would allow.
pub fn may(user: User, series: Series, action: Action) -> Bool {
  is_allowed(
    action,
    is_organizer: series.organizer_id == user.id,
    is_manager: user.role >= Role.staff.rank(),
  )
}

table is_allowed(action: Action, is_organizer: Bool, is_manager: Bool) -> Bool {
  _          | true | _    => true
  :read      | _    | _    => true  // Those who attend need to know where to go.
  :give_back | _    | true => true
  _          | _    | _    => false
}

// Returns the series if `user` may do `action` to it. Otherwise the page shows why they may not.
pub fn series(db: State, user: User, id: Str, action: Action) -> Series {
  saved = db.series.get(id) else fail calls.not_found("There's no such series.")
  if not may(user, saved, action) { fail calls.forbidden("That isn't your series.") }
  saved
}

// Whether `shown` is the stand-in for the title, if the series is private and someone else's.
pub spec fn is_discreet(db: State, user: User, series_id: Str, shown: Str) -> Bool {
  if db.series.row(series_id) is some(row) and row.is_private and row.organizer_id != user.id {
    shown == hidden_title
  }
}

// This is the only function that can read a saved title, as main.stet claims.
pub fn title(db: State, user: User, series_id: Str) -> Title {
  claim is_discreet(db, user, series_id, result)

  saved = db.series.get(series_id) else panic("a series is never removed")
  if saved.is_private and saved.organizer_id != user.id { return hidden_title }
  stored = db.titles.get(series_id) else panic("a title is saved with its series")
  stored.read(private_rows.read_as(saved.organizer_id)) else panic("its organizer owns it")
}
