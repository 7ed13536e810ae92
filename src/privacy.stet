// Proves that the name of a private series makes no difference to any series' page, or to how any
// series matches a search, for anyone but its organizer. It asks, changes that name, and asks
// again. Nothing calls it.
import server/backend { Now, User }
import server/private_rows { Private }
import ../share/heading { Title }
import ../share/slots { OfficeTime }
import ./search
import ./series
import ./state { State }

pub data Renaming { series_id: Text, title: Title }

// A refusal could give a name away too.
type Answer<T, E> = replied(T) | refused(E)

fn answer<T, E>(ask: fn() -> T fails E) -> Answer<T, E> {
  :replied(ask() catch failure { return :refused(failure) })
}

// Does nothing unless the series is private, and someone else's.
fn rename_in_secret(edit db: State, outsider: User, renaming: Renaming) {
  saved = db.series.get(renaming.series_id) else return
  if saved.is_private and saved.organizer_id != outsider.id {
    db.titles.put(renaming.series_id, Private(saved.organizer_id, renaming.title))
  }
}

pub fn series_keeps_secret(
  edit db: State,
  user: User,
  now: Now,
  id: Text,
  renaming: Renaming,
) -> ProofOnly<Bool> fails nothing {
  claim result

  before = answer(() => series.one(user, db, now, id))
  rename_in_secret(edit db, user, renaming)
  after = answer(() => series.one(user, db, now, id))
  proof_only(identical(before, after))
}

pub fn match_keeps_secret(
  edit db: State,
  user: User,
  clock: OfficeTime,
  words: [Text],
  id: Text,
  renaming: Renaming,
) -> ProofOnly<Bool> fails nothing {
  claim result

  before = answer(() => search.try_match(db, user, clock, words, id))
  rename_in_secret(edit db, user, renaming)
  after = answer(() => search.try_match(db, user, clock, words, id))
  proof_only(identical(before, after))
}
