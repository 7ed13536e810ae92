// A change to a series, date by date, as its organizer sees it before saving.
import time { Date }
import ../../share/plan { RoomLabel }
import ../../share/requests { Request }
import ../../src/changes { ReplacedDate, Review }
import ./date_tiles { DateKind, DateTile, DateTiles, Tally, kind_for }
import ./review_parts { LeftOverNotice, ReviewHeading }
import ./wording

// What a change does to a date. One that's placed with no room is left over.
type Fate =
  | placed(room: RoomLabel?, was: ReplacedDate?)
  | given_back(ReplacedDate)
  | dropped(ReplacedDate)

data Line { key date: Date, fate: Fate }

fn lines_of(review: Review) -> List<Line> {
  var lines = review.plan.placements.map(placement => Line {
    date: placement.date,
    fate: :placed(placement.room, review.replaced.first_where(it => it.date == placement.date)),
  })

  for was in review.replaced {
    if was.is_dropped {
      lines.push(Line { date: was.date, fate: :dropped(was) })
    } else if was.standing is :given_back(_) {
      lines.push(Line { date: was.date, fate: :given_back(was) })
    }
  }

  lines.sorted_by(it => it.date)
}

// The dates that only one of two reviews has, or that they show differently.
pub fn differing_dates(review: Review, other: Review) -> Set<Date> {
  (ours, theirs) = (lines_of(review), lines_of(other))
  Set.of((ours + theirs).filter(it => ours.has(it) != theirs.has(it)).map(it => it.date))
}

// The dates that have a room now, and would be left over.
pub fn losing_dates(review: Review) -> List<Date> {
  lines_of(review)
    .filter(it => it.fate is :placed(none, some(was)) and was.standing is :booked(_))
    .map(it => it.date)
}

// `stale_review` is the one that this has replaced, if any. The differences are marked.
pub view ChangeReview(request: Request, review: Review, stale_review: Review?) {
  live lines = lines_of(review)
  live with_year = wording.span_years(@lines.map(it => it.date))
  live updated = differing_dates(review, stale_review else review)
  live usual = review.plan.usual

  <ReviewHeading plan={review.plan} request={request}/>
  <Tally kinds={@lines.map(it => kind_of(it.fate, @usual))} usual={@usual}/>
  <div class="fates">
    <DateTiles>
      for line in @lines {
        <DateTile date={line.date} kind={kind_of(line.fate, @usual)} with_year={@with_year}>
          <p>
            <strong>{headline(line.fate)}</strong>
            <small class="fate">{remark(line.fate, request)}</small>
            if @updated.has(line.date) { <small><mark>"Updated"</mark></small> }
          </p>
        </DateTile>
      }
    </DateTiles>
  </div>
  <p class="muted">
    "Any dates before {wording.month_and_day(request.from, true)} stay as they are."
  </p>
  <LeftOverNotice plan={review.plan}/>
}

fn kind_of(fate: Fate, usual: RoomLabel) -> DateKind {
  match fate {
    :placed(room, _) => kind_for(room, usual)
    :given_back(_) => :given_back
    :dropped(_) => :dropped
  }
}

fn headline(fate: Fate) -> Text {
  match fate {
    :placed(room, _) => room?.name else "No room"
    :given_back(_) => "Given back"
    :dropped(_) => "Dropped"
  }
}

fn remark(fate: Fate, request: Request) -> Text {
  match fate {
    :placed(_, none) => "New"
    :placed(room, some(was)) => {
      var changed = wording.differences(request, was.date, was.slot, was.head_count)
      had = if was.standing is :booked(own) { some(own) } else { none }
      if had?.id != room?.id { changed.insert(0, had?.name else "no room") }
      if changed.is_empty() { "Unchanged" } else { "Changed from {changed.join(" · ")}" }
    }
    :given_back(was) => if was.standing is :given_back(some(manager)) {
      "by {manager}"
    } else {
      "by you"
    }
    :dropped(was) => match was.standing {
      :booked(room) => "Frees {room.name}"
      :left_over => "Had no room"
      :given_back(_) => "Was given back"
    }
  }
}
