// Draws the dates of a plan or of a saved series, so that the two look alike.
import locale
import time { Date }
import ../../share/plan { RoomLabel }

pub table DateKind | class_name: Literal {
  usual            | "usual"
  elsewhere        | "elsewhere"
  left_over        | "left-over"
  given_back       | "given-back"
  dropped          | "dropped"
}

pub fn kind_for(room: RoomLabel?, usual: RoomLabel) -> DateKind {
  placed = room else return :left_over
  if placed.id == usual.id { :usual } else { :elsewhere }
}

pub view DateTiles(children: view()) { <ol class="tiles" aria-label="Dates">children()</ol> }

// The tabindex gives the focus somewhere to go when a button inside is removed.
pub view DateTile(
  date: Date,
  kind: DateKind,
  is_over: Bool = false,
  with_year: Bool = false,
  children: view(),
) {
  <li class="tile {kind.class_name}" class.over={is_over} tabindex="-1">
    <Leaf date={date} with_year={with_year}/>
    <div class="details">children()</div>
  </li>
}

// A page of a tear-off calendar. It takes its color from a kind's class on an element around it.
pub view Leaf(date: Date, with_year: Bool = false) {
  <time class="leaf" class.with-year={with_year} datetime="{date}">
    <small>{locale.date(date, :short_month)}</small>" {date.day}"
    if with_year { <small>" {date.year}"</small> }
  </time>
}

// Counts the dates of each kind, and serves as the key to their colors.
pub view Tally(kinds: List<DateKind>, usual: RoomLabel) {
  <ul class="tally">
    for kind in DateKind.all if kinds.has(kind) {
      <li class={kind.class_name}>
        <strong>"{kinds.count(it => it == kind)}"</strong>
        match kind {
          :usual => " in {usual.name}"
          :elsewhere => " in another room"
          :left_over => " left over"
          :given_back => " given back"
          :dropped => " dropped"
        }
      </li>
    }
  </ul>
}
