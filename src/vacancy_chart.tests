// Reading "Why these rooms?" without a mouse. The scenes start on Monday, March 1, at 9:00.
import test_tabs { BrowserTab, css }
import server/scenarios
import ../share/requests { tuesdays }
import ../share/room_details { Seats }
import ./helpers/bookings { book }
import ./helpers/offices { crowd_tuesdays, furnish }
import ./helpers/screens { ask }
import ./main { play }

with scenarios, test_tabs

fn open_by_keyboard(tab: BrowserTab, summary: Str) {
  for _ in 0..10 {
    if not tab.is_focused(summary) { tab.press("tab") }
  }

  expect tab.is_focused(summary)
  tab.press("enter")
}

test "each room's taken dates can be read by keyboard alone" {
  play(() => {
    admin = furnish()
    crowd_tuesdays(admin)
    tab = ask(admin)
    open_by_keyboard(tab, "Why these rooms?")
    expect tab.texts(css(".vacancies li")) == [
      "Cedar seats 8 Free on 3 of 5 Taken on March 9 and 16.",
      "Atrium seats 20 Free on 3 of 5 Taken on March 16 and 30.",
    ]
  })
}

// Reads words such as "December 7 and 14, 2027; January 4, 2028" as "December 7", and so on.
fn dates_in(words: Str) -> List<Text> {
  var month: Text? = none, dates = List<Text>()
  for word in words.replace(",", " ").replace(";", " ").replace(".", " ").words() {
    if word is "December" | "January" | "February" { month = word }
    if month is some(name) and word.to_int() is some(1..=31) { dates.push("{name} {word}") }
  }

  dates
}

const winter_tuesdays: List<(Text, Text)> = [
  ("2027-12-07", "December 7"),
  ("2027-12-14", "December 14"),
  ("2027-12-21", "December 21"),
  ("2027-12-28", "December 28"),
  ("2028-01-04", "January 4"),
  ("2028-01-11", "January 11"),
  ("2028-01-18", "January 18"),
  ("2028-01-25", "January 25"),
  ("2028-02-01", "February 1"),
  ("2028-02-08", "February 8"),
]

test "the words give just the dates on which each room is taken" (is_taken: [[Bool; 10]; 2]) {
  set_time_limit(2m)
  play(() => {
    admin = furnish()
    var expected: List<List<Text>> = [[], []]

    // Six people get Cedar, and fifteen get the Atrium.
    for room, head_count in [Seats(6), Seats(15)] {
      for week, (date, words) in winter_tuesdays {
        if not is_taken[room][week] { continue }
        _ = book(admin, "Other", tuesdays(date, date, head_count))
        expected[room].push(words)
      }
    }

    tab = ask(admin, from: "2027-12-01", until: "2028-02-08")
    open_by_keyboard(tab, "Why these rooms?")
    for number in 1..=2 {
      more = css(".vacancies li:nth-child({number}) summary")
      if tab.is_visible(more) { open_by_keyboard(tab, more) }
    }

    expect tab.texts(css(".vacancies li")).map(it => dates_in(it)) == expected
  })
}

test "a year of taken dates stays tidy on a phone" {
  play(() => {
    admin = furnish()
    _ = book(admin, "Sync", tuesdays("2027-03-02", "2028-02-29"))
    _ = book(admin, "Board", tuesdays("2027-12-28", "2028-01-11", 15))
    tab = ask(admin, until: "2028-02-29")
    tab.resize(360, 800)
    tab.tap("Why these rooms?")
    expect tab.texts(css(".taken-dates summary")) == ["Cedar: Taken on 53 dates"]
    expect tab.is_visible("Taken on December 28, 2027; January 4 and 11, 2028.")
    expect tab.bounding_boxes(css(".vacancies li")).all(it => it.height < 100.0)

    tab.tap(css(".taken-dates summary"))
    months = tab.texts(css(".taken-dates p"))
    expect months.size == 12 and months[0] == "March 2, 9, 16, 23, and 30, 2027"
    expect months[11] == "February 1, 8, 15, 22, and 29, 2028"
    expect not tab.overflows_horizontally(css("html"))
  })
}
