// Reading "Why these rooms?" without a mouse. The scenes start on Monday, March 1, at 9:00.
import test_tabs { BrowserTab, css }
import server/scenarios
import ./main { play }
import ./planning_screen { ask }
import ./plans { crowd_tuesdays }
import ./rooms { furnish }

with scenarios, test_tabs

fn open_by_keyboard(tab: BrowserTab, summary: Str) {
  for _ in 0..10 {
    if not tab.is_focused(summary) { tab.press("tab") }
  }

  expect tab.is_focused(summary)
  tab.press("enter")
}

test "each room's taken dates can be read by keyboard alone" {
  play(() => {
    admin = furnish()
    crowd_tuesdays(admin)
    tab = ask(admin)
    open_by_keyboard(tab, "Why these rooms?")
    expect tab.texts(css(".vacancies li")) == [
      "Cedar seats 8 Free on 3 of 5 Taken on March 9 and 16.",
      "Atrium seats 20 Free on 3 of 5 Taken on March 16 and 30.",
    ]
  })
}
