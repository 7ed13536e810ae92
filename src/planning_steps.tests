// Takes generated steps on the planning screen, and checks what has to hold after each of them.
import test_tabs { BrowserTab, css }
import server/scenarios { move_clock, wait }
import ../share/requests { Request, tuesdays }
import ./main { play }
import ./plans { book, crowd_tuesdays }
import ./rooms { furnish }

with scenarios, test_tabs

type Step = find | pick_time_slowly | add_person | choose_tuesday | try_full_day | pause | sleep

const save_button = ".review button.primary"

fn take_step(tab: BrowserTab, step: Step) {
  match step {
    :find => tab.click("Find rooms")
    :pick_time_slowly => {
      suggestion = css(".other-times button:first-of-type")
      if not tab.is_visible(suggestion) { return }
      tab.set_network(:late_request(5s), only: "plans/preview", optional: true)
      tab.click(suggestion)
    }
    :add_person => {
      head_count = tab.value("Head count").to_int() else panic("it's a number")
      tab.type("Head count", "{head_count + 1}")
    }
    :choose_tuesday => tab.click("Tue")
    :try_full_day => {
      tab.click("Fri")
      tab.click("Find rooms")
    }
    :pause => wait(10s)
    :sleep => {
      move_clock(24h)
      wait(70s)
    }
  }
}

// What the form asks for, in the words of a plan's heading.
fn asked_for(tab: BrowserTab) -> Text {
  days = ["Monday", "Tuesday", "Wednesday", "Thursday", "Friday", "Saturday", "Sunday"]
  weekday = days.first_where(it => tab.is_checked(it[..3])) else panic("one is chosen")
  times = tab.texts(css("option:checked")).join(" – ")
  "{weekday}s, {times} · {tab.value("Head count")} people"
}

test "whenever a plan can be saved, it has the request and the name that were entered" (
  steps: [Step; 8],
) {
  set_time_limit(3m)
  play(() => {
    admin = furnish()
    crowd_tuesdays(admin)
    fridays = Request { ..tuesdays(until: "2027-06-30"), weekday: 5 }
    _ = (book(admin, "One", fridays), book(admin, "Two", fridays))
    move_clock(24h)  // The form now suggests Tuesdays.
    tab = admin.open_tab("/plan")
    tab.type("Head count", "6")
    tab.click("Find rooms")
    tab.type("Name of the meeting", "Layoffs")
    tab.click("Hide the name from everyone else")
    for step in steps[..] + [Step.pause] {  // so that a slow reply arrives
      take_step(tab, step)
      if tab.is_visible(css(save_button)) and tab.is_enabled(css(save_button)) {
        expect tab.texts(css(".review hgroup p")) == [asked_for(tab)]
        expect tab.value("Name of the meeting") == "Layoffs"
        expect tab.is_checked("Hide the name from everyone else")
      }
    }
  })
}
