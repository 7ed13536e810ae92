// Takes generated steps on the planning screen, and checks what has to hold after each of them.
import test_tabs { BrowserTab, css }
import server/scenarios { move_clock, wait }
import ../share/requests { Request, tuesdays }
import ./helpers/bookings { book }
import ./helpers/offices { crowd_tuesdays, furnish }
import ./helpers/screens { hide_name, notices_in, request_in, save_button }
import ./main { play }

with scenarios, test_tabs

type Step = find | pick_time_slowly | add_person | choose_tuesday | try_full_day | pause | sleep

fn take_step(tab: BrowserTab, step: Step) {
  match step {
    :find => tab.click("Find rooms")
    :pick_time_slowly => {
      suggestion = css(".other-times button:first-of-type")
      if not tab.is_visible(suggestion) { return }
      tab.set_network(:late_request(5s), only: "plans/preview", optional: true)
      tab.click(suggestion)
    }
    :add_person => {
      head_count = tab.value("Head count").to_int() else panic("it's a number")
      tab.type("Head count", "{head_count + 1}")
    }
    :choose_tuesday => tab.click("Tue")
    :try_full_day => {
      tab.click("Fri")
      tab.click("Find rooms")
    }
    :pause => wait(10s)
    :sleep => {
      move_clock(24h)
      wait(70s)
    }
  }
}

// What the form asks for, in the words of a plan's heading.
fn asked_for(tab: BrowserTab) -> Text {
  days = ["Monday", "Tuesday", "Wednesday", "Thursday", "Friday", "Saturday", "Sunday"]
  weekday = days.first_where(it => tab.is_checked(it[..3])) else panic("one is chosen")
  times = tab.texts(css("option:checked")).join(" – ")
  "{weekday}s, {times} · {tab.value("Head count")} people"
}

fn plan_layoffs() -> BrowserTab {
  admin = furnish()
  crowd_tuesdays(admin)
  fridays = Request { ..tuesdays(until: "2027-06-30"), weekday: 5 }
  _ = (book(admin, "One", fridays), book(admin, "Two", fridays))
  move_clock(24h)  // The form now suggests Tuesdays.
  tab = admin.open_tab("/plan")
  tab.type("Head count", "6")
  tab.click("Find rooms")
  tab.type("Name of the meeting", "Layoffs")
  tab.click(hide_name)
  tab
}

test "whenever a plan can be saved, it has the request and the name that were entered" (
  steps: [Step; 8],
) {
  set_time_limit(3m)
  play(() => {
    tab = plan_layoffs()
    for step in steps[..] + [Step.pause] {  // so that a slow reply arrives
      take_step(tab, step)
      if tab.is_visible(css(save_button)) and tab.is_enabled(css(save_button)) {
        expect tab.texts(css(".review hgroup p")) == [asked_for(tab)]
        expect tab.value("Name of the meeting") == "Layoffs"
        expect tab.is_checked(hide_name)
      }
    }
  })
}

type WayBack = back | link | button

fn look_away(tab: BrowserTab, way_back: WayBack) {
  tab.click("Schedule")
  match way_back {
    :back => tab.back()
    :link => tab.click("Plan")
    :button => {
      tab.click("Meetings")
      tab.click("Plan a series")
    }
  }
}

// The request, the plan, the name and whether it can be saved.
fn all_that_shows(tab: BrowserTab) -> List<Text> {
  var shown = [request_in(tab)] + tab.texts(css(".review"))
  if tab.is_visible(css(save_button)) {
    is_private = tab.is_checked(hide_name)
    shown.push("{tab.value("Name of the meeting")} {is_private} {tab.is_enabled(css(save_button))}")
  }

  shown
}

test "a look at another screen changes nothing, whatever came before it" (
  steps: [(Step, WayBack); 5],
) {
  set_time_limit(3m)
  play(() => {
    tab = plan_layoffs()

    // The last pause lets a slow reply arrive.
    for (step, way_back) in steps[..] + [(Step.pause, WayBack.back)] {
      take_step(tab, step)
      before = all_that_shows(tab)
      look_away(tab, way_back)
      expect all_that_shows(tab) == before and notices_in(tab) == ""
    }
  })
}
