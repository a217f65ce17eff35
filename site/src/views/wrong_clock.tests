// The device's clock is put right during a day.
import json
import test_tabs { BrowserTab, css, open_blank_tab, wait }
import ../rules/helpers { small_farm }
import ../rules/outing { Outing }
import ../rules/saved { Saved }
import ../steps {
  come_back_after, has_covered, launch, offers, open_small_farm, plan_next_day, report, start_at,
}

with test_tabs

// A test's clock can't go back. So this waits for that time tomorrow, and moves the day there too.
fn set_clock_back(before: BrowserTab, time: Duration) -> BrowserTab {
  kept = json.decode<Saved>(before.stored(:local, "flight-day") else panic("nothing was saved"))
  today = kept.outing else panic("no day is under way")
  :real(midnight) = today.timing else panic("it's a rehearsal")
  moved = Outing { ..today, timing: :real(midnight + 24h) }
  tab = come_back_after(before, 24h - time)
  tab.store(
    :local,
    "flight-day",
    "\{\"plan\":{json.encode(kept.plan)},\"outing\":{json.encode(moved)}}",
  )
  tab
}

// The pilot begins in Tokyo.
fn move_to(before: BrowserTab, zone: Str) -> BrowserTab {
  before.close()
  tab = open_blank_tab()
  tab.set_time_zone(zone)
  tab.visit("/")
  tab
}

fn started_at(minute: Int) -> BrowserTab {
  tab = open_small_farm()
  start_at(tab, minute)
  tab
}

fn says_both(tab: BrowserTab, day_time: Str, device_time: Str) -> Bool {
  tab.texts(css(".step .alert")).any(text => text.contains(day_time) and text.contains(device_time))
}

fn offers_nothing(tab: BrowserTab) -> Bool {
  not tab.has_text(css(".step"), "Paddock") and tab.count(css(".step button, .verdict")) == 0
}

test "a clock that's set back stops the offers, until the next day is begun" {
  tab = set_clock_back(started_at(11 * 60), 1h)
  expect says_both(tab, "11:00", "10:00") and offers_nothing(tab)
  expect tab.has_text(css(".step"), "End the day, and plan the next.")

  plan_next_day(tab)
  tab.click("Start the day")
  expect offers(tab, "A", "1–11") and tab.has_text(css(".estimate"), "home by 10:16.")
}

test "a flight's card warns of a clock that's set back, and its landing can be recorded" {
  set_time_limit(120s)
  var tab = started_at(11 * 60)
  launch(tab)
  tab = come_back_after(set_clock_back(tab, 1h), 30m)
  expect says_both(tab, "11:00", "10:30")
  expect tab.has_text(css(".step .alert"), "This flight's times can't be trusted.")

  tab.click("It has landed")
  report(tab, "Strip 11 (all of them)", 20)
  expect has_covered(tab, 11) and offers_nothing(tab)

  // The next day doesn't cool it any sooner.
  plan_next_day(tab)
  tab.click("Start the day")
  expect tab.texts(css(".stage-words")) == ["Cooling, 45 min to go", "Full"]
}

test "a new time zone stops the offers" {
  tab = move_to(started_at(14 * 60 + 10), "Australia/Brisbane")
  expect says_both(tab, "14:10", "15:10") and offers_nothing(tab)
}

test "the warning goes once the clock is within a minute of the last step" {
  tab = set_clock_back(started_at(11 * 60), 65s)
  expect says_both(tab, "11:00", "10:58") and offers_nothing(tab)
  wait(6s)
  expect tab.count(css(".alert")) == 0 and offers(tab, "A", "1–11")
}

test "a rehearsal goes on in a new time zone" {
  tab = move_to(steps.rehearse(small_farm), "Australia/Brisbane")
  launch(tab)
  expect tab.count(css(".alert")) == 0 and tab.is_visible("Skip to the landing")
}
