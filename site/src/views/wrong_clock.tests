// The device's clock is put right during a day.
import json
import test_tabs { BrowserTab, css, open_blank_tab, wait }
import ../rules/helpers { small_farm }
import ../rules/outing { Outing }
import ../rules/plan { Battery, Plan }
import ../rules/saved { Saved }
import ../steps {
  come_back_after, has_covered, land, launch, offers, open_plan, plan_next_day, real_day, rehearse,
  start_at,
}

with test_tabs

// A test's clock can't go back. So this waits for that time tomorrow, and moves the day there too.
fn set_clock_back(before: BrowserTab, time: Duration) -> BrowserTab {
  kept = json.decode<Saved>(before.stored(:local, "flight-day") else panic("nothing was saved"))
  today = kept.outing else panic("no day is under way")
  :real(midnight) = today.timing else panic("it's a rehearsal")
  moved = Outing { ..today, timing: :real(midnight + 24h) }
  tab = come_back_after(before, 24h - time)
  tab.store(
    :local,
    "flight-day",
    "\{\"plan\":{json.encode(kept.plan)},\"outing\":{json.encode(moved)}}",
  )
  tab
}

// The pilot begins in Tokyo.
fn move_to(before: BrowserTab, zone: Str) -> BrowserTab {
  before.close()
  tab = open_blank_tab()
  tab.set_time_zone(zone)
  tab.visit("/")
  tab
}

fn says_both(tab: BrowserTab, day_time: Str, device_time: Str) -> Bool {
  tab.texts(css(".step .alert")).any(text => text.contains(day_time) and text.contains(device_time))
}

fn offers_nothing(tab: BrowserTab) -> Bool {
  not tab.has_text(css(".step"), "Paddock") and tab.count(css(".step button, .verdict")) == 0
}

test "a clock that's set back stops the offers, until the next day is begun" {
  tab = set_clock_back(real_day(minute: 11 * 60), 1h)
  expect says_both(tab, "11:00", "10:00") and offers_nothing(tab)
  expect tab.has_text(css(".step"), "End the day, and plan the next.")

  plan_next_day(tab)
  tab.click("Start the day")
  expect offers(tab, "A", "1–11") and tab.has_text(css(".estimate"), "home by 10:16.")
}

test "a flight's card warns of a clock that's set back, and its landing can be recorded" {
  set_time_limit(120s)
  var tab = real_day(minute: 11 * 60)
  launch(tab)
  tab = come_back_after(set_clock_back(tab, 1h), 30m)
  expect says_both(tab, "11:00", "10:30")
  expect tab.has_text(css(".step .alert"), "This flight's times can't be trusted.")

  land(tab, "Strip 11 (all of them)", 20)
  expect has_covered(tab, 11) and offers_nothing(tab)

  // The next day doesn't cool it any sooner.
  plan_next_day(tab)
  tab.click("Start the day")
  expect tab.texts(css(".stage-words")) == ["Cooling, 45 min to go", "Full"]
}

test "a new time zone stops the offers" {
  tab = move_to(real_day(minute: 14 * 60 + 10), "Australia/Brisbane")
  expect says_both(tab, "14:10", "15:10") and offers_nothing(tab)
}

test "the warning goes once the clock is within a minute of the last step" {
  tab = set_clock_back(real_day(minute: 11 * 60), 65s)
  expect says_both(tab, "11:00", "10:58") and offers_nothing(tab)
  wait(6s)
  expect tab.count(css(".alert")) == 0 and offers(tab, "A", "1–11")
}

test "a rehearsal goes on in a new time zone" {
  tab = move_to(rehearse(small_farm), "Australia/Brisbane")
  launch(tab)
  expect tab.count(css(".alert")) == 0 and tab.is_visible("Skip to the landing")
}

const charge_a = "Check by hand that battery A is cool, then put it on charge."

test "on the ground, a new zone hides the chores and the short flight, but a battery still charges" {
  set_time_limit(120s)
  var tab =
    open_plan(Plan { ..small_farm, batteries: [Battery { ..small_farm.batteries[0], charge: 43 }] })
  start_at(tab, 10 * 60)
  expect tab.texts(css(".chores li")) == [charge_a] and tab.is_visible("Make a short flight now")

  tab = move_to(tab, "Asia/Shanghai")
  expect tab.texts(css(".step h2")) == ["The clock has changed"]
  expect says_both(tab, "10:00", "09:00") and offers_nothing(tab)
  expect tab.count(css(".chores, .is-due, .bar")) == 0
  tab.click("Charge A")

  tab = move_to(tab, "Asia/Tokyo")
  expect tab.count(css(".alert")) == 0
  expect tab.texts(css(".reason, .step .hint")) == [
    "The next flight should be at about 10:28, on battery A.",
    "Coming up: Paddock, strips 1–11.",
  ]
}

test "during a flight, a new zone hides the verdict, and leaves the chores" {
  batteries = [Battery { ..small_farm.batteries[0], charge: 90 }, small_farm.batteries[1]]
  var tab = open_plan(Plan { ..small_farm, batteries: batteries[..] })
  start_at(tab, 10 * 60)
  expect offers(tab, "B", "1–11")
  launch(tab)

  tab = move_to(tab, "Asia/Shanghai")
  expect tab.has_text(css(".step .alert"), "This flight's times can't be trusted.")
  expect tab.count(css(".verdict")) == 0 and tab.texts(css(".chores li")) == [charge_a]
}
