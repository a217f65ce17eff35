// A form or a question is left open in one tab, while the pilot goes on in another.
import test_tabs { BrowserTab, css, open_tab, wait }
import ../rules/helpers { begun_farm }
import ../steps {
  after_eleven, after_first_landing, between_days, cards, correct, enter_wind, fly_for_real,
  give_reading, has_covered, launch, offers, open_correction, open_plan, open_small_farm,
  plan_next_day, real_day, reject, rejected_on_map, set_aside_or_bring_back,
}

with test_tabs

const stale_entry = "That has been changed in another tab, so nothing was saved."
const stale_edit = "That has been changed in another tab. Cancel, and open it again."
const stale_rejection = "That has been changed in another tab, so nothing was rejected."

fn two_tabs() -> (BrowserTab, BrowserTab) {
  first = real_day()
  (first, open_tab("/"))
}

test "a weather form doesn't calm a wind that another tab has entered" {
  (first, second) = two_tabs()
  first.click("Weather")
  enter_wind(second, 9)
  first.type("Light until", "14:00")
  first.click("Save")
  for tab in [first, second] {
    expect tab.texts(css(".progress, .step h2"))
      == ["0 of 20 strips covered · light until 15:00", "Too windy to fly"]
  }

  expect first.is_visible(stale_entry)
}

test "a weather form is saved if another tab has only given a reading" {
  (first, second) = two_tabs()
  first.click("Weather")
  give_reading(second, "B", 90)
  first.type("Light until", "14:00")
  first.click("Save")
  expect second.texts(css(".progress, .level"))
    == ["0 of 20 strips covered · light until 14:00", "100%", "90%"]
}

test "a reading form doesn't fill a battery that has flown, or bring back one that's set aside" {
  set_time_limit(120s)
  (first, second) = two_tabs()
  first.click("Correct battery A")
  fly_for_real(second, "Strip 11 (all of them)", 20)
  first.click("Save")
  expect first.texts(css(".level")) == ["20%", "100%"] and first.is_visible(stale_entry)

  first.click("Correct battery A")
  set_aside_or_bring_back(second, "A")
  first.type("Reading %", "98")
  first.click("Save")
  expect cards(first)[..2] == ["20%", "Set aside"]
}

// What another tab does, and whether that leaves the weather and battery A as they were.
table Meanwhile         | spares_weather: Bool | spares_a: Bool {
  waits                 | true                 | true
  flies_b               | true                 | true
  ends_the_day          | true                 | true
  enters_wind           | false                | true
  changes_wind_and_back | false                | true
  undoes_both           | false                | false
  reads_a_the_same      | true                 | false
  charges_a             | true                 | false
  launches_a            | true                 | false
  plans_next_day        | false                | false
  begins_next_day       | false                | false
  rehearses             | false                | false
}

fn Meanwhile.happen_in(self, tab: BrowserTab) {
  match self {
    :waits => wait(61s)
    :flies_b => fly_for_real(tab, "Strip 8", 20)
    :ends_the_day => tab.click("End the day")
    :enters_wind => enter_wind(tab, 9)
    :changes_wind_and_back => for speed in [9, 1] { enter_wind(tab, speed) }
    :undoes_both => for _ in 0..2 { tab.click("Undo") }
    :reads_a_the_same => give_reading(tab, "A", 90)
    :charges_a => tab.click("Charge A")
    :launches_a => {
      give_reading(tab, "B", 10)
      launch(tab)
    }
    :plans_next_day | :begins_next_day | :rehearses => plan_next_day(tab)
  }

  if self == :begins_next_day { tab.click("Start the day") }
  if self == :rehearses { tab.click("Rehearse it") }
}

// Returns whether anything was saved. If nothing was, the page has to say so.
fn is_saved_by(tab: BrowserTab, button: Str) -> Bool {
  before = tab.stored(:local, "flight-day")
  tab.click(button)
  is_saved = tab.stored(:local, "flight-day") != before
  expect tab.has_text(css("body"), "in another tab, so nothing was") != is_saved
  is_saved
}

test "a day's form is saved just if no other tab has touched what it's about, or put the day away" {
  set_time_limit(240s)
  (other, weather) = two_tabs()
  reading = open_tab("/")
  give_reading(other, "A", 90)
  enter_wind(other, 1)

  weather.click("Weather")
  weather.type("Wind speed m/s", "3")
  reading.click("Correct battery A")
  reading.type("Reading %", "77")
  meanwhile = each(Meanwhile.all)
  meanwhile.happen_in(other)
  expect is_saved_by(weather, "Save") == meanwhile.spares_weather
  expect is_saved_by(reading, "Save") == meanwhile.spares_a
}

test "a question that was left open doesn't wipe out a later day's work" {
  set_time_limit(120s)
  first = after_eleven()
  other = open_tab("/")
  if each(false, true) {
    for button in ["End the day", "Plan the next day"] { first.click(button) }
    for button in ["Plan the next day", "Clear and plan", "Start the day"] { other.click(button) }
    fly_for_real(other, "Strip 15", 55)
    other.click("End the day")
    expect not is_saved_by(first, "Clear and plan")
  } else {
    plan_next_day(first)
    first.click("Start the survey over")
    other.click("Start the day")
    fly_for_real(other, "Strip 15", 55)
    if each(false, true) { plan_next_day(other) }
    expect not is_saved_by(first, "Forget them")
  }
}

test "a weather form whose day has been put away closes, says so, and leaves the plan calm" {
  (first, second) = two_tabs()
  first.click("Weather")
  plan_next_day(second)
  first.type("Wind speed m/s", "3")
  first.click("Save")
  expect first.count(css("dialog")) == 0
  expect first.is_visible("That day has been put away in another tab, so nothing was saved.")
  for tab in [first, second] {
    expect tab.texts(css("h1, .wind-words")) == ["Plan the day", "calm"]
  }
}

test "the survey isn't started over if another tab has begun a day meanwhile" {
  set_time_limit(120s)
  first = after_eleven()
  plan_next_day(first)
  first.click("Start the survey over")
  second = open_tab("/")
  second.click("Start the day")
  first.click("Forget them")
  expect first.is_visible("That has been changed in another tab, so nothing was forgotten.")
  expect has_covered(first, 11) and has_covered(second, 11)
}

test "a day that another tab has taken up again isn't cleared with its battery in the air" {
  first = real_day()
  for button in ["End the day", "Plan the next day"] { first.click(button) }
  second = open_tab("/")
  second.click("Back to flying")
  launch(second)

  first.click("Clear and plan")
  expect second.texts(css(".stage-words")) == ["In the aircraft", "Full"]
  expect first.is_visible("The day has been taken up again, so it wasn't cleared.")
}

test "flights aren't forgotten if another tab has begun a day on them meanwhile" {
  set_time_limit(120s)
  first = after_first_landing("Strip 8", 20)
  plan_next_day(first)
  for button in ["Batteries", "Forget flights of battery A"] { first.click(button) }
  second = open_tab("/")
  second.click("Start the day")

  first.click("Forget them")
  expect first.is_visible("That has been changed in another tab, so nothing was forgotten.")
  plan_next_day(second)
  second.click("Start the day")
  expect offers(second, "B", "8–13")
}

test "a rejection in the plan is refused if another tab begins a day while it's being confirmed" {
  first = open_plan(begun_farm(11, []))
  reject(first, 5, 7)
  second = open_tab("/")
  second.click("Start the day")
  first.click("Reject them")
  expect first.is_visible(stale_rejection)
  expect has_covered(second, 11)
}

test "a rejection on the coverage screen is refused if another tab has moved on meanwhile" {
  set_time_limit(120s)
  first = after_eleven()
  first.click("End the day")
  reject(first, 5, 7)
  second = open_tab("/")
  (way, reason) = each(
    ("Plan the next day, Clear and plan", stale_rejection),
    ("Plan the next day, Clear and plan, Rehearse it", stale_rejection),
    ("Plan the next day, Clear and plan, Start the day", stale_rejection),
    ("Back to flying, Launch", "Record the landing first."),
  )

  for button in way.split_text(", ") {
    if button == "Launch" { launch(second) } else { second.click(button) }
  }

  first.click("Reject them")
  expect first.is_visible(reason) and rejected_on_map(second) == 0
}

test "an open rejection form shows the strips as another tab leaves them, in the plan and during a day" {
  first = open_plan(begun_farm(11, []))
  is_in_plan = each(true, false)
  if not is_in_plan { first.click("Start the day") }
  first.click("Reject strips")
  second = open_tab("/")
  reject(second, 5, 7)
  if is_in_plan { second.click("Reject them") }
  expect first.is_visible("Covered now: 1–4, 8–11.")
}

test "a correction is refused if another tab has moved on meanwhile" {
  set_time_limit(120s)
  second = after_eleven()
  fly_for_real(second, "Strip 15", 55)
  first = open_tab("/")
  open_correction(first, 2, "Strip 12")
  reason = if each(true, false) {
    correct(second, 2, "Strip 14")
    "That flight has been changed in another tab, so it wasn't corrected."
  } else {
    second.click("Undo")
    "Record the landing first."
  }

  saved = second.stored(:local, "flight-day")
  first.click("Save")
  expect first.is_visible(reason) and first.stored(:local, "flight-day") == saved
}

test "a form that was left open doesn't bring back the strips of a survey that was started over" {
  first = between_days()
  first.click("Edit Paddock")
  second = open_tab("/")
  for button in ["Start the survey over", "Forget them"] { second.click(button) }

  first.click("Save")
  expect second.texts(css(".plan-row small")) == ["600 × 800 m · 48.0 ha · 20 strips"]
  expect first.is_visible(stale_edit)
}

test "a form that was left open doesn't cool or fill a battery that has flown since" {
  flown = between_days()
  after_the_day = flown.stored(:local, "flight-day") else panic("nothing was saved")
  flown.close()

  // A tab that's asleep through a day hears only how it ended.
  asleep = open_small_farm()
  for button in ["Batteries", "Edit battery A"] { asleep.click(button) }
  asleep.store(:local, "flight-day", after_the_day)
  asleep.click("Save")

  other = open_tab("/")
  other.click("Start the day")
  expect cards(other)[..2] == ["66%", "Cooling, 15 min to go"]
}
