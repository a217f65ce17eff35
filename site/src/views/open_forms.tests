// A form is left open in one tab, while the pilot goes on in another.
import test_tabs { BrowserTab, css, open_tab, wait }
import ../steps {
  after_eleven, cards, enter_wind, fly_for_real, give_reading, has_covered, launch, plan_next_day,
  real_day, set_aside_or_bring_back,
}

with test_tabs

const stale_form = "That has been changed in another tab, so nothing was saved."

fn two_tabs() -> (BrowserTab, BrowserTab) {
  first = real_day()
  (first, open_tab("/"))
}

test "a weather form doesn't calm a wind that another tab has entered" {
  (first, second) = two_tabs()
  first.click("Weather")
  enter_wind(second, 9)
  first.type("Light until", "14:00")
  first.click("Save")
  for tab in [first, second] {
    expect tab.texts(css(".progress, .step h2"))
      == ["0 of 20 strips covered · light until 15:00", "Too windy to fly"]
  }

  expect first.is_visible(stale_form)
}

test "a weather form is saved if another tab has only given a reading" {
  (first, second) = two_tabs()
  first.click("Weather")
  give_reading(second, "B", 90)
  first.type("Light until", "14:00")
  first.click("Save")
  expect second.texts(css(".progress, .level"))
    == ["0 of 20 strips covered · light until 14:00", "100%", "90%"]
}

test "a reading form doesn't fill a battery that has flown, or bring back one that's set aside" {
  set_time_limit(120s)
  (first, second) = two_tabs()
  first.click("Correct battery A")
  fly_for_real(second, "Strip 11 (all of them)", 20)
  first.click("Save")
  expect first.texts(css(".level")) == ["20%", "100%"] and first.is_visible(stale_form)

  first.click("Correct battery A")
  set_aside_or_bring_back(second, "A")
  first.type("Reading %", "98")
  first.click("Save")
  expect cards(first)[..2] == ["20%", "Set aside"]
}

// What another tab does, and whether that leaves the weather and battery A as they were.
table Meanwhile         | spares_weather: Bool | spares_a: Bool {
  waits                 | true                 | true
  flies_b               | true                 | true
  ends_the_day          | true                 | true
  enters_wind           | false                | true
  changes_wind_and_back | false                | true
  undoes_both           | false                | false
  reads_a_the_same      | true                 | false
  charges_a             | true                 | false
  launches_a            | true                 | false
  plans_next_day        | false                | false
  begins_next_day       | false                | false
  rehearses             | false                | false
}

fn Meanwhile.happen_in(self, tab: BrowserTab) {
  match self {
    :waits => wait(61s)
    :flies_b => fly_for_real(tab, "Strip 8", 20)
    :ends_the_day => tab.click("End the day")
    :enters_wind => enter_wind(tab, 9)
    :changes_wind_and_back => for speed in [9, 1] { enter_wind(tab, speed) }
    :undoes_both => for _ in 0..2 { tab.click("Undo") }
    :reads_a_the_same => give_reading(tab, "A", 90)
    :charges_a => tab.click("Charge A")
    :launches_a => {
      give_reading(tab, "B", 10)
      launch(tab)
    }
    :plans_next_day | :begins_next_day | :rehearses => plan_next_day(tab)
  }

  if self == :begins_next_day { tab.click("Start the day") }
  if self == :rehearses { tab.click("Rehearse it") }
}

// Returns whether anything was saved. If nothing was, the page has to say so.
fn is_saved_by(tab: BrowserTab, button: Str) -> Bool {
  before = tab.stored(:local, "flight-day")
  tab.click(button)
  is_saved = tab.stored(:local, "flight-day") != before
  expect tab.has_text(css("body"), "in another tab, so nothing was") != is_saved
  is_saved
}

test "a day's form is saved just if no other tab has touched what it's about, or put the day away" {
  set_time_limit(240s)
  (other, weather) = two_tabs()
  reading = open_tab("/")
  give_reading(other, "A", 90)
  enter_wind(other, 1)

  weather.click("Weather")
  weather.type("Wind speed m/s", "3")
  reading.click("Correct battery A")
  reading.type("Reading %", "77")
  meanwhile = each(Meanwhile.all)
  meanwhile.happen_in(other)
  expect is_saved_by(weather, "Save") == meanwhile.spares_weather
  expect is_saved_by(reading, "Save") == meanwhile.spares_a
}

test "a question that was left open doesn't wipe out a later day's work" {
  set_time_limit(120s)
  first = after_eleven()
  other = open_tab("/")
  if each(false, true) {
    for button in ["End the day", "Plan the next day"] { first.click(button) }
    for button in ["Plan the next day", "Clear and plan", "Start the day"] { other.click(button) }
    fly_for_real(other, "Strip 15", 55)
    other.click("End the day")
    expect not is_saved_by(first, "Clear and plan")
  } else {
    plan_next_day(first)
    first.click("Start the survey over")
    other.click("Start the day")
    fly_for_real(other, "Strip 15", 55)
    if each(false, true) { plan_next_day(other) }
    expect not is_saved_by(first, "Forget them")
  }
}

test "a weather form whose day has been put away closes, says so, and leaves the plan calm" {
  (first, second) = two_tabs()
  first.click("Weather")
  plan_next_day(second)
  first.type("Wind speed m/s", "3")
  first.click("Save")
  expect first.count(css("dialog")) == 0
  expect first.is_visible("That day has been put away in another tab, so nothing was saved.")
  for tab in [first, second] {
    expect tab.texts(css("h1, .wind-words")) == ["Plan the day", "calm"]
  }
}

test "the survey isn't started over if another tab has begun a day meanwhile" {
  set_time_limit(120s)
  first = after_eleven()
  plan_next_day(first)
  first.click("Start the survey over")
  second = open_tab("/")
  second.click("Start the day")
  first.click("Forget them")
  expect first.is_visible("That has been changed in another tab, so nothing was forgotten.")
  expect has_covered(first, 11) and has_covered(second, 11)
}
