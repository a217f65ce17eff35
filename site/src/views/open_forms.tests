// A form is left open in one tab, while the pilot goes on in another.
import test_tabs { BrowserTab, css, open_tab }
import ../steps { fly_for_real, give_reading, open_small_farm, start_at }

with test_tabs

const stale_form = "That has been changed in another tab, so nothing was saved."

fn two_tabs() -> (BrowserTab, BrowserTab) {
  first = open_small_farm()
  start_at(first, 10 * 60)
  (first, open_tab("/"))
}

fn enter_wind(tab: BrowserTab, speed: Int) {
  tab.click("Weather")
  tab.type("Wind speed m/s", "{speed}")
  tab.click("Save")
}

fn set_aside(tab: BrowserTab, battery: Str) {
  for target in ["Correct battery {battery}", "Set it aside: it's swollen or damaged", "Save"] {
    tab.click(target)
  }
}

test "a weather form doesn't calm a wind that another tab has entered" {
  (first, second) = two_tabs()
  first.click("Weather")
  enter_wind(second, 9)
  first.type("Light until", "14:00")
  first.click("Save")
  for tab in [first, second] {
    expect tab.texts(css(".progress, .step h2"))
      == ["0 of 20 strips covered · light until 15:00", "Too windy to fly"]
  }

  expect first.is_visible(stale_form)
}

test "a weather form is saved if another tab has only given a reading" {
  (first, second) = two_tabs()
  first.click("Weather")
  give_reading(second, "B", 90)
  first.type("Light until", "14:00")
  first.click("Save")
  expect second.texts(css(".progress, .level"))
    == ["0 of 20 strips covered · light until 14:00", "100%", "90%"]
}

test "a reading form doesn't fill a battery that has flown, or bring back one that's set aside" {
  set_time_limit(120s)
  (first, second) = two_tabs()
  first.click("Correct battery A")
  fly_for_real(second, "Strip 11 (all of them)", 20)
  first.click("Save")
  expect first.texts(css(".level")) == ["20%", "100%"] and first.is_visible(stale_form)

  first.click("Correct battery A")
  set_aside(second, "A")
  first.type("Reading %", "98")
  first.click("Save")
  expect first.texts(css(".level, .stage-words"))[..2] == ["20%", "Set aside"]
}
