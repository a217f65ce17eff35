import test_tabs { css, open_tab, wait }
import ../rules/helpers { small_farm }
import ../rules/plan { Battery, Plan }
import ../steps {
  come_back_after, enter_wind, fly, fly_for_real, give_reading, launch, real_day, rehearse, report,
  tick_checks,
}

with test_tabs

test "new weather revises the offer, and starts the checks over" {
  tab = rehearse(small_farm)
  tick_checks(tab)
  enter_wind(tab, 6, from: 270)

  // Each strip now takes 75 seconds. Nine take 6% out, 62% over the field and 17% home.
  expect tab.texts(css(".step h2")) == ["Paddock, strips 1–8"] and tab.is_disabled("Launch")
}

test "weather that's canceled or unreadable isn't saved" {
  tab = rehearse(small_farm)
  tab.click("Weather")
  tab.type("Wind speed m/s", "gusty")
  tab.click("Save")
  tab.type("Wind speed m/s", "9")
  tab.click("Cancel")
  expect tab.texts(css(".wind-words")) == ["calm"]
}

test "a mistyped landing can be undone and entered again" {
  tab = rehearse(small_farm)
  expect tab.is_disabled("Undo")
  fly(tab, "Strip 11 (all of them)", 2)
  tab.click("Undo")
  expect tab.is_visible("Undid the landing.") and tab.count(css(".strip[data-mark=covered]")) == 0
  report(tab, "Strip 10", 31)
  expect tab.texts(css(".step h2")) == ["Paddock, strips 10–19"]
}

test "Undo can't take back what another tab has recorded" {
  first = rehearse(small_farm)
  fly(first, "Strip 4", 66)
  expect not first.is_disabled("Undo")
  fly(open_tab("/"), "Strip 6", 66)
  expect first.is_disabled("Undo")
}

const part_charged = Plan {
  ..small_farm,
  batteries: [Battery { id: 1, name: "A", minutes: 20, charge: 70 }],
}

test "on a real day, a battery whose launch is undone cools as if it had just landed" {
  set_time_limit(120s)
  tab = real_day(plan: part_charged)
  launch(tab)
  tab.hide()
  wait(9m)
  tab.show()
  tab.click("Undo")
  expect tab.texts(css(".stage-words")) == ["Cooling, 15 min to go"] and tab.is_disabled("Charge A")
  expect tab.is_visible(
    "Undid the launch. Battery A may have flown, so it has to cool and be read again."
  )
}

test "in a rehearsal, undoing a launch turns the clock back, and leaves the battery cool" {
  tab = rehearse(part_charged)
  launch(tab)
  tab.click("Skip to the landing")
  tab.click("Undo")
  expect tab.texts(css("h1 time, .stage-words")) == ["09:00", "Cool"]
  expect tab.is_visible("Undid the launch.") and not tab.is_disabled("Charge A")
}

test "a battery whose flight is undone isn't offered another until it has been read" {
  var tab = real_day(plan: part_charged)
  fly_for_real(tab, "Strip 5", 21)
  for _ in 0..2 { tab.click("Undo") }

  tab = come_back_after(tab, 16m)
  expect tab.texts(css(".step h2")) == ["No battery is ready"]
  give_reading(tab, "A", 100)
  expect tab.texts(css(".step h2")) == ["Paddock, strips 1–11"]
}

test "a wind that's entered during a flight revises what it takes to come home" {
  tab = real_day(plan: part_charged)
  launch(tab)
  warnings = css(".step .alert, .step .callout")
  expect tab.texts(warnings)
    == ["From the worst point, it needs 32% to come home with its reserve."]

  // The far end of strip 6 is 922 m out, which is 227 + 45 seconds against this wind, or 23%.
  enter_wind(tab, 6, from: 180)
  expect tab.texts(warnings) == [
    "The wind has changed since the launch, so these times are off, and it may not finish.",
    "From the worst point, it needs 43% to come home with its reserve.",
  ]

  enter_wind(tab, 7, from: 180)
  expect tab.texts(warnings) == ["The wind is now over the limit. Bring it home."]
}

test "Undo names each step that it takes back" {
  set_time_limit(120s)
  tab = real_day()
  enter_wind(tab, 2)
  give_reading(tab, "B", 90)
  tab.click("Charge B")
  for step in ["putting a battery on charge", "the battery's reading", "the change of weather"] {
    tab.click("Undo")
    expect tab.is_visible("Undid {step}.")
  }

  expect tab.texts(css(".level, .wind-words")) == ["100%", "100%", "calm"]
}
