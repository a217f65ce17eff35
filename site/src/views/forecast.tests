// What the page says is still to come, on each screen that has a forecast.
import test_tabs { BrowserTab, css }
import ../rules/helpers { small_farm }
import ../rules/plan { Battery, Light, Plan, Weather }
import ../steps {
  after_first_landing, come_back_after, enter, land, launch, open_plan, open_small_farm, outlook,
  plan_next_day, real_day,
}

with test_tabs

test "the forecast gives the flights, the area and the last landing" {
  tab = open_small_farm()

  // The flights take 954 and 888 seconds, with three minutes between them.
  expect outlook(tab) == ["2", "48.0 ha", "09:33"]
  expect tab.attribute(css(".bar.flying", text: "2"), "aria-label") == "Flight 2, 09:18–09:33"
  expect tab.count(css(".strip[data-mark=overlapped]")) == 1
}

test "less light leaves strips unflown, and the plan outlasts a reload" {
  tab = open_small_farm()
  tab.click("Weather")
  tab.type("Light until", "09:15")
  tab.reload()

  // Ten strips take 833 seconds, and eleven would take more than 900.
  expect outlook(tab) == ["1", "24.0 ha", "09:13"]
  expect tab.is_visible("10 of 20 strips won't be flown. The light runs out first.")
  expect tab.count(css(".strip[data-mark=unflown]")) == 10
}

test "too much wind grounds the plan" {
  tab = open_small_farm()
  tab.click("Weather")
  enter(tab, "Wind speed m/s", "7")
  enter(tab, "Wind from °", "90")
  expect outlook(tab) == ["0", "0.0 ha", "–"]
  expect tab.texts(css(".wind-words")) == ["7 m/s from E"]

  // The arrow is drawn pointing south, so a quarter turn points it west.
  expect tab.attribute(css(".wind-rose path"), "transform") == "rotate(90)"
  expect tab.is_visible("20 of 20 strips won't be flown. The wind is too strong for this aircraft.")
}

test "the plan's forecast starts from the earlier flights" {
  tab = after_first_landing("Strip 8", 20)
  plan_next_day(tab)

  // As rated, strips 8 to 20 would take two flights. Now they're 8–13, 13–18 and 18–20.
  expect tab.texts(css(".figures dd"))[0] == "3"
}

fn land_after(flying: BrowserTab, time: Duration, strip: Str, charge: Int) -> BrowserTab {
  tab = come_back_after(flying, time)
  land(tab, strip, charge)
  tab
}

test "the forecast has the last flight, on a battery that will be unplugged early for it" {
  set_time_limit(120s)
  var tab = real_day(minute: 13 * 60 + 55)
  launch(tab)
  tab = land_after(tab, 16m, "Strip 11 (all of them)", 20)
  launch(tab)
  tab = land_after(tab, 15m, "Strip 19", 22)
  tab.click("Charge A")

  // These are 14:26, 14:30, 14:41 and 14:42.
  for pause in [4m, 11m, 1m, 1m + 10s] {
    expect tab.texts(css(".reason, .step .hint, .verdict")) == [
      "The next flight should be at about 14:43, on battery A.",
      "Coming up: Paddock, strips 19–20.",
      "Every strip fits in the light.",
    ]

    tab = come_back_after(tab, pause)
  }

  expect tab.texts(css(".chores li")) == ["Take battery A off the charger, and read it."]
}

test "the plan forecasts a flight on a battery that's unplugged early, and a rehearsal skips to it" {
  tab = open_plan(Plan {
    ..small_farm,
    batteries: [Battery { id: 1, name: "A", minutes: 20, charge: 10 }],
    weather: Weather { ..small_farm.weather, light: Light { from: 14 * 60 + 15, until: 15 * 60 } },
  })

  expect tab.texts(css(".figures dd"))[0] == "1"
  expect tab.has_text(css(".verdict"), "19 of 20 strips won't be flown.")
  for button in ["Rehearse it", "Charge A", "Skip to 14:30", "Skip to 14:31"] { tab.click(button) }
  expect tab.texts(css("h1 time, .chores li"))
    == ["14:31", "Take battery A off the charger, and read it."]
  for button in ["Unplug A", "Save"] { tab.click(button) }
  expect tab.texts(css(".step h2")) == ["Paddock, strip 1"]
}
