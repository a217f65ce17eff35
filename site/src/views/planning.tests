import test_tabs { BrowserTab, css, open_tab }
import ../helpers { enter, open_small_farm }

with test_tabs

fn outlook(tab: BrowserTab) -> List<Text> { tab.texts(css(".figures dd")) }

test "the forecast gives the flights, the area and the last landing" {
  tab = open_small_farm()

  // The flights take 954 and 888 seconds, with three minutes between them.
  expect outlook(tab) == ["2", "48.0 ha", "09:33"]
  expect tab.attribute(css(".bar.flying", text: "2"), "aria-label") == "Flight 2, 09:18–09:33"
  expect tab.count(css(".strip[data-mark=overlapped]")) == 1
}

test "less light leaves strips unflown, and the plan outlasts a reload" {
  tab = open_small_farm()
  tab.click("Weather")
  tab.type("Light until", "09:15")
  tab.reload()

  // Ten strips take 833 seconds, and eleven would take more than 900.
  expect outlook(tab) == ["1", "24.0 ha", "09:13"]
  expect tab.is_visible("10 of 20 strips won't be flown. The light runs out first.")
  expect tab.count(css(".strip[data-mark=unflown]")) == 10
}

test "too much wind grounds the plan" {
  tab = open_small_farm()
  tab.click("Weather")
  enter(tab, "Wind speed m/s", "7")
  enter(tab, "Wind from °", "90")
  expect outlook(tab) == ["0", "0.0 ha", "–"]
  expect tab.texts(css(".wind-words")) == ["7 m/s from E"]
  expect tab.is_visible("20 of 20 strips won't be flown. The wind is too strong for this aircraft.")
}

test "each entry for the gear is saved, and one that's out of range isn't" {
  tab = open_small_farm()
  tab.click("Gear")
  entries = [
    ("Airspeed m/s", "12"), ("Strip spacing m", "80"), ("Reserve %", "25"),
    ("Cooling time min", "30"), ("Full charge takes min", "70"), ("Charger has bays", "3"),
  ]

  for (label, text) in entries { enter(tab, label, text) }
  enter(tab, "Reserve %", "0")
  tab.reload()
  tab.click("Gear")
  for (label, text) in entries { expect tab.value(label) == text }
  expect tab.count(css(".strip")) == 10
}
