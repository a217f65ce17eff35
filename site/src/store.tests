// What the browser has saved, which may be from another release of the page.
import json
import test_tabs { css, open_tab }
import ./steps { offers, plan_next_day, real_day, rejected_on_map }

with test_tabs

test "saved data that can't be read is reported" {
  tab = open_tab("/")
  expect tab.count(css(".alert")) == 0
  tab.store(:local, "flight-day", "[]")
  expect tab.has_text(css(".alert"), "treat every battery as warm")
}

// The page saved this before plans had past flights. A has just landed with 20% after strip 8.
const older_day: [u8] = embed "older_day.json"

test "a day that an older page saved still opens, and its flights count on the next" {
  tab = real_day()
  tab.store(:local, "flight-day", older_day.utf8_lossy())
  expect offers(tab, "B", "8–13")
  plan_next_day(tab)
  tab.click("Start the day")
  expect offers(tab, "B", "8–13")
}

// An earlier release saved this. Paddock began with 1–4 and 8–11 covered, and Orchard with none.
// A's flight on 4–8 was corrected to end on strip 6, and then strip 2 was rejected.
const day_with_gaps: [u8] = embed "day_with_gaps.json"

test "a saved day's gaps are read back, and so are its plan's" {
  tab = real_day()
  tab.store(:local, "flight-day", day_with_gaps.utf8_lossy())
  expect rejected_on_map(tab) == 2
  tab.click("End the day")
  expect tab.texts(css(".left")) == ["Strips left: 2, 7, 12–20", "Strips left: 1–2"]
  expect json.decode<Saved>(day_with_gaps).plan.strips(0).covered() == [0, 1, 2, 3, 7, 8, 9, 10]
}

// The order of an object's members means nothing to a reader.
fn sorted(text: [u8]) -> json.Tree {
  var tree = json.decode<json.Tree>(text)
  tree.sort()
  tree
}

// A tab that's left open stays on its release, and has to read what a newer one saves.
test "a day is saved just as an earlier release saved it" {
  expect sorted(json.encode(json.decode<Saved>(day_with_gaps))) == sorted(day_with_gaps)
}
