// What the page learns of each battery's drain, from one flight and one day to the next.
import test_tabs { BrowserTab, css }
import ../rules/helpers { paddock, small_farm }
import ../rules/plan { Field, PastFlight, Plan }
import ../steps {
  after_first_landing, cards, come_back_after, fly_for_real, has_covered, offers, open_plan,
  plan_next_day, set_aside_or_bring_back,
}

with test_tabs

test "a heavy flight shortens the next day's flights, and a rehearsal's, whatever the date" {
  set_time_limit(120s)
  var tab = after_first_landing("Strip 8", 20)
  expect offers(tab, "B", "8–13")
  plan_next_day(tab)
  if each(false, true) { tab = come_back_after(tab, 24h) }
  tab.click(each("Start the day", "Rehearse it"))
  expect offers(tab, "B", "8–13")
  expect tab.has_text(css(".estimate"), "Revised for 40% more drain than rated")
}

test "a battery's flights are measured against its new flying time" {
  set_time_limit(120s)
  tab = after_first_landing("Strip 8", 20)
  plan_next_day(tab)
  for button in ["Batteries", "Edit battery A"] { tab.click(button) }
  tab.type("Full to empty in min", "16")
  for button in ["Save", "Start the day"] { tab.click(button) }
  expect offers(tab, "B", "8–16")
  expect tab.has_text(css(".estimate"), "Revised for 12% more drain than rated")
}

test "in a new survey on the next date, each battery still has its own drain" {
  set_time_limit(120s)
  var tab = after_first_landing("Strip 8", 20)
  fly_for_real(tab, "Strip 13 (all of them)", 51)
  plan_next_day(tab)
  tab = come_back_after(tab, 24h)
  for button in ["Start the survey over", "Forget them", "Batteries", "They're all full"] {
    tab.click(button)
  }

  tab.click("Start the day")
  expect offers(tab, "B", "1–8") and tab.has_text(css(".estimate"), "for 21% more drain")
  tab.type("Battery", "A · 7 strips")
  expect offers(tab, "A", "1–7") and tab.has_text(css(".estimate"), "for 40% more drain")
}

test "a new day is no lighter than rated until it has a flight of its own" {
  tab = after_first_landing("Strip 4", 72)
  expect offers(tab, "B", "4–15") and tab.has_text(css(".estimate"), "Revised for 10% less drain")
  plan_next_day(tab)
  tab.click("Start the day")
  expect offers(tab, "B", "4–13") and not tab.has_text(css(".estimate"), "Revised")
}

fn is_grounded(tab: BrowserTab) -> Bool { tab.is_visible("The rest is out of reach") }

test "a damaged battery's flight doesn't ground the others while it's set aside" {
  set_time_limit(120s)
  tab = after_first_landing("Strip 2", 20)
  expect is_grounded(tab)
  set_aside_or_bring_back(tab, "A")
  expect offers(tab, "B", "2–11")
  tab.click("Undo")
  expect is_grounded(tab)
  for _ in 0..2 { set_aside_or_bring_back(tab, "A") }
  expect is_grounded(tab)
  set_aside_or_bring_back(tab, "A")
  plan_next_day(tab)
  tab.click("Start the day")
  expect offers(tab, "B", "2–11")
}

test "a removed battery's flights count again once it's put back" {
  tab = after_first_landing("Strip 2", 20)
  plan_next_day(tab)
  for button in ["Batteries", "Remove battery A"] { tab.click(button) }
  expect tab.is_visible("Every strip fits in the light.")
  for button in ["Put it back", "Start the day"] { tab.click(button) }
  expect is_grounded(tab)
}

test "a battery's flights are shown in the plan, and forgotten once that's confirmed" {
  set_time_limit(120s)
  tab = after_first_landing("Strip 8", 20)
  plan_next_day(tab)
  for button in ["Batteries", "Forget flights of battery A", "Cancel"] { tab.click(button) }
  (a, b) = ("20 min from full · 20% now", "20 min from full · 100% now")
  expect tab.texts(css(".plan-row small")) == [a, "Last flight: 40% more drain than rated", b]
  expect not tab.is_visible("Forget flights of battery B")

  for button in ["Forget flights of battery A", "Forget them"] { tab.click(button) }
  expect tab.texts(css(".plan-row small")) == [a, b]
  tab.click("Start the day")
  expect offers(tab, "B", "8–17")
  expect has_covered(tab, 8)
  expect cards(tab)[..2] == ["20%", "Cooling, 15 min to go"]
}

test "when the learned drain leaves strips out of reach, each screen points to the way out" {
  set_time_limit(120s)
  tab = after_first_landing("Strip 2", 20)
  expect tab.has_text(css(".way-out"), "plan the next, and forget that battery's flights")
  plan_next_day(tab)
  expect tab.has_text(css(".way-out"), "mistyped, forget that battery's flights, under Batteries.")
  tab.click("Rehearse it")
  expect tab.has_text(css(".way-out"), "stop rehearsing and forget")
  for button in ["Stop rehearsing", "Batteries", "Forget flights of battery A", "Forget them"] {
    tab.click(button)
  }

  expect tab.count(css(".way-out")) == 0 and tab.is_visible("Every strip fits in the light.")
}

test "the drain is blamed only for a field that the ratings would reach" {
  // One strip 3,500 m out takes 835 seconds, which is 70% as rated and 98% at this drain.
  (north, hints) = each((3500, 1), (5000, 0))
  far = Field { ..paddock, id: 2, name: "Far", width: 40, east: 0, north }
  past_flights: List<PastFlight> = [PastFlight { battery_id: 1, time: 600, used: 70 }]
  tab = open_plan(Plan { ..small_farm, fields: [paddock, far], past_flights })
  expect tab.has_text(css(".verdict"), "1 of 21 strips won't be flown. Even a full battery can't")
  expect tab.count(css(".way-out")) == hints
}
