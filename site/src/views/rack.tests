import test_tabs { BrowserTab, css, open_tab, wait }
import ../rules/helpers { small_farm }
import ../rules/plan { Battery, Plan }
import ../steps {
  after_first_landing, cards, come_back_after, fly, give_reading, has_covered, land, launch, offers,
  open_plan, plan_next_day, real_day, rehearse, report, set_aside_or_bring_back,
}

with test_tabs

const lone_battery = Plan { ..small_farm, batteries: small_farm.batteries[..1] }

test "on a real day, a battery can't be charged until fifteen minutes after it lands" {
  var tab = real_day()
  launch(tab)
  expect cards(tab) == ["100%", "In the aircraft", "100%", "Full"] and tab.is_disabled("Charge A")
  tab = come_back_after(tab, 2m)
  land(tab, "Strip 1", 80)
  expect cards(tab)[..2] == ["80%", "Cooling, 15 min to go"]
  tab = come_back_after(tab, 14m + 58s)
  expect cards(tab)[..2] == ["80%", "Cooling, 1 min to go"] and tab.is_disabled("Charge A")
  wait(3s)
  tab.click("Charge A")
  tab = come_back_after(tab, 5m + 1s)
  expect cards(tab)[..2] == ["≈90%", "Charging, 5 min to go"]

  // The pilot has to read it, and the estimate isn't put in the field.
  tab.click("Unplug A")
  tab.click("Save")
  expect tab.value("Reading %") == ""
  tab.type("Reading %", "87")
  tab.click("Save")
  expect cards(tab)[..2] == ["87%", "Cool"]
}

test "a rehearsal goes through use, cooling and charging, and back to use" {
  tab = rehearse(lone_battery)
  fly(tab, "Strip 11 (all of them)", 21)
  expect tab.is_visible("Coming up: Paddock, strips 11–20.")
  expect tab.count(css(".is-due")) == 0
  tab.click("Skip to 09:30")
  expect tab.texts(css(".is-due b")) == ["Battery A"]
  expect tab.texts(css(".chores li"))
    == ["Check by hand that battery A is cool, then put it on charge."]
  tab.click("Charge A")
  expect tab.is_visible("The next flight should be at about 10:10, on battery A.")
  tab.click("Skip to 10:10")
  expect tab.texts(css(".chores li")) == ["Take battery A off the charger, and read it."]
  tab.click("Unplug A")
  tab.click("Save")
  expect tab.is_visible("Paddock, strips 11–20")
}

test "a corrected reading changes the offer, and a battery that's set aside isn't offered" {
  tab = rehearse(lone_battery)
  give_reading(tab, "A", 43)
  expect tab.is_visible("No battery is ready")
  tab.click("Make a short flight now")
  expect tab.is_visible("Paddock, strips 1–2")
  set_aside_or_bring_back(tab, "A")
  expect cards(tab) == ["43%", "Set aside"] and tab.is_disabled("Charge A")
  expect tab.is_visible("No battery will be ready while there's light.")
}

test "two tabs share one charger and one aircraft" {
  batteries = small_farm.batteries.map(battery => Battery { ..battery, charge: 90 })
  first = open_plan(Plan { ..small_farm, batteries })
  first.click("Rehearse it")
  second = open_tab("/")
  first.click("Charge B")
  expect second.is_disabled("Charge A") and second.has_text(css(".rack"), "No free bay")
  launch(second)
  first.click("Land early")
  second.click("Land early")
  report(first, "Strip 2", 68)
  expect not second.is_visible("Record the landing")
  expect has_covered(second, 2)
}

test "a reading goes to the battery that it was given for" {
  tab = rehearse(small_farm)
  give_reading(tab, "B", 43)
  expect cards(tab) == ["100%", "Full", "43%", "Cool"]
}

test "the battery that the pilot has chosen to fly isn't sent to the charger" {
  batteries = small_farm.batteries.map(battery => Battery { ..battery, charge: 90 })
  tab = rehearse(Plan { ..small_farm, batteries })
  expect tab.texts(css(".eyebrow, .is-due b")) == ["Flight 1 · take battery A", "Battery B"]
  tab.type("Battery", "B · 10 strips")
  expect tab.texts(css(".eyebrow, .is-due b")) == ["Flight 1 · take battery B", "Battery A"]
  expect tab.texts(css(".chores li"))
    == ["Check by hand that battery A is cool, then put it on charge."]
}

fn used_and_left(tab: BrowserTab) -> List<Text> {
  tab.texts(css("tbody td:nth-child(6), tbody td:nth-child(7)"))
}

test "a mistyped landing charge is put right by a lower reading, even after a reload" {
  set_time_limit(120s)
  tab = after_first_landing("Strip 8", 80)
  tab.reload()
  give_reading(tab, "A", 20)
  expect used_and_left(tab) == ["80", "20"] and offers(tab, "B", "8–13")
  expect tab.has_text(css(".estimate"), "Revised for 40% more drain than rated")
  expect has_covered(tab, 8) and cards(tab)[..2] == ["20%", "Cooling, 15 min to go"]

  tab.click("Undo")
  expect used_and_left(tab) == ["20", "80"] and offers(tab, "B", "8–19")

  give_reading(tab, "A", 20)
  plan_next_day(tab)
  tab.click("Batteries")
  expect tab.is_visible("Last flight: 40% more drain than rated")
}

test "a higher reading changes no flight, and nor does a lower one after a charge" {
  set_time_limit(120s)
  var tab = after_first_landing("Strip 8", 20)
  give_reading(tab, "A", 60)
  expect used_and_left(tab) == ["80", "20"] and offers(tab, "B", "8–13")

  tab = come_back_after(tab, 16m)
  tab.click("Charge A")
  tab.click("Unplug A")
  tab.type("Reading %", "15")
  tab.click("Save")
  expect cards(tab)[0] == "15%"
  expect used_and_left(tab) == ["80", "20"] and offers(tab, "B", "8–13")
}

test "the form says when a reading will change a flight, which it does in a rehearsal too" {
  tab = rehearse(small_farm)
  fly(tab, "Strip 8", 80)
  tab.click("Correct battery A")
  expect tab.count(css("dialog .outcome")) == 0
  tab.type("Reading %", "20")
  expect tab.texts(css("dialog .outcome")) == [
    "Flight 1 is logged as landing with 80%. Saving makes that 20%, and the estimates will go by it.",
  ]
  tab.click("Save")
  expect used_and_left(tab) == ["80", "20"] and offers(tab, "B", "8–13")
}

test "a reading that puts a flight right leaves the one in the air as it was launched" {
  set_time_limit(120s)
  tab = after_first_landing("Strip 8", 80)
  launch(tab)
  card = tab.texts(css(".step"))
  give_reading(tab, "A", 20)
  expect used_and_left(tab) == ["80", "20"] and tab.texts(css(".step")) == card
  expect tab.texts(css(".step h2, .step dd, .step .callout, .step .alert")) == [
    "Paddock, strips 8–19",
    "Flying out",
    "10:17",
    "From the worst point, it needs 33% to come home with its reserve.",
  ]
}

test "once a battery should be full, its card says so, and the page says to read it" {
  set_time_limit(120s)
  var tab = come_back_after(after_first_landing("Strip 11 (all of them)", 20), 15m)
  tab.click("Charge A")
  tab = come_back_after(tab, 40m)
  expect tab.texts(css("h1 time")) == ["10:55"] and cards(tab)[..2] == ["≈100%", "Should be full"]
  expect tab.texts(css(".chores li")) == ["Take battery A off the charger, and read it."]
}
