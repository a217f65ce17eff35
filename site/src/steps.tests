// Steps that the page tests share.
import json
import test_tabs { BrowserTab, css, open_blank_tab, open_tab, wait }
import ./rules/helpers { small_farm }
import ./rules/plan { Plan }

// The pilot is nine hours ahead of UTC, so a slip between the two would show.
pub fn open_plan(plan: Plan) -> BrowserTab {
  tab = open_blank_tab()
  tab.set_time_zone("Asia/Tokyo")
  tab.visit("/")
  tab.store(:local, "flight-day", "\{\"plan\":{json.encode(plan)}}")
  tab
}

pub fn open_small_farm() -> BrowserTab { open_plan(small_farm) }

pub fn enter(tab: BrowserTab, label: Str, text: Str) {
  tab.type(label, text)
  tab.press("enter")
}

pub fn rehearse(plan: Plan) -> BrowserTab {
  tab = open_plan(plan)
  tab.click("Rehearse it")
  tab
}

pub fn wait_until(minute: Int) {
  wait(1s * (minute * 60 - 9 * 3600 - Clock.now().seconds()).floor_mod(24 * 3600))
}

// Waits for a minute of the day, and then begins a real day.
pub fn start_at(tab: BrowserTab, minute: Int) {
  wait_until(minute)
  tab.click("Start the day")
}

// A real day that has just begun.
pub fn real_day(plan: Plan = small_farm, minute: Int = 10 * 60) -> BrowserTab {
  tab = open_plan(plan)
  start_at(tab, minute)
  tab
}

pub fn tick_checks(tab: BrowserTab) {
  for check in tab.texts(css(".checklist label")) { tab.click(check) }
}

pub fn launch(tab: BrowserTab) {
  tick_checks(tab)
  tab.click("Launch")
}

// Fills in the landing form and records it. `strip` is as the list words it.
pub fn report(tab: BrowserTab, strip: Str, charge: Int) {
  tab.type("Last strip flown in full", strip)
  tab.type("Charge left %", "{charge}")
  tick_checks(tab)
  tab.click("Record the landing")
}

// Rehearses the flight on offer.
pub fn fly(tab: BrowserTab, strip: Str, charge: Int) {
  launch(tab)
  tab.click("Skip to the landing")
  report(tab, strip, charge)
}

// A real day on the small farm, where battery A's first flight is recorded at 10:00.
pub fn after_first_landing(strip: Str, charge: Int) -> BrowserTab {
  tab = real_day()
  fly_for_real(tab, strip, charge)
  tab
}

// A has flown strips 1–11 and landed with 20%, at 10:00 on a real day.
pub fn after_eleven() -> BrowserTab { after_first_landing("Strip 11 (all of them)", 20) }

// A has covered four strips and landed with 66%, and that day has just been put away.
pub fn between_days() -> BrowserTab {
  tab = after_first_landing("Strip 4", 66)
  plan_next_day(tab)
  tab
}

// Records a landing, on a real day.
pub fn land(tab: BrowserTab, strip: Str, charge: Int) {
  tab.click("It has landed")
  report(tab, strip, charge)
}

// Flies what's on offer, on a real day.
pub fn fly_for_real(tab: BrowserTab, strip: Str, charge: Int) {
  launch(tab)
  land(tab, strip, charge)
}

// Fills in the form for rejecting strips, and sends it.
pub fn reject(tab: BrowserTab, first: Int, last: Int) {
  tab.click("Reject strips")
  tab.type("First strip", "{first}")
  tab.type("Last strip", "{last}")
  tab.click("Reject")
}

pub fn open_correction(tab: BrowserTab, flight: Int, strip: Str) {
  tab.click("Correct flight {flight}")
  tab.type("Last strip flown in full", strip)
}

pub fn correct(tab: BrowserTab, flight: Int, strip: Str) {
  open_correction(tab, flight, strip)
  tab.click("Save")
}

pub fn give_reading(tab: BrowserTab, battery: Str, charge: Int) {
  tab.click("Correct battery {battery}")
  tab.type("Reading %", "{charge}")
  tab.click("Save")
}

pub fn set_aside_or_bring_back(tab: BrowserTab, battery: Str) {
  for target in ["Correct battery {battery}", "Set it aside: it's swollen or damaged", "Save"] {
    tab.click(target)
  }
}

// Enters a wind during a day. With no bearing, it blows from where it did.
pub fn enter_wind(tab: BrowserTab, speed: Int, from: Int? = none) {
  tab.click("Weather")
  tab.type("Wind speed m/s", "{speed}")
  if from is some(bearing) { tab.type("Wind from °", "{bearing}") }
  tab.click("Save")
}

pub fn plan_next_day(tab: BrowserTab) {
  for button in ["End the day", "Plan the next day", "Clear and plan"] { tab.click(button) }
}

// Lets time pass with the page closed, which is much quicker to test than its ticking.
pub fn come_back_after(tab: BrowserTab, time: Duration) -> BrowserTab {
  tab.close()
  wait(time)
  open_tab("/")
}

pub fn offers(tab: BrowserTab, battery: Str, strips: Str) -> Bool {
  tab.has_text(css(".step .eyebrow"), "take battery {battery}")
    and tab.texts(css(".step h2")) == ["Paddock, strips {strips}"]
}

pub fn has_covered(tab: BrowserTab, count: Int) -> Bool {
  tab.texts(css(".progress")) == ["{count} of 20 strips covered · light until 15:00"]
}

// Each battery's charge, and then what it's doing.
pub fn cards(tab: BrowserTab) -> List<Text> { tab.texts(css(".level, .stage-words")) }

pub fn rejected_on_map(tab: BrowserTab) -> Int { tab.count(css(".strip[data-mark=rejected]")) }

// The plan's flights, area and last landing.
pub fn outlook(tab: BrowserTab) -> List<Text> { tab.texts(css(".figures dd")) }
