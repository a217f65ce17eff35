// A flight's last strip is corrected in the log.
import test_tabs { BrowserTab, css, role }
import ../steps {
  after_eleven, after_first_landing, cards, come_back_after, correct, fly, fly_for_real,
  give_reading, has_covered, launch, offers, open_correction, open_small_farm, plan_next_day,
  reject, rejected_on_map, report,
}

with test_tabs

// The log's column of strips.
fn logged(tab: BrowserTab) -> List<Text> { tab.texts(css("tbody td:nth-child(4)")) }

fn has_drain(tab: BrowserTab, extra: Int) -> Bool {
  tab.has_text(css(".estimate"), "Revised for {extra}% more drain than rated")
}

// The coverage screen lists them.
fn strips_left(tab: BrowserTab) -> List<Text> {
  tab.click("End the day")
  left = tab.texts(css(".left"))
  tab.click("Back to flying")
  left
}

fn with_both_ready(warm: BrowserTab) -> BrowserTab {
  tab = come_back_after(warm, 15m)
  for battery in ["A", "B"] { give_reading(tab, battery, 100) }

  tab
}

test "a flight that's corrected to fewer strips makes the next one shorter, even after a reload" {
  set_time_limit(120s)
  tab = after_eleven()
  tab.reload()
  correct(tab, 1, "Strip 8")
  for _ in 0..2 {
    expect has_covered(tab, 8) and logged(tab) == ["1–8, landed early"]
    expect cards(tab)[..2] == ["20%", "Cooling, 15 min to go"]
    expect rejected_on_map(tab) == 0

    // That's 69% in all.
    expect offers(tab, "B", "8–13") and has_drain(tab, 40)
    expect tab.texts(css(".budget li"))[3..] == ["Reserve 20%", "Spare 11%"]
    tab.reload()
  }
}

test "strips are added to a flight, and Undo takes them back" {
  set_time_limit(120s)
  tab = after_first_landing("Strip 8", 20)
  correct(tab, 1, "Strip 11 (all of them)")
  expect has_covered(tab, 11) and logged(tab) == ["1–11"]
  expect offers(tab, "B", "11–20") and has_drain(tab, 1)
  tab.click("Undo")
  expect tab.is_visible("Undid the correction.") and has_covered(tab, 8)
  expect offers(tab, "B", "8–13") and logged(tab) == ["1–8, landed early"]
}

test "an earlier flight is corrected once the aircraft is down, and leaves a gap" {
  set_time_limit(120s)
  var tab = after_eleven()
  launch(tab)
  expect tab.is_disabled("Correct flight 1")
  tab.click("It has landed")
  expect tab.is_disabled("Correct flight 1")
  report(tab, "Strip 20 (all of them)", 22)
  correct(tab, 1, "Strip 8")
  expect has_covered(tab, 18) and logged(tab) == ["1–8, landed early", "11–20"]
  expect strips_left(tab) == ["Strips left: 9–10"]

  tab = with_both_ready(tab)
  expect offers(tab, "A", "8–11") and has_drain(tab, 40)
  tab.type(role(:field, "Battery"), "B · 4 strips")
  expect offers(tab, "B", "8–11") and has_drain(tab, 23)
}

test "correcting the flight that finished the farm opens it again" {
  set_time_limit(120s)
  var tab = after_eleven()
  fly_for_real(tab, "Strip 20 (all of them)", 22)
  expect tab.texts(css(".step h2")) == ["Every strip is covered"]
  open_correction(tab, 2, "Strip 17")
  expect tab.texts(css("dialog option"))
    == ["Strip 20 (all of them)"] + List.filled_by(9, nth => "Strip {19 - nth}") + ["None"]
  tab.click("Save")
  expect has_covered(tab, 17) and strips_left(tab) == ["Strips left: 18–20"]

  tab = with_both_ready(tab)
  expect offers(tab, "A", "17–20") and has_drain(tab, 17)
  tab.type(role(:field, "Battery"), "B · 4 strips")
  expect offers(tab, "B", "17–20") and has_drain(tab, 32)
}

test "a correction carries over to the next day, and one in a rehearsal doesn't" {
  set_time_limit(120s)
  tab = after_eleven()
  correct(tab, 1, "Strip 8")
  plan_next_day(tab)
  expect tab.has_text(css(".plan-row"), "20 strips, 8 covered already")
  expect tab.texts(css(".left")) == ["Strips left: 9–20"]
  tab.click("Batteries")
  expect tab.has_text(css(".plan-row:has([aria-label='Edit battery A'])"), "40% more drain")

  saved = tab.stored(:local, "flight-day")
  tab.click("Rehearse it")
  fly(tab, "Strip 13 (all of them)", 30)
  correct(tab, 1, "None")
  expect has_covered(tab, 8) and logged(tab) == ["none, landed early"]
  tab.click("Stop rehearsing")
  expect tab.stored(:local, "flight-day") == saved
}

test "the form opens on the strip that's recorded, and saving that changes nothing" {
  set_time_limit(120s)
  tab = come_back_after(after_first_landing("Strip 8", 20), 1m)
  saved = tab.stored(:local, "flight-day")
  open_correction(tab, 1, "Strip 3")
  for button in ["Cancel", "Correct flight 1"] { tab.click(button) }
  expect tab.texts(css("dialog option:checked")) == ["Strip 8"]
  tab.click("Save")
  expect tab.stored(:local, "flight-day") == saved and tab.is_disabled("Undo")
}

fn outcome(tab: BrowserTab, strip: Str) -> Text {
  tab.type("Last strip flown in full", strip)
  tab.texts(css(".outcome")).join("")
}

test "the form says which strips would be lost, and why one that was finished is among them" {
  set_time_limit(120s)
  tab = after_eleven()
  fly_for_real(tab, "Strip 20 (all of them)", 22)
  tab.click("Correct flight 1")
  expect outcome(tab, "Strip 11 (all of them)") == "The coverage stays as it is."
  expect outcome(tab, "Strip 8") == "No longer covered: strips 9–10."
  expect outcome(tab, "Strip 10")
    == "No longer covered: strip 10. Strip 10 was flown in full but isn't covered: its photos join "
      + "up only if the same flight finishes strip 11."
  tab.click("Save")
  expect has_covered(tab, 19) and tab.is_visible("Coming up: Paddock, strips 9–11.")
}

test "the form says which added strips would be covered, and which stay rejected" {
  set_time_limit(120s)
  tab = after_first_landing("Strip 8", 20)
  reject(tab, 7, 10)
  tab.click("Correct flight 1")
  expect outcome(tab, "Strip 11 (all of them)")
    == "Newly covered: strip 11. Rejected after this flight, so still not covered: strips 9–10."
  tab.click("Save")
  expect has_covered(tab, 7)
}

test "on a phone, the right flight is corrected, however the log is sorted" {
  set_time_limit(120s)
  tab = open_small_farm()
  tab.click("Rehearse it")
  fly(tab, "Strip 4", 66)
  fly(tab, "Strip 9", 45)
  tab.click("Left, %")
  tab.resize(360, 640)
  button = tab.bounding_box("Correct flight 1")
  expect button.x >= 0.0 and button.x + button.width <= 360.0

  open_correction(tab, 1, "Strip 5")
  form = tab.bounding_box(css("dialog"))
  expect form.x >= 0.0 and form.x + form.width <= 360.0
  expect not tab.overflows_horizontally(css("html"))
  tab.click("Save")
  expect logged(tab) == ["4–9, landed early", "1–5, landed early"]
}
