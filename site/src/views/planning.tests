import test_tabs { BrowserTab, css, open_tab, wait }
import ../rules/helpers { begun_farm, paddock, small_farm }
import ../rules/plan { Field, Plan }
import ../steps {
  enter, has_covered, open_plan, open_small_farm, outlook, plan_next_day, wait_until,
}

with test_tabs

// How many strips there are for each entry of the legend.
fn count_marks(tab: BrowserTab) -> List<Int> {
  tab.texts(css(".map-key li")).map(entry => {
    mark = tab.attribute(css(".map-key li", text: entry), "data-mark") else panic("no mark")
    tab.count(css(".strip[data-mark={mark}]"))
  })
}

test "the map tells strips that are covered or rejected from those that are planned" {
  tab = open_plan(begun_farm(11, [5, 6, 7]))
  expect tab.texts(css(".map-key li"))
    == ["Covered", "Rejected", "Planned", "Overlap", "Won't be flown"]
  expect count_marks(tab) == [8, 3, 9, 0, 0]

  tab.click("Weather")
  enter(tab, "Wind speed m/s", "7")
  expect count_marks(tab) == [8, 3, 0, 0, 9]
}

test "each entry for the gear is saved, and one that's out of range isn't" {
  tab = open_small_farm()
  tab.click("Gear")
  entries = [
    ("Airspeed m/s", "12"), ("Strip spacing m", "80"), ("Reserve %", "25"),
    ("Cooling time min", "30"), ("Full charge takes min", "70"), ("Charger has bays", "3"),
  ]

  for (label, text) in entries { enter(tab, label, text) }
  enter(tab, "Reserve %", "0")
  tab.reload()
  tab.click("Gear")
  for (label, text) in entries { expect tab.value(label) == text }
  expect tab.count(css(".strip")) == 10
}

test "a new field joins the map and the forecast" {
  tab = open_small_farm()
  tab.click("Add a field")
  tab.type("Name", " Orchard ")
  tab.type("Length of a strip m", "200")
  tab.type("Width across strips m", "90")
  tab.type("Middle, east of pad m", "-150")
  tab.click("Save")
  expect tab.texts(css(".plan-row small"))
    == ["600 × 800 m · 48.0 ha · 20 strips", "200 × 90 m · 1.8 ha · 3 strips"]
  expect tab.texts(css(".field-name")) == ["Paddock", "Orchard"]
  expect outlook(tab)[..2] == ["3", "49.8 ha"]
}

test "a field isn't saved with a blank or taken name, or a missing or impossible size" {
  tab = open_small_farm()
  tab.click("Add a field")
  expect tab.is_disabled("Save")
  tab.type("Name", "paddock ")
  expect tab.is_disabled("Save") and tab.is_visible("Another one has that name.")
  tab.type("Name", "Orchard")
  for length in ["", "9", "long"] {
    tab.type("Length of a strip m", length)
    tab.click("Save")
    expect tab.count(css("dialog")) == 1
  }

  tab.click("Cancel")
  expect tab.texts(css(".field-name")) == ["Paddock"]
}

test "editing a field changes it in place, unless that's canceled" {
  tab = open_small_farm()
  for (width, button) in [("400", "Save"), ("120", "Cancel")] {
    tab.click("Edit Paddock")
    tab.type("Width across strips m", width)
    tab.click(button)
    expect tab.texts(css(".plan-row small")) == ["600 × 400 m · 24.0 ha · 10 strips"]
  }
}

test "a removed field can be put back where it was" {
  tab = open_tab("/")
  tab.click("Remove Mill Field")
  expect tab.texts(css(".plan-row b")) == ["Long Acre", "Brook Meadow", "Church Piece"]
  tab.click("Put it back")
  expect tab.texts(css(".plan-row b"))
    == ["Long Acre", "Mill Field", "Brook Meadow", "Church Piece"]
}

test "a field that's put back after the day has begun waits for the next plan" {
  orchard = Field { ..paddock, id: 2, name: "Orchard", width: 80, east: -200 }
  tab = open_plan(Plan { ..small_farm, fields: [paddock, orchard] })

  // The notice with the button would be gone after a wait.
  wait_until(10 * 60)
  for button in ["Remove Orchard", "Start the day", "Put it back"] { tab.click(button) }
  expect has_covered(tab, 0) and tab.texts(css(".field-name")) == ["Paddock"]
  plan_next_day(tab)
  expect tab.texts(css(".plan-row b")) == ["Paddock", "Orchard"]
}

test "a plan with no fields or no batteries says what's missing" {
  tab = open_small_farm()
  tab.click("Batteries")
  tab.click("Remove battery A")
  tab.click("Remove battery B")
  expect tab.is_visible("Add a battery to see the flights.")
  tab.click("Fields")
  tab.click("Remove Paddock")
  expect tab.is_visible("Add a field to see its flights.")
}

test "a battery can be added part charged, and marked as full" {
  tab = open_small_farm()
  tab.click("Batteries")
  tab.click("Add a battery")
  tab.type("Name", "Big")
  tab.type("Full to empty in min", "45")
  tab.type("Charge now %", "30")
  tab.click("Save")
  expect tab.texts(css(".plan-row small"))[2] == "45 min from full · 30% now"
  tab.click("They're all full")
  expect outlook(tab)[0] == "1"
}

test "each battery that's added is one of its own" {
  tab = open_small_farm()
  tab.click("Batteries")
  for name in ["C", "D"] {
    tab.click("Add a battery")
    tab.type("Name", name)
    tab.click("Save")
  }

  expect tab.texts(css(".plan-row b")) == ["Battery A", "Battery B", "Battery C", "Battery D"]
}

test "a dragged field is saved where it's let go, and not before" {
  tab = open_small_farm()
  box = tab.bounding_box(css(".grip"))
  saved = tab.stored(:local, "flight-day")

  // The field is 800 m wide and 600 m long, so this is 200 m east and 150 m south.
  tab.point_at(css(".grip"), box.width / 2.0, box.height / 2.0)
  tab.pointer_down()
  tab.point_at(css(".grip"), box.width * 0.75, box.height * 0.75)
  expect tab.stored(:local, "flight-day") == saved
  tab.pointer_up()
  tab.click("Edit Paddock")
  expect tab.value("Middle, east of pad m") == "580"
    and tab.value("Middle, north of pad m") == "450"
}

test "a finger moves a field only if it rests there first, since a swipe is for scrolling" {
  tab = open_small_farm()
  tab.resize(390, 800)
  box = tab.bounding_box(css(".grip"))
  (rest, north) = each((0s, "600"), (1s, "900"))

  // The field is 600 m long, so this is 300 m north.
  tab.finger_down(css(".grip"), box.width / 2.0, box.height * 0.75)
  wait(rest)
  tab.finger_move(css(".grip"), box.width / 2.0, box.height * 0.25)
  tab.finger_up()
  tab.click("Edit Paddock")
  expect tab.value("Middle, north of pad m") == north
}

test "a drag that's interrupted leaves the field where it was" {
  tab = open_small_farm()
  before = tab.attribute(css(".grip"), "points")
  tab.finger_down(css(".grip"), 100.0, 100.0)
  wait(1s)
  tab.finger_move(css(".grip"), 160.0, 100.0)
  expect tab.attribute(css(".grip"), "points") != before
  tab.cancel_touch()
  expect tab.attribute(css(".grip"), "points") == before
}

test "the fields are flown in the order that they're put in" {
  tab = open_tab("/")
  tab.press_in("Move Mill Field", "space")
  tab.press("up")
  tab.press("space")
  tab.click("Rehearse it")
  expect tab.has_text(css(".step h2"), "Mill Field")
}

test "a bar's place on the timeline is its time" {
  tab = open_small_farm()
  (track, bar) = (
    tab.bounding_box(css(".lane:first-child .track")),
    tab.bounding_box(css(".bar.flying", text: "2")),
  )
  pixels_per_second = track.width / 3600.0
  expect (bar.x - track.x).is_near(1134.0 * pixels_per_second, 1.0)
  expect bar.width.is_near(888.0 * pixels_per_second, 1.0)
  expect tab.texts(css(".hours span")) == ["09:00", "10:00"]
}

test "the scale bar is as long as it says" {
  tab = open_small_farm()
  (bar, field) = (tab.bounding_box(css(".scale path")), tab.bounding_box(css(".grip")))
  expect tab.texts(css(".scale text")) == ["250 m"]
  expect bar.width.is_near(field.width * 250.0 / 800.0, 3.0)
}

test "a battery or a field isn't put back if its name has been given to another" {
  tab = open_small_farm()
  (part, remove, add, name, rows) = each(
    ("Batteries", "Remove battery A", "Add a battery", "a", "Battery B, Battery a"),
    ("Fields", "Remove Paddock", "Add a field", "paddock", "paddock"),
  )

  for button in [part, remove, add] { tab.click(button) }
  tab.type("Name", name)
  tab.click("Save")
  tab.click("Put it back")
  expect tab.texts(css(".plan-row b")).join(", ") == rows
  expect tab.is_visible("Another one has that name now.")
}

test "the rotation's times can be read without a mouse" {
  tab = open_small_farm()
  tab.press_in("List the times", "enter")
  expect tab.texts(css(".times li")) == [
    "Flight 1, 09:00–09:15", "Cooling, 09:15–09:30", "Charging, 09:30–10:10",
    "Flight 2, 09:18–09:33", "Cooling, 09:33–09:48",
  ]
}
