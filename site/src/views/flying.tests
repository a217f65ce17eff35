import test_tabs { BrowserTab, css, wait }
import ../steps {
  come_back_after, fly, has_covered, launch, open_plan, real_day, rehearse, report, start_at,
  tick_checks,
}
import ../rules/helpers { paddock, small_farm }
import ../rules/plan { Battery, Field, Plan, Weather, Wind }

with test_tabs

fn headline(tab: BrowserTab) -> List<Text> { tab.texts(css(".step .eyebrow, .step h2")) }

test "the first offer shows its strips, its battery and where the charge goes" {
  tab = rehearse(small_farm)
  expect headline(tab) == ["Flight 1 · take battery A", "Paddock, strips 1–11"]
  expect tab.texts(css(".budget li"))
    == ["Out 5%", "Strips 63%", "Home 12%", "Reserve 20%", "Spare 0%"]
  (strips, reserve) = (
    tab.bounding_box(css(".cell [data-part=Strips]")),
    tab.bounding_box(css(".cell [data-part=Reserve]")),
  )
  inside = tab.bounding_box(css(".cell")).width - 8.0
  expect strips.width.is_near(inside * 0.63, 1.0) and reserve.width.is_near(inside * 0.2, 1.0)
  expect tab.texts(css(".estimate")) == ["16 min in the air, home by 09:16."]
  expect tab.is_visible("Mission loaded: Paddock, strips 1–11, from the S end")
}

test "a launch needs every check" {
  tab = rehearse(small_farm)
  expect tab.is_disabled("Launch")
  tick_checks(tab)
  expect not tab.is_disabled("Launch")
  tab.click("The pad and the sky are clear")
  expect tab.is_disabled("Launch")
}

test "a landing needs every check too" {
  tab = rehearse(small_farm)
  launch(tab)
  tab.click("Skip to the landing")
  expect tab.is_disabled("Record the landing")
  tick_checks(tab)
  expect not tab.is_disabled("Record the landing")
}

test "the timeline's line is at the present" {
  tab = rehearse(small_farm)
  launch(tab)
  tab.click("Skip to the landing")
  (flight, line) = (
    tab.bounding_box(css(".bar.flying", text: "1")),
    tab.bounding_box(css(".lane:first-child .to-come")),
  )
  expect line.x.is_near(flight.x + flight.width, 1.0)
}

test "choosing another battery or field changes the flight, and starts the checks over" {
  small = Battery { id: 3, name: "C", minutes: 20, charge: 43 }
  orchard = Field { ..paddock, id: 2, name: "Orchard", width: 80, east: 20 }
  tab = rehearse(Plan {
    ..small_farm,
    fields: [paddock, orchard],
    batteries: small_farm.batteries + [small],
  })

  tick_checks(tab)
  tab.type("Battery", "C · 2 strips")
  expect headline(tab) == ["Flight 1 · take battery C", "Paddock, strips 1–2"]
  expect tab.is_disabled("Launch")
  tab.type("Field", "Orchard")
  expect headline(tab)[1] == "Orchard, strips 1–2"
}

test "the battery that's launched is the one that was chosen, and its reading is checked" {
  small = Battery { id: 3, name: "C", minutes: 20, charge: 43 }
  tab = rehearse(Plan { ..small_farm, batteries: small_farm.batteries + [small] })
  tab.type("Battery", "C · 2 strips")
  expect tab.is_visible("Battery C is locked in, and reads 43%")
  launch(tab)
  expect headline(tab) == ["Flight 1 · battery C · in the air", "Paddock, strips 1–2"]
}

test "a real day waits for the light, and shortens its offer as the light goes" {
  tab = real_day(minute: 9 * 60 - 1)
  expect headline(tab)[1] == "Waiting for the light"
  expect tab.is_visible("The next flight should be at about 09:00, on battery A.")
  wait(61s)
  expect headline(tab)[1] == "Paddock, strips 1–11"

  // Ten minutes are enough for six strips, which take 60 + 405 + 82 seconds.
  later = come_back_after(tab, 5h + 49m + 58s)
  expect headline(later)[1] == "Paddock, strips 1–6"
  wait(6m)
  expect headline(later)[1] == "Not enough light" and not later.is_visible("Launch")
}

test "no flight is offered in too much wind" {
  gale = Weather { ..small_farm.weather, wind: Wind { speed: 7, from: 0 } }
  tab = rehearse(Plan { ..small_farm, weather: gale })
  expect tab.is_visible("The wind is 7 m/s, and the limit is 6. Enter it again when it drops.")
}

test "a rehearsal flies the route, and stops with the landing filled in" {
  set_time_limit(120s)
  tab = rehearse(small_farm)
  launch(tab)
  expect tab.texts(css(".step dd")) == ["Flying out", "09:16"]

  // The worst point is the far end of strip 11, which is 12% from home.
  expect tab.is_visible("From the worst point, it needs 32% to come home with its reserve.")
  wait(3s)
  expect tab.texts(css(".step dd"))[0] == "On strip 4"
  wait(20s)
  expect tab.texts(css("h1 time")) == ["09:15"] and tab.value("Charge left %") == "21"
  expect tab.is_visible("Paddock will resume at strip 11.")
  tick_checks(tab)
  tab.click("Record the landing")
  expect headline(tab) == ["Flight 2 · take battery B", "Paddock, strips 11–20"]
  expect tab.is_visible("Resume at strip 11, as the overlap. New ground begins at strip 12.")
}

test "after an early landing, the page says which strip to resume" {
  tab = rehearse(small_farm)
  launch(tab)
  wait(3s)
  tab.click("Land early")
  wait(20s)
  tick_checks(tab)
  tab.click("Record the landing")
  expect tab.texts(css(".resume"))
    == ["Resume at strip 3, as the overlap. Strip 4 wasn't finished, so it's flown again in full."]
  expect has_covered(tab, 3)
  expect tab.count(css(".strip[data-mark=covered]")) == 3
  expect tab.attribute(css(".strip:nth-of-type(5)"), "data-mark") == "interrupted"
  expect tab.texts(css(".start")) == ["Strip 3"]
}

test "a heavy flight shortens the next, and the page says by how much" {
  tab = rehearse(small_farm)
  fly(tab, "Strip 4", 50)
  expect headline(tab)[1] == "Paddock, strips 4–9"
  expect tab.has_text(
    css(".estimate"),
    "Revised for 49% more drain than rated: 6 strips in place of 10.",
  )
}

test "a flight that hovered doesn't shorten the next" {
  tab = rehearse(small_farm)
  launch(tab)
  tab.click("Land early")
  tab.click("It hovered or made a detour, so don't learn from it")
  report(tab, "Strip 4", 50)
  expect headline(tab)[1] == "Paddock, strips 4–13"
}

test "a real landing assumes nothing, and isn't recorded until it's complete and possible" {
  tab = open_plan(Plan {
    ..small_farm,
    batteries: [Battery { id: 1, name: "A", minutes: 20, charge: 80 }],
  })

  start_at(tab, 10 * 60)
  launch(tab)
  tab.click("It has landed")
  expect tab.value("Last strip flown in full") == "" and tab.value("Charge left %") == ""
  tab.type("Charge left %", "12")
  tick_checks(tab)
  expect tab.is_disabled("Record the landing") and tab.is_visible("That's into the 20% reserve.")
  tab.type("Last strip flown in full", "None")
  expect tab.is_visible("Paddock will start again at strip 1.")
  expect not tab.is_disabled("Record the landing")
  for charge in ["", "101", "lots", "81"] {
    tab.type("Charge left %", charge)
    expect tab.is_disabled("Record the landing")
    expect tab.has_text(css("form [role=alert]"), "It has to be a whole number from 0 to 80.")
  }

  expect tab.is_visible("It took off with only 80%.")
}

test "a real flight outlasts a reload, and is overdue once its time is up" {
  var tab = real_day()
  launch(tab)
  tab = come_back_after(tab, 15m)
  overdue = "It's overdue, and may be using its reserve. Bring it home."
  expect tab.texts(css(".step dd")) == ["Coming home", "10:16"] and not tab.is_visible(overdue)
  wait(1m)
  expect tab.is_visible(overdue)
}

fn center(tab: BrowserTab, selector: Str) -> (F64, F64) {
  box = tab.bounding_box(css(selector))
  (box.x + box.width / 2.0, box.y + box.height / 2.0)
}

test "halfway along a strip, the aircraft is drawn over the middle of that strip" {
  var tab = open_plan(Plan {
    ..small_farm,
    fields: [Field { ..paddock, heading: 90, east: 600, north: -380 }],
  })

  start_at(tab, 10 * 60)
  launch(tab)

  // The trip out takes 60 seconds, two strips with their turns 138, and half of the third 30.
  tab = come_back_after(tab, 228s)
  (aircraft, strip) = (center(tab, ".aircraft"), center(tab, ".strip:nth-of-type(4)"))
  expect aircraft.0.is_near(strip.0, 2.0) and aircraft.1.is_near(strip.1, 2.0)

  // The field lies to the east and the south of the pad.
  expect strip.0 > center(tab, ".pad").0 and strip.1 > center(tab, ".pad").1
}

test "a flight of 16 minutes at 10:00 is home by 10:16" {
  tab = real_day()
  expect tab.texts(css(".estimate")) == ["16 min in the air, home by 10:16."]
}

test "at any second, \"home by\" is the first whole minute that the flight is home by" {
  set_time_limit(120s)
  tab = real_day()

  // The flight takes 954 seconds.
  for second in 0..60 {
    expect tab.has_text(css(".estimate"), "home by 10:{(second + 954).ceil_div(60)}.")
    wait(1s)
  }

  launch(tab)
  expect tab.texts(css(".step dt, .step dd"))[2..] == ["Home by", "10:17"]
}
