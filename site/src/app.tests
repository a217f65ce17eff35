import test_tabs { BrowserTab, css, open_tab }
import ./rules/example
import ./rules/plan { Battery, Field, Gear, Light, Plan, Weather }
import ./steps {
  come_back_after, has_covered, land, launch, offers, open_plan, open_small_farm, real_day,
  tick_checks,
}

with test_tabs

test "a first visit shows an example farm, with every strip planned" {
  tab = open_tab("/")
  expect tab.texts(css(".field-name"))
    == ["Long Acre", "Mill Field", "Brook Meadow", "Church Piece"]
  expect tab.count(css(".strip")) == 22 + 22 + 10 + 16
  expect tab.count(css(".strip[data-mark=unflown]")) == 0
  expect tab.is_visible("Every strip fits in the light.")
}

test "the timeline has a lane for each battery, and a bar for each flight" {
  tab = open_tab("/")
  expect tab.texts(css(".lane:has(.track) b")) == ["A", "B", "C"]
  expect tab.texts(css(".bar.flying")).sorted() == ["1", "2", "3", "4", "5", "6"]
}

test "a large farm is planned, flown and summed up" {
  set_time_limit(120s)
  fields = List.filled_by(16, id => {
    (east, north) = (id % 4 * 800 - 1200, id / 4 * 800 - 1200)
    Field { id, name: "Field {id}", length: 500, width: 700, heading: 0, east, north }
  })

  tab = open_plan(Plan {
    fields,
    batteries: List.filled_by(10, id => Battery { id, name: "{id}", minutes: 30, charge: 100 }),
    gear: Gear { ..example.farm.gear, spacing: 10, bays: 6 },
    weather: Weather { ..example.farm.weather, light: Light { from: 5 * 60, until: 21 * 60 } },
  })

  expect tab.count(css(".strip")) == 16 * 70
  tab.click("Rehearse it")
  launch(tab)
  tab.click("Play out the rest")
  expect tab.count(css(".standing")) == 16
}

test "a day that was left open overnight offers nothing the next morning" {
  tab = real_day()
  morning = come_back_after(tab, 24h)
  expect morning.is_visible("This day was begun on an earlier date. End it, and plan the next.")
}

test "with no connection, the page opens as it was, and a landing can be recorded" {
  set_time_limit(120s)
  tab = real_day()
  launch(tab)
  tab.set_network(:offline)
  tab.reload()
  expect tab.texts(css(".step .eyebrow")) == ["Flight 1 · battery A · in the air"]
  land(tab, "Strip 11 (all of them)", 20)
  tab.reload()
  expect has_covered(tab, 11) and offers(tab, "B", "11–20")
}

fn fits(tab: BrowserTab) -> Bool { not tab.overflows_horizontally(css("html")) }

test "every screen fits a phone, and the next step stays in sight" {
  tab = open_tab("/")
  tab.resize(360, 640)
  expect fits(tab)
  tab.click("Rehearse it")
  expect fits(tab) and tab.bounding_box(css("h1")).y >= 0.0
  launch(tab)
  expect fits(tab) and tab.bounding_box(css(".step h2")).y >= 0.0
  tab.click("Land early")
  tick_checks(tab)
  tab.click("Record the landing")
  expect fits(tab) and tab.bounding_box(css(".step h2")).y >= 0.0
  tab.click("Play out the rest")
  expect fits(tab)
}

test "random steps break nothing" {
  set_time_limit(120s)
  tab = open_tab("/")
  tab.click(each("Gear", "Rehearse it", "Start the day"))
  tab.run_random_steps(40)
}

test "on every screen, what a tooltip says can be had without a mouse" {
  set_time_limit(120s)
  tab = open_tab("/")
  for next in ["Rehearse it", "Play out the rest", "Back to the plan"] {
    // A button takes the focus, and the log gives the strips that the diagram's tips do.
    bars = tab.count(css(".bar"))
    expect tab.count(css("[data-tip]:not(button, .diagram *)")) == bars
    expect tab.count(css(".times li")) == bars
    tab.click(next)
  }
}

// A select that cuts its text off doesn't count as overflowing, so this goes by its width. A
// character takes about 6 pixels, and the padding and the arrow 44.
fn has_room_for(tab: BrowserTab, select: Str, text: Str) -> Bool {
  tab.bounding_box(select).width >= F64(text.char_count() * 6 + 44)
}

test "on a phone, the landing form shows all of the strip that's chosen" {
  tab = open_small_farm()
  tab.resize(360, 640)
  tab.click("Rehearse it")
  launch(tab)
  tab.click("Skip to the landing")
  expect has_room_for(tab, "Last strip flown in full", "Strip 600 (all of them)")
}

test "on a phone, every list has room for what's chosen in it, even with the longest names" {
  set_time_limit(120s)
  name = "A name that's 24 letters"
  tab = open_plan(Plan {
    ..example.farm,
    fields: [Field { ..example.farm.fields[0], name }],
    batteries: [Battery { ..example.farm.batteries[0], name }],
  })

  tab.resize(360, 640)
  for button in ["Weather", "Rehearse it", "Launch", "Skip to the landing"] {
    if button == "Launch" { launch(tab) } else { tab.click(button) }
    for chosen in tab.texts(css("option:checked")) {
      for label in tab.texts(css("label:has(select)", showing: chosen)) {
        expect has_room_for(tab, css("label", text: label), chosen)
      }
    }
  }
}
