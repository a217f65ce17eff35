import test_tabs { BrowserTab, css, wait }
import ../steps { launch, open_plan, open_small_farm, rehearse, start_at, tick_checks }
import ../rules/helpers { paddock, small_farm }
import ../rules/plan { Battery, Field, Plan, Weather, Wind }

with test_tabs

fn headline(tab: BrowserTab) -> List<Text> { tab.texts(css(".step .eyebrow, .step h2")) }

test "the first offer shows its strips, its battery and where the charge goes" {
  tab = rehearse(small_farm)
  expect headline(tab) == ["Flight 1 · take battery A", "Paddock, strips 1–11"]
  expect tab.texts(css(".budget li"))
    == ["Out 5%", "Strips 63%", "Home 12%", "Reserve 20%", "Spare 0%"]
  expect tab.texts(css(".estimate")) == ["16 min in the air, home by 09:15."]
  expect tab.is_visible("Mission loaded: Paddock, strips 1–11, from the S end")
}

test "a launch needs every check" {
  tab = rehearse(small_farm)
  expect tab.is_disabled("Launch")
  tick_checks(tab)
  expect not tab.is_disabled("Launch")
  tab.click("The pad and the sky are clear")
  expect tab.is_disabled("Launch")
}

test "choosing another battery or field changes the flight, and starts the checks over" {
  small = Battery { id: 3, name: "C", minutes: 20, charge: 43 }
  orchard = Field { ..paddock, id: 2, name: "Orchard", width: 80, east: 20 }
  tab = rehearse(Plan {
    ..small_farm,
    fields: [paddock, orchard],
    batteries: small_farm.batteries + [small],
  })

  tick_checks(tab)
  tab.type("Battery", "C · 2 strips")
  expect headline(tab) == ["Flight 1 · take battery C", "Paddock, strips 1–2"]
  expect tab.is_disabled("Launch")
  tab.type("Field", "Orchard")
  expect headline(tab)[1] == "Orchard, strips 1–2"
}

test "a real day waits for the light, and shortens its offer as the light goes" {
  tab = open_small_farm()
  start_at(tab, 9 * 60 - 1)
  expect headline(tab)[1] == "Waiting for the light"
  expect tab.is_visible("The next flight should be at about 09:00, on battery A.")
  wait(61s)
  expect headline(tab)[1] == "Paddock, strips 1–11"

  // Ten minutes are enough for six strips, which take 60 + 405 + 82 seconds.
  tab.close()
  wait(5h + 49m + 58s)
  later = test_tabs.open_tab("/")
  expect headline(later)[1] == "Paddock, strips 1–6"
  wait(6m)
  expect headline(later)[1] == "Not enough light" and not later.is_visible("Launch")
}

test "no flight is offered in too much wind" {
  gale = Weather { ..small_farm.weather, wind: Wind { speed: 7, from: 0 } }
  tab = rehearse(Plan { ..small_farm, weather: gale })
  expect tab.is_visible("The wind is 7 m/s, and the limit is 6. Enter it again when it drops.")
}
