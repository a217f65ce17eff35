import test_tabs { css, role }
import ../steps { enter, launch, open_small_farm }

with test_tabs

test "a wind that's refused says what's accepted" {
  tab = open_small_farm()
  tab.click("Weather")
  enter(tab, "Wind speed m/s", each("3.5", "41"))
  expect tab.has_text(role(:alert), "has to be a whole number from 0 to 40.")
  expect tab.is_visible("calm")
}

table bounds(label: Str) -> (Int, Int) {
  "Length of a strip m" or "Width across strips m" => (10, 3000)
  "Middle, east of pad m" or "Middle, north of pad m" => (-5000, 5000)
  "Bearing of strips °" or "Wind from °" => (0, 359)
  "Full to empty in min" or "Cooling time min" or "Full charge takes min" => (1, 240)
  "Wind speed m/s"                       => (0, 40)
  "Airspeed m/s"                         => (3, 30)
  "Strip spacing m"                      => (5, 200)
  "Reserve %"                            => (5, 60)
  "Charger has bays"                     => (0, 12)
  else                                   => (0, 100)
}

test "in every form, each number that's refused says what's accepted, and that is accepted" {
  set_time_limit(120s)
  tab = open_small_farm()
  way = each(
    "Edit Paddock",
    "Batteries, Edit battery A",
    "Weather",
    "Gear",
    "Rehearse it, Weather",
    "Rehearse it, Correct battery A",
    "Rehearse it, Launch, Land early",
  )

  for button in way.split_text(", ") {
    if button == "Launch" { launch(tab) } else { tab.click(button) }
  }

  labels = tab.texts(css("label:has(input:not([type=checkbox], [maxlength]))"))
  expect not labels.is_empty()
  for label in labels {
    (low, high) = bounds(label)
    accepted = "has to be a whole number from {low.with_commas()} to {high.with_commas()}."
    for text in ["{low - 1}", "{high + 1}", "{low}.5", "lots"] {
      enter(tab, label, text)
      expect tab.screen().contains(accepted) and not tab.screen().contains("isn't valid")
    }

    for number in [low, high] {
      tab.type(label, number.with_commas())
      tab.press("tab")
      expect tab.count(css("input:invalid")) == 0 and not tab.screen().contains(accepted)
    }
  }
}
