import test_tabs { role }
import ../steps { enter, open_small_farm }

with test_tabs

test "a wind that's refused says what's accepted" {
  tab = open_small_farm()
  tab.click("Weather")
  enter(tab, "Wind speed m/s", each("3.5", "41"))
  expect tab.has_text(role(:alert), "has to be a whole number from 0 to 40.")
  expect tab.is_visible("calm")
}
