import test_tabs { css, open_tab }
import ../rules/helpers { small_farm }
import ../steps { fly, rehearse, report, tick_checks }

with test_tabs

test "new weather revises the offer, and starts the checks over" {
  tab = rehearse(small_farm)
  tick_checks(tab)
  tab.click("Weather")
  tab.type("Wind speed m/s", "6")
  tab.type("Wind from °", "270")
  tab.click("Save")

  // Each strip now takes 75 seconds. Nine take 6% out, 62% over the field and 17% home.
  expect tab.texts(css(".step h2")) == ["Paddock, strips 1–8"] and tab.is_disabled("Launch")
}

test "weather that's canceled or unreadable isn't saved" {
  tab = rehearse(small_farm)
  tab.click("Weather")
  tab.type("Wind speed m/s", "gusty")
  tab.click("Save")
  tab.type("Wind speed m/s", "9")
  tab.click("Cancel")
  expect tab.texts(css(".wind-words")) == ["calm"]
}

test "a mistyped landing can be undone and entered again" {
  tab = rehearse(small_farm)
  expect tab.is_disabled("Undo")
  fly(tab, "Strip 11 (all of them)", 2)
  tab.click("Undo")
  expect tab.is_visible("Undid the landing.") and tab.count(css(".strip[data-mark=covered]")) == 0
  report(tab, "Strip 10", 31)
  expect tab.texts(css(".step h2")) == ["Paddock, strips 10–19"]
}

test "Undo can't take back what another tab has recorded" {
  first = rehearse(small_farm)
  fly(first, "Strip 4", 66)
  expect not first.is_disabled("Undo")
  fly(open_tab("/"), "Strip 6", 66)
  expect first.is_disabled("Undo")
}
