// What a real day leaves in the plan, for the next.
import test_tabs { css }
import ../steps {
  after_first_landing, between_days, come_back_after, fly_for_real, offers, plan_next_day, real_day,
  set_aside_or_bring_back,
}

with test_tabs

test "an unfinished survey carries on, with its warm battery, until it's started over" {
  tab = between_days()
  expect tab.texts(css(".plan-row small"))
    == ["600 × 800 m · 48.0 ha · 20 strips, 4 covered already"]

  tab.click("Start the day")
  expect tab.is_visible("Paddock, strips 4–13") and tab.is_disabled("Charge A")
  plan_next_day(tab)
  tab.click("Start the survey over")
  tab.click("Forget them")
  expect tab.texts(css(".plan-row small")) == ["600 × 800 m · 48.0 ha · 20 strips"]
}

test "a finished survey stays in the plan until it's started over" {
  set_time_limit(120s)
  tab = after_first_landing("Strip 11 (all of them)", 20)
  fly_for_real(tab, "Strip 20 (all of them)", 22)
  plan_next_day(tab)
  expect tab.texts(css(".figures dd")) == ["0", "48.0 ha", "–"]
  expect tab.has_text(css(".verdict"), "The survey is complete.")

  tab.click("Start the day")
  expect tab.texts(css(".reason")) == ["The survey was complete before this day began."]
  plan_next_day(tab)
  for button in ["Start the survey over", "Forget them"] { tab.click(button) }
  expect tab.texts(css(".verdict")) == ["Every strip fits in the light."]
}

test "editing the plan between days keeps a battery warm, and a field's coverage" {
  set_time_limit(120s)
  tab = between_days()
  for button in ["Edit Paddock", "Save", "Remove Paddock", "Put it back", "Batteries"] {
    tab.click(button)
  }

  for button in ["Edit battery A", "Save", "They're all full", "Remove battery A", "Put it back"] {
    tab.click(button)
  }

  tab.click("Start the day")
  expect tab.texts(css(".stage-words")) == ["Cooling, 15 min to go", "Full"]
  expect tab.is_visible("Paddock, strips 4–13")
}

test "the next day begins with the weather that was entered last" {
  tab = real_day()
  tab.click("Weather")
  tab.type("Wind speed m/s", "9")
  tab.type("Light until", "12:00")
  tab.click("Save")
  plan_next_day(tab)
  tab.click("Start the day")
  expect tab.texts(css(".step h2")) == ["Too windy to fly"]
  expect tab.texts(css(".progress")) == ["0 of 20 strips covered · light until 12:00"]
}

test "a warm battery that's set aside and entered again under its name is still warm" {
  set_time_limit(120s)
  var tab = after_first_landing("Strip 2", 20)
  set_aside_or_bring_back(tab, "A")
  plan_next_day(tab)
  tab = come_back_after(tab, 5m)
  tab.click("Batteries")
  for name in ["a", "C"] {
    tab.click("Add a battery")
    tab.type("Name", name)
    tab.type("Charge now %", "20")
    tab.click("Save")
  }

  tab.click("Start the day")
  expect tab.texts(css(".stage-words")) == ["Full", "Cooling, 10 min to go", "Cool"]
  expect tab.is_disabled("Charge a") and not tab.is_disabled("Charge C")
  expect offers(tab, "B", "2–11")
  tab = come_back_after(tab, 9m + 58s)
  expect tab.is_disabled("Charge a")
  tab = come_back_after(tab, 2s)
  expect not tab.is_disabled("Charge a")
}

test "a battery that's given the name of a removed one takes over its cooling, and no flights" {
  set_time_limit(120s)
  tab = after_first_landing("Strip 8", 20)
  plan_next_day(tab)
  for button in ["Batteries", "Remove battery A", "Edit battery B"] { tab.click(button) }
  tab.type("Name", "A")
  tab.click("Save")
  expect tab.texts(css(".plan-row small")) == ["20 min from full · 100% now"]
  tab.click("Start the day")
  expect tab.texts(css(".stage-words")) == ["Cooling, 15 min to go"]
}
