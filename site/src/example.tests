// The example in README.md, step by step. If this has to change, so does that.
import test_tabs { css, open_tab, wait }
import ./steps { cards, launch, outlook, report, tick_checks }

with test_tabs

test "the README's example goes just as it's shown" {
  set_time_limit(120s)
  tab = open_tab("/")
  expect outlook(tab) == ["6", "115.9 ha", "12:17"]

  headline = css("h1 time, .step .eyebrow, .step h2")
  tab.click("Rehearse it")
  expect tab.texts(headline) == ["10:00", "Flight 1 · take battery A", "Long Acre, strips 1–12"]
  expect tab.count(css(".checklist label")) == 5

  launch(tab)
  if each(true, false) { wait(15s) } else { tab.click("Skip to the landing") }
  expect tab.count(css(".checklist label")) == 3
  report(tab, "Strip 9", 30)
  expect cards(tab)[..2] == ["30%", "Cooling, 12 min to go"]
  expect tab.texts(headline) == ["10:21", "Flight 2 · take battery B", "Long Acre, strips 9–19"]
  expect tab.texts(css(".resume"))
    == ["Resume at strip 9, as the overlap. Strip 10 wasn't finished, so it's flown again in full."]
  expect tab.has_text(
    css(".estimate"),
    "Revised for 8% more drain than rated: 11 strips in place of 12.",
  )

  launch(tab)
  tab.click("Skip to the landing")
  tick_checks(tab)
  tab.click("Record the landing")
  expect tab.texts(css("h1 time, .chores li"))
    == ["10:42", "Check by hand that battery A is cool, then put it on charge."]
  tab.click("Charge A")

  tab.click("Play out the rest")
  expect tab.texts(css(".figures dd"))[1] == "9" and tab.is_visible("Every strip is covered.")
}
