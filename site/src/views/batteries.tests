// What the page remembers of each battery, from one flight and one day to the next.
import test_tabs { BrowserTab, css }
import ../steps { after_first_landing, come_back_after, plan_next_day }

with test_tabs

fn offers(tab: BrowserTab, battery: Str, strips: Str) -> Bool {
  tab.has_text(css(".step .eyebrow"), "take battery {battery}")
    and tab.texts(css(".step h2")) == ["Paddock, strips {strips}"]
}

test "a heavy flight shortens the next day's flights, and a rehearsal's, whatever the date" {
  var tab = after_first_landing("Strip 8", 20)
  expect offers(tab, "B", "8–13")
  plan_next_day(tab)
  if each(false, true) { tab = come_back_after(tab, 24h) }
  tab.click(each("Start the day", "Rehearse it"))
  expect offers(tab, "B", "8–13")
  expect tab.has_text(css(".estimate"), "Revised for 40% more drain than rated")
}
