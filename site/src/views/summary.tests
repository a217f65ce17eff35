import test_tabs { BrowserTab, css }
import ../rules/helpers { small_farm }
import ../steps { after_first_landing, fly, has_covered, launch, real_day, rehearse }

with test_tabs

// Two flights that were both cut short, and that cover strips 1 to 9 between them.
fn broken_day() -> BrowserTab {
  tab = rehearse(small_farm)
  fly(tab, "Strip 4", 66)
  fly(tab, "Strip 9", 45)
  tab.click("End the day")
  tab
}

test "the day ends with what was covered, and where to resume" {
  tab = broken_day()

  // Each flight was skipped to its planned landing, after 954 and 846 seconds.
  expect tab.texts(css(".figures dd")) == ["21.6 ha", "2", "30 min"]
  expect tab.texts(css(".verdict")) == ["Still to fly: 11 of 20 strips."]
  expect tab.texts(css(".standing")) == ["9 of 20. Resume at strip 9"]
}

test "the diagram marks each strip, and puts each flight under its own strips" {
  tab = broken_day()
  marks =
    [3, 4, 5, 9, 10, 11].map(n => tab.attribute(css(".cells :nth-child({n})"), "data-mark") else "")
  expect marks == ["covered", "overlapped", "covered", "covered", "interrupted", "unflown"]

  bar = tab.bounding_box(css(".finished", text: "2"))
  (first, last) =
    (tab.bounding_box(css(".cells :nth-child(4)")), tab.bounding_box(css(".cells :nth-child(9)")))
  expect bar.x.is_near(first.x, 1.0) and (bar.x + bar.width).is_near(last.x + last.width, 1.0)
}

test "a day that was ended too soon can be taken up again, even after a reload" {
  tab = broken_day()
  tab.reload()
  tab.click("Back to flying")
  expect has_covered(tab, 9)
}

test "a rehearsal can be played out, and leaves the plan as it was" {
  tab = rehearse(small_farm)
  launch(tab)
  tab.click("Play out the rest")
  expect tab.texts(css(".standing")) == ["Complete, 20 strips"]
  tab.click("Back to the plan")
  expect tab.texts(css(".figures dd")) == ["2", "48.0 ha", "09:33"]
}

test "a real day can't be played out, or ended with the aircraft in the air" {
  tab = real_day()
  expect not tab.is_visible("Play out the rest") and not tab.is_disabled("End the day")
  launch(tab)
  expect tab.is_disabled("End the day")
}

test "a real day is cleared only once that's confirmed" {
  tab = real_day()
  tab.click("End the day")
  expect tab.texts(css(".standing")) == ["None of 20 strips"]
  tab.click("Plan the next day")
  expect tab.has_text(css("dialog"), "still counts toward the estimates")
  tab.click("Cancel")
  tab.click("Plan the next day")
  tab.click("Clear and plan")
  expect tab.is_visible("Plan the day")
}

test "the log lists each flight as it was reported" {
  tab = broken_day()
  expect tab.texts(css("tbody td")) == [
    "1", "09:00–09:15", "Paddock", "1–4, landed early", "A", "34", "66",
    "2", "09:18–09:33", "Paddock", "4–9, landed early", "B", "55", "45",
  ]
}

test "the printed log has each heading over its column, and no buttons" {
  set_time_limit(120s)
  tab = after_first_landing("Strip 11 (all of them)", 20)
  if each(true, false) { tab.click("End the day") }
  tab.resize(each(390, 718), 1000)
  expect tab.texts(css("button:not(th *), th svg")) != []
  tab.set_printing(true)
  expect tab.texts(css("th"))
    == ["Flight", "Time", "Field", "Strips finished", "Battery", "Used, %", "Left, %"]
  expect tab.texts(css("tbody td")) == ["1", "10:00–10:00", "Paddock", "1–11", "A", "80", "20"]

  (headings, cells) = (tab.bounding_boxes(css("th")), tab.bounding_boxes(css("tbody td")))
  for at, cell in cells {
    expect headings[at].x.is_near(cell.x, 1.0) and headings[at].width.is_near(cell.width, 1.0)
    expect headings[at].y < cell.y
  }

  expect tab.texts(css("button:not(th *), th svg")) == []
}
