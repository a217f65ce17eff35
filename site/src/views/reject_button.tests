// Strips are rejected, and flown again.
import test_tabs { BrowserTab, css, role }
import ../rules/helpers { begun_farm, paddock }
import ../rules/plan { Field, Plan }
import ../steps {
  after_eleven, cards, come_back_after, enter, fly_for_real, give_reading, has_covered, launch,
  offers, open_plan, plan_next_day, rehearse, reject, rejected_on_map, report, start_at,
}

with test_tabs

test "rejected strips are flown again, with an overlap on both sides" {
  set_time_limit(120s)
  var tab = after_eleven()
  reject(tab, 5, 7)
  expect has_covered(tab, 8) and tab.texts(css("tbody td"))[3] == "1–11"
  expect cards(tab)[..2] == ["20%", "Cooling, 15 min to go"]

  // That's 47% in all.
  expect offers(tab, "B", "4–8")
  expect tab.texts(css(".budget li"))[3..] == ["Reserve 20%", "Spare 33%"]
  expect tab.texts(css(".resume")) == ["Flown again: strips 5–7. Overlap: strips 4, 8."]

  fly_for_real(tab, "Strip 8 (all of them)", 55)
  expect has_covered(tab, 11) and tab.count(css(".unjoined")) == 0
  tab = come_back_after(tab, 15m)
  give_reading(tab, "B", 100)
  expect offers(tab, "B", "11–20")
}

test "nothing is rejected during a flight, and a strip that doesn't join up is flown again" {
  set_time_limit(120s)
  var tab = after_eleven()
  reject(tab, 5, 7)
  launch(tab)
  expect tab.is_disabled("Reject strips")
  tab.click("It has landed")
  expect tab.is_disabled("Reject strips")

  why = "Strip 7 was flown in full but isn't covered: its photos join up only if the same flight "
    + "finishes strip 8."
  tab.type("Last strip flown in full", "Strip 7")
  expect tab.texts(css(".outcome")) == ["{why} Paddock will resume at strip 6."]
  report(tab, "Strip 7", 65)
  expect tab.texts(css(".unjoined")) == [why]
  expect has_covered(tab, 10) and not tab.is_disabled("Reject strips")

  tab = come_back_after(tab, 15m)
  expect offers(tab, "B", "6–8")
}

test "a flight stops short of a strip that it couldn't join up" {
  tab = after_eleven()
  reject(tab, 5, 7)
  give_reading(tab, "B", 60)
  expect offers(tab, "B", "4–6")
}

test "a low battery is recommended for a run that it finishes, and otherwise may fly the next" {
  tab = after_eleven()
  reject(tab, 5, 5)
  give_reading(tab, "B", 55)
  expect offers(tab, "B", "4–6")
  give_reading(tab, "B", 54)
  expect tab.texts(css(".step h2")) == ["No battery is ready"]
  tab.click("Make a short flight now")
  expect offers(tab, "B", "11–12")
}

test "gaps share a flight only if they're close" {
  set_time_limit(120s)
  (ranges, covered, offered) = each<(List<(Int, Int)>, Int, Text)>(
    ([(3, 3), (6, 6)], 9, "2–7"),
    ([(3, 3), (7, 7)], 9, "2–4"),
    ([(1, 1)], 10, "1–2"),
    ([(8, 8)], 10, "7–9"),
    ([(9, 9)], 10, "8–17"),
    ([(10, 14)], 9, "9–18"),
  )

  tab = after_eleven()
  for (first, last) in ranges { reject(tab, first, last) }
  expect has_covered(tab, covered) and offers(tab, "B", offered)
}

test "the launch card says which strips are flown again, which are overlap and which are new" {
  (reached, rejected, note) = each<(Size, List<Size>, Text)>(
    (11, [1], "Flown again: strip 1. Overlap: strip 2."),
    (11, [9], "Flown again: strip 9. Overlap: strips 8, 10–11. New ground begins at strip 12."),
    (2, [1, 2], "Flown again: strips 1–2. New ground begins at strip 3."),
  )

  expect rehearse(begun_farm(reached, rejected)).texts(css(".resume")) == [note]
}

test "a landing finishes a field only if it leaves no gap" {
  (rejected, outcome) = each<(List<Size>, Text)>(
    ([5], "That finishes Paddock."),
    ([5, 15], "Paddock will resume at strip 14."),
  )

  tab = rehearse(begun_farm(20, rejected))
  launch(tab)
  tab.click("Skip to the landing")
  expect tab.texts(css(".outcome")) == [outcome]
}

test "a range that's refused says why, and changes nothing" {
  set_time_limit(120s)
  tab = after_eleven()
  saved = tab.stored(:local, "flight-day")
  outside = "That's outside the field, whose strips are from 1 to 20."
  for (first, last, reason) in [
    (7, 5, "That range is backward: its first strip comes after its last."),
    (0, 3, outside),
    (11, 21, outside),
    (12, 14, "No strip in that range is covered, so there's nothing to reject."),
  ] {
    reject(tab, first, last)
    expect tab.texts(css("dialog [role=alert]")) == [reason]
    expect tab.is_visible("Covered now: 1–11.")
    tab.click("Cancel")
  }

  tab.click("Reject strips")
  tab.type("Last strip", "7")
  enter(tab, "First strip", "5.5")
  expect tab.has_text(role(:alert), "It has to be a whole number from 1 to 20.")
  expect tab.stored(:local, "flight-day") == saved
}

test "Undo takes a rejection back" {
  tab = after_eleven()
  reject(tab, 5, 7)
  tab.click("Undo")
  expect tab.is_visible("Undid the rejection.") and has_covered(tab, 11)
  expect offers(tab, "B", "11–20")
}

test "the strips that are rejected are those of the field that was chosen" {
  begun = begun_farm(11, [])
  orchard = Field { ..begun_farm(20, []).fields[0], id: 2, name: "Orchard", east: -380 }
  tab = rehearse(Plan {
    ..begun,
    fields: [Field { ..paddock, id: 3, name: "New" }, begun.fields[0], orchard],
  })

  tab.click("Reject strips")
  expect tab.is_visible("Covered now: 1–11.")
  tab.type("In field", "Orchard")
  expect tab.is_visible("Covered now: 1–20.")
  tab.type("First strip", "3")
  enter(tab, "Last strip", "4")
  expect tab.count(css("[data-field=Orchard] [data-mark=rejected]")) == 2
  expect rejected_on_map(tab) == 2
}

fn left(tab: BrowserTab) -> List<Text> { tab.texts(css(".left")) }

test "a rejection on the coverage screen asks first, and outlasts the day and a rehearsal" {
  set_time_limit(120s)
  tab = after_eleven()
  tab.click("End the day")
  reject(tab, 5, 7)
  expect tab.is_visible("Reject strips 5–7 of Paddock?")
  tab.click("Cancel")
  expect left(tab) == ["Strips left: 12–20"]
  reject(tab, 5, 7)
  tab.click("Reject them")
  expect tab.texts(css(".figures dd"))[0] == "19.2 ha" and left(tab) == ["Strips left: 5–7, 12–20"]
  expect tab.texts(css(".verdict, .standing"))
    == ["Still to fly: 12 of 20 strips.", "8 of 20. Resume at strip 4"]

  for button in ["Plan the next day", "Clear and plan"] { tab.click(button) }
  tab.reload()
  expect left(tab) == ["Strips left: 5–7, 12–20"] and rejected_on_map(tab) == 3

  tab.click("Rehearse it")
  reject(tab, 1, 1)
  expect rejected_on_map(tab) == 4
  for button in ["Stop rehearsing", "Start the day"] { tab.click(button) }
  expect has_covered(tab, 8) and offers(tab, "B", "4–8")
}

test "strips of a finished survey are rejected in the plan, on the next date" {
  set_time_limit(120s)
  var tab = after_eleven()
  fly_for_real(tab, "Strip 20 (all of them)", 22)
  plan_next_day(tab)
  expect left(tab) == []
  tab = come_back_after(tab, 23h + 59m + 50s)
  reject(tab, 15, 16)
  for button in ["Reject them", "Batteries", "They're all full", "Fields"] { tab.click(button) }
  expect tab.texts(css(".figures dd"))[0] == "1" and left(tab) == ["Strips left: 15–16"]

  if each(false, true) {
    for button in ["Start the survey over", "Forget them"] { tab.click(button) }
    expect tab.count(css(".strip[data-mark=covered]")) == 0 and rejected_on_map(tab) == 0
    start_at(tab, 10 * 60)
    expect has_covered(tab, 0) and rejected_on_map(tab) == 0
  } else {
    start_at(tab, 10 * 60)
    expect has_covered(tab, 18) and rejected_on_map(tab) == 2
    expect offers(tab, "A", "14–17") and tab.has_text(css(".estimate"), "for 4% more drain")
    tab.type("Battery", "B · 4 strips")
    expect offers(tab, "B", "14–17") and tab.has_text(css(".estimate"), "for 6% more drain")
  }
}

test "a survey whose strips are all rejected can still be started over" {
  tab = open_plan(begun_farm(2, [1, 2]))
  expect left(tab) == ["Strips left: 1–20"]
  for button in ["Start the survey over", "Forget them"] { tab.click(button) }
  expect left(tab) == [] and not tab.is_visible("Reject strips")
}

test "on a phone, every screen marks rejected strips, and has room for the form" {
  set_time_limit(120s)
  tab = open_plan(begun_farm(11, [5, 6, 7]))
  tab.resize(360, 640)
  for next in ["Rehearse it", "End the day", "Back to the plan"] {
    expect tab.texts(css(".legend [data-mark=rejected]")) == ["Rejected"]
    expect rejected_on_map(tab) == 3
    if next == "Back to the plan" { expect tab.count(css(".cells [data-mark=rejected]")) == 3 }

    tab.click("Reject strips")
    form = tab.bounding_box(css("dialog"))
    expect form.x >= 0.0 and form.x + form.width <= 360.0
    expect not tab.overflows_horizontally(css("html"))
    for button in ["Cancel", next] { tab.click(button) }
  }
}

test "a flight's number doesn't hide that of the flight whose strips it flew again" {
  tab = after_eleven()
  reject(tab, 5, 7)
  fly_for_real(tab, "Strip 8 (all of them)", 55)
  numbers = tab.bounding_boxes(css(".flight-number"))
  expect numbers.size == 2 and not numbers[0].overlaps(numbers[1])
}
