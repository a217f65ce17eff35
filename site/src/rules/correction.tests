import json
import ./day { Day }
import ./helpers { begun_farm, correct, fly, nine_o_clock, reject, small_farm }
import ./refusal { Refusal }

// In a picture of the field, # is a covered strip, x one that's drawn as rejected, and . any other.
fn picture(today: Day) -> Text {
  expect json.try_decode<Day>(json.encode(today)) == today
  now = today.strips(0)
  List
    .filled_by(now.count, strip => {
      if now.is_covered(strip) { "#" } else if now.is_gap(strip) { "x" } else { "." }
    })
    .join("")
}

// A was launched on 1–11, and was said to have finished this many.
fn after_a(finished: Size) -> Day {
  var today = Day(small_farm, nine_o_clock)
  fly(edit today, 0, finished, 20)
  today
}

// Then B finished some of 11–20.
fn after_both(finished: Size) -> Day {
  var today = after_a(11)
  fly(edit today, 1, finished, 22)
  today
}

test "correcting the latest flight leaves the day as the right report would have" {
  (said, right) = (each(0, 1, 8, 11), each(0, 1, 8, 11))
  var today = after_a(said)
  correct(edit today, 1, right)
  expect today == after_a(right)
}

test "strips that are taken off stay covered if another flight finished them" {
  var today = after_both(10)
  correct(edit today, 1, 8)
  expect picture(today) == "########xx##########"
  correct(edit today, 1, 0)
  expect picture(today) == "xxxxxxxxxx##########"
  correct(edit today, 2, 0)
  expect picture(today) == "...................."
}

test "strips that are taken off stay covered if an earlier day covered them" {
  var today = Day(begun_farm(11, [9]), nine_o_clock)
  fly(edit today, 0, 7, 40)
  expect picture(today) == "##############......"
  correct(edit today, 1, 0)
  expect picture(today) == "########x##........."
}

test "a flight that finished nothing leaves no strip drawn as rejected" {
  var today = after_both(0)
  correct(edit today, 1, 8)
  expect picture(today) == "########............"
}

test "a strip that no longer joins the next isn't covered, until a correction mends that" {
  var today = after_both(10)
  correct(edit today, 1, 10)
  expect picture(today) == "#########x##########"

  if each(false, true) {
    correct(edit today, 1, 11)
    expect today == after_both(10)
  } else {
    correct(edit today, 2, 0)
    expect picture(today) == "##########.........."
    correct(edit today, 2, 12)
    expect picture(today) == "#########x##........"
  }
}

test "an earlier day's strip has to join the next too" {
  var today = Day(begun_farm(4, []), nine_o_clock)
  fly(edit today, 0, 2, 78)
  fly(edit today, 1, 3, 70)
  correct(edit today, 1, 0)
  expect picture(today) == "###x###............."
}

test "an added strip is covered only if it joins a covered one beyond it" {
  var today = Day(begun_farm(11, [5, 6, 7]), nine_o_clock)
  fly(edit today, 0, 2, 60)
  correct(edit today, 1, 7)
  expect picture(today) == "######x####........."
  correct(edit today, 1, 8)
  expect picture(today) == "###########........."
}

test "a correction doesn't bring back strips that were rejected after the flight" {
  var today = after_a(11)
  reject(edit today, 9, 10)
  correct(edit today, 1, 8)
  expect picture(today) == "########............"
  correct(edit today, 1, 11)
  expect picture(today) == "########xx#........."
}

test "a rejection holds for all of its range, even the strips that are added later" {
  var today = after_a(8)
  reject(edit today, 7, 10)
  correct(edit today, 1, 11)
  expect picture(today) == "######xxxx#........."
}

test "a flight from before a rejection doesn't keep its strips covered" {
  var today = after_a(11)
  reject(edit today, 5, 7)
  fly(edit today, 1, 5, 55)
  correct(edit today, 2, 5)
  expect picture(today) == "#####xx####........."
}

test "a correction leaves alone a strip elsewhere that didn't join up" {
  var today = after_a(11)
  reject(edit today, 5, 7)
  fly(edit today, 1, 4, 65)
  reject(edit today, 8, 8)
  correct(edit today, 1, 10)
  expect picture(today) == "######xx##.........."
}

test "nothing is corrected during a flight, or once the flight has changed" {
  var today = after_a(11)
  fix = Correction { position: 0, shown: today.flights[0], finished: 8 }
  expect today.correct(Correction { ..fix, position: 1 }) fails Refusal.stale_correction
  correct(edit today, 1, 9)
  expect today.correct(fix) fails Refusal.stale_correction
  today.launch(today.offer(0, 1) else panic("no offer"))
  expect correct(edit today, 1, 8) fails Refusal.in_the_air
}
