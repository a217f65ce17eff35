import json
import ./day { Day }
import ./helpers { begun_farm, fly, has_covered_first, nine_o_clock, reject, small_farm }
import ./plan { Plan }
import ./refusal { Refusal }
import ./saved { Saved }
import ./strips { Coverage }

const eleven = Strips { count: 20, coverage: Coverage { reached: 11 } }

test "a range that's backward, outside the field or has no covered strip is refused" {
  expect choose(1, eleven, 7, 5) fails Fault.backward
  expect choose(1, eleven, 0, 3) fails Fault.outside_the_field
  expect choose(1, eleven, 11, 21) fails Fault.outside_the_field
  expect choose(1, eleven, 12, 14) fails Fault.none_covered
  expect choose(1, eleven.after_rejecting(4, 7), 5, 7) fails Fault.none_covered
  expect choose(1, eleven, 10, 20).lost() == [9, 10]
}

test "nothing is rejected during a flight, or once the strips have changed" {
  var today = Day(begun_farm(11, []), nine_o_clock)
  choice = choose(1, eleven, 5, 7)
  expect today.reject(choose(2, eleven, 5, 7)) fails Refusal.stale_rejection
  reject(edit today, 1, 1)
  expect today.reject(choice) fails Refusal.stale_rejection
  today.launch(today.offer(0, 0) else panic("no offer"))
  expect reject(edit today, 5, 7) fails Refusal.in_the_air
}

test "going back past a rejection covers its strips again" {
  var today = Day(small_farm, nine_o_clock)
  fly(edit today, 0, 11, 20)
  before = copy today
  reject(edit today, 5, 7)
  today.rewind(before)
  expect today == before and has_covered_first(today, 11)
}

test "a saved day doesn't read back if it calls a rejected strip covered" {
  var today = Day(small_farm, nine_o_clock)
  fly(edit today, 0, 11, 20)
  reject(edit today, 5, 5)
  text = json.encode(today)
  expect json.try_decode<Day>(text) == today
  expect json.try_decode<Day>(text.replace("[[0,[4]]]", "[]")) is none
}

test "a saved day or plan doesn't read back with a gap beyond the strips that were flown" {
  plan = begun_farm(11, [5])
  expect json.try_decode<Plan>(json.encode(plan).replace("[4]", "[11]")) is none
  day_text = json.encode(Day(plan, nine_o_clock))
  expect json.try_decode<Day>(day_text.replace("[[0,[4]]]", "[[0,[4,11]]]")) is none
}

test "strips are rejected in the plan only as they were shown, and with no day under way" {
  var kept = Saved(begun_farm(11, []))
  choice = choose(1, eleven, 5, 7)
  kept.begin_rehearsal(1)
  expect kept.reject_in_plan(choice) fails Refusal.stale_rejection
  kept.close(copy kept.outing else panic("no day is under way"))
  kept.reject_in_plan(choice)
  expect kept.plan == begun_farm(11, [5, 6, 7])
  expect kept.reject_in_plan(choice) fails Refusal.stale_rejection
}
