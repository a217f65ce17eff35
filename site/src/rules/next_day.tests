import ./coverage
import ./helpers { begun_farm, fly, nine_o_clock, paddock, small_farm }
import ./refusal { Refusal }

const midnight = 1_800_000_000

// The plan after one flight, which landed at 09:10 with four strips covered.
fn plan_after_one_flight() -> Plan {
  var today = Day(small_farm, nine_o_clock, midnight: midnight), plan = small_farm
  fly(edit today, 0, 4, 66)
  carry_over(today, midnight, edit plan)
  plan
}

test "the next day resumes with an overlap too" {
  var tomorrow = Day(plan_after_one_flight(), nine_o_clock, midnight: midnight + 24 * 3600)
  expect tomorrow.offer(0, 1)?.first() == 3 and tomorrow.packs.map(pack => pack.charge) == [66, 100]
  fly(edit tomorrow, 1, 2, 77)
  expect coverage.marks(tomorrow, 0)[2..5] == [:covered, :overlapped, :covered]
}

test "rejections carry over until they're covered, and count only while the coverage does" {
  var plan = begun_farm(11, [5, 6, 7])
  var today = Day(plan, nine_o_clock, midnight: midnight)
  fly(edit today, 0, 2, 75)
  carry_over(today, midnight, edit plan)
  expect plan.strips(0) == begun_farm(11, [6, 7]).strips(0)
  expect plan.fields[0].strips(50).coverage.gaps.is_empty()
}

test "beginning a new day doesn't cool a battery" {
  var again = Day(plan_after_one_flight(), nine_o_clock + 24 * 60, midnight: midnight)
  expect again.put_on_charge(0) fails Refusal.still_warm
  again.advance_to(nine_o_clock + 25 * 60)
  again.put_on_charge(0)
}

test "earlier strips count only while they lie where they did" {
  field = plan_after_one_flight().fields[0]
  expect Field { ..field, east: 0, name: "Moved" }.strips(40).covered().size == 4
  expect field.strips(50).covered().size == 0
  for changed in [
    Field { ..field, heading: 180 },
    Field { ..field, length: 601 },
    Field { ..field, width: 799 },
  ] {
    expect changed.strips(40).covered().size == 0
  }
}

test "a finished farm stays covered, without the battery that was set aside" {
  var today = Day(small_farm, nine_o_clock), plan = small_farm
  fly(edit today, 0, 11, 21)
  fly(edit today, 1, 10, 26)
  today.take_reading(0, 21)
  today.set_aside(0)
  carry_over(today, midnight, edit plan)
  expect plan.strips(0).covered().size == 20
    and plan.batteries.map(battery => battery.name) == ["B"]
}

test "a field that the day began without keeps its coverage" {
  orchard = Field { ..plan_after_one_flight().fields[0], id: 2, name: "Orchard" }
  var today = Day(small_farm, nine_o_clock)
  var plan = Plan { ..small_farm, fields: [orchard, paddock] }
  fly(edit today, 0, 11, 21)
  fly(edit today, 1, 10, 26)
  carry_over(today, midnight, edit plan)
  expect [0, 1].map(field => plan.strips(field).covered().size) == [4, 20]
}
