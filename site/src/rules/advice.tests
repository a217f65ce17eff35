import ./helpers { fly, nine_o_clock, paddock, small_farm }
import ./plan { Battery, Field, Gear, Percent, Plan, Weather, Wind }

fn with_charges(charges: [Percent]) -> Plan {
  batteries = List.filled_by(charges.size, id => Battery {
    id,
    name: "{id}",
    minutes: 20,
    charge: charges[id],
  })

  Plan { ..small_farm, batteries }
}

// The field and the battery of the recommended flight.
fn recommended(today: Day) -> (Size, Size)? {
  :fly(launch) = advise(today).step else return none
  (launch.field, launch.battery)
}

test "the battery that covers the most flies, and the fullest of the rest is charged" {
  today = Day(with_charges([30, 90, 70]), nine_o_clock)
  expect recommended(today) == (0, 1) and advise(today).chores == [:charge(2)]
}

test "a small field takes the emptiest battery that can finish it" {
  plan = Plan { ..with_charges([100, 50, 30]), fields: [Field { ..paddock, width: 80, east: 20 }] }
  expect recommended(Day(plan, nine_o_clock)) == (0, 1)
}

test "a battery that turned out to be tired is passed over" {
  var today = Day(small_farm, nine_o_clock)
  fly(edit today, 0, 2, 65)
  fly(edit today, 1, 2, 78)
  today.advance_to(today.now + 900)
  for battery in [0, 1] { today.shelve(battery, 100) }
  expect recommended(today) == (0, 1)
}

test "a spent battery is charged and not flown, unless it can't be charged" {
  plan = with_charges([50])
  expect advise(Day(plan, nine_o_clock))
    == Advice { step: :hold(:no_battery), chores: [:charge(0)] }
  expect recommended(Day(plan, 15 * 3600 - last_call)) == (0, 0)
  expect recommended(Day(Plan { ..plan, gear: Gear { ..plan.gear, bays: 0 } }, nine_o_clock))
    == (0, 0)
}

test "a warm battery waits, and the advice changes when it has cooled and when it's full" {
  var today = Day(with_charges([100]), nine_o_clock)
  fly(edit today, 0, 11, 20)
  expect advise(today).chores == [] and next_change(today) == today.now + 15 * 60
  today.advance_to(today.now + 15 * 60)
  expect advise(today).chores == [:charge(0)]
  today.put_on_charge(0)
  expect next_change(today) == today.now + 40 * 60
  today.advance_to(today.now + 40 * 60)
  expect advise(today).chores == [:unplug(0)]
}

test "a battery comes off early for the last of the light" {
  var today = Day(with_charges([20]), 14 * 3600)
  today.put_on_charge(0)
  today.advance_to(15 * 3600 - last_call - 1)
  expect advise(today).chores == []
  today.advance_to(15 * 3600 - last_call)
  expect advise(today).chores == [:unplug(0)]
}

test "a field that's out of reach doesn't hold up the next" {
  far = Field { ..paddock, north: 5000 }
  expect recommended(Day(Plan { ..small_farm, fields: [far, paddock] }, nine_o_clock)) == (1, 0)
  expect advise(Day(Plan { ..small_farm, fields: [far] }, nine_o_clock)).step
    == :hold(:out_of_reach)
}

test "each hold gives its own reason" {
  gale = Weather { ..small_farm.weather, wind: Wind { speed: 7, from: 0 } }
  expect advise(Day(Plan { ..small_farm, weather: gale }, nine_o_clock)).step == :hold(:too_windy)
  expect advise(Day(small_farm, 8 * 3600)).step == :hold(:too_early)
  expect advise(Day(small_farm, 15 * 3600 - 254)).step == :hold(:too_dark)
  expect advise(Day(Plan { ..small_farm, fields: [] }, nine_o_clock)).step == :hold(:finished)
  expect advise(Day(with_charges([]), nine_o_clock)).step == :hold(:no_battery)
}

test "a pick lapses with the next flight, or if the day has no such field or battery" {
  var today = Day(with_charges([100, 100, 70]), nine_o_clock)
  pick = Pick { flights_before: 0, field: 0, battery: 2 }
  expect advise(today, pick: pick).step == :fly(today.offer(0, 2) else panic("no offer"))
  for stale in [Pick { ..pick, field: 1 }, Pick { ..pick, battery: 3 }] {
    expect advise(today, pick: stale) == advise(today)
  }

  fly(edit today, 0, 4, 66)
  expect advise(today, pick: pick) == advise(today)
}
