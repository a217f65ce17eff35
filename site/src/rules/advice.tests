import ./helpers { begun_farm, fly, nine_o_clock, paddock, small_farm }
import ./plan { Battery, Field, Gear, PastFlight, Percent, Plan, Weather, Wind }

fn with_charges(charges: [Percent]) -> Plan {
  batteries = List.filled_by(charges.size, id => Battery {
    id,
    name: "{id}",
    minutes: 20,
    charge: charges[id],
  })

  Plan { ..small_farm, batteries }
}

// The field and the battery of the recommended flight.
fn recommended(today: Day) -> (Size, Size)? {
  :fly(launch) = advise(today).step else return none
  (launch.field, launch.battery)
}

test "the battery that covers the most flies, and the fullest of the rest is charged" {
  today = Day(with_charges([30, 90, 70]), nine_o_clock)
  expect recommended(today) == (0, 1) and advise(today).chores == [:charge(2)]
}

test "a small field takes the emptiest battery that can finish it" {
  plan = Plan { ..with_charges([100, 50, 30]), fields: [Field { ..paddock, width: 80, east: 20 }] }
  expect recommended(Day(plan, nine_o_clock)) == (0, 1)
}

test "the battery that newly covers the most flies, and then the emptiest, however far they fly" {
  // The first would fly 4 to 6 for strip 5, and the second 11 and 12 for strip 12.
  plan = Plan { ..with_charges([100, 54]), fields: begun_farm(11, [5]).fields }
  today = Day(Plan { ..plan, gear: Gear { ..plan.gear, bays: 0 } }, nine_o_clock)
  expect offers(today, 0).map(launch => launch.sortie.count) == [3, 2]
  expect recommended(today) == (0, 1)
}

test "a low battery flies if it can finish its run" {
  plan = Plan { ..with_charges([55]), fields: begun_farm(11, [5]).fields }
  var today = Day(plan, nine_o_clock)
  expect recommended(today) == (0, 0)
  today.take_reading(0, 54)
  expect recommended(today) is none and short_flight(today)?.first() == 10
}

test "the short flight is the longest over any field, with its overlap" {
  fresh = Field { ..paddock, id: 2, east: 780 }
  today =
    Day(Plan { ..with_charges([48]), fields: begun_farm(11, []).fields + [fresh] }, nine_o_clock)
  expect [0, 1].map(field => today.offer(field, 0)?.sortie.count) == [2, 2]
  expect short_flight(today)?.field == 0
}

test "the drain is blamed for a gap that's out of reach, even while another run isn't" {
  // At a drain of 250, strips 4 to 6 take 85%, and 11 and 12 take 66%.
  past_flights: List<PastFlight> = [PastFlight { battery_id: 1, time: 240, used: 50 }]
  today = Day(Plan { ..begun_farm(11, [5]), past_flights }, nine_o_clock)
  expect today.offer(0, 0)?.first() == 10 and is_held_back_by_drain(today)
  expect not is_held_back_by_drain(Day(Plan { ..begun_farm(11, []), past_flights }, nine_o_clock))
}

test "a battery that turned out to be tired is passed over" {
  var today = Day(small_farm, nine_o_clock)
  fly(edit today, 0, 2, 65)
  fly(edit today, 1, 2, 78)
  today.advance_to(today.now + 900)
  for battery in [0, 1] { today.take_reading(battery, 100) }
  expect recommended(today) == (0, 1)
}

test "a spent battery is charged and not flown, unless it can't be charged" {
  plan = with_charges([50])
  expect advise(Day(plan, nine_o_clock))
    == Advice { step: :hold(:no_battery), chores: [:charge(0)] }
  expect recommended(Day(plan, 15 * 3600 - last_call)) == (0, 0)
  expect recommended(Day(Plan { ..plan, gear: Gear { ..plan.gear, bays: 0 } }, nine_o_clock))
    == (0, 0)
}

test "a warm battery waits, and the advice changes when it has cooled and when it's full" {
  var today = Day(with_charges([100]), nine_o_clock)
  fly(edit today, 0, 11, 20)
  expect advise(today).chores == [] and next_change(today) == today.now + 15 * 60
  today.advance_to(today.now + 15 * 60)
  expect advise(today).chores == [:charge(0)]
  today.put_on_charge(0)
  expect next_change(today) == today.now + 40 * 60
  today.advance_to(today.now + 40 * 60)
  expect advise(today).chores == [:unplug(0)]
}

test "a battery comes off early for the last of the light" {
  var today = Day(with_charges([20]), 14 * 3600)
  today.put_on_charge(0)
  today.advance_to(15 * 3600 - last_call - 1)
  expect advise(today).chores == []
  today.advance_to(15 * 3600 - last_call)
  expect advise(today).chores == [:unplug(0)]
}

test "a field that's out of reach doesn't hold up the next" {
  far = Field { ..paddock, north: 5000 }
  expect recommended(Day(Plan { ..small_farm, fields: [far, paddock] }, nine_o_clock)) == (1, 0)
  expect advise(Day(Plan { ..small_farm, fields: [far] }, nine_o_clock)).step
    == :hold(:out_of_reach)
}

test "each hold gives its own reason" {
  gale = Weather { ..small_farm.weather, wind: Wind { speed: 7, from: 0 } }
  expect advise(Day(Plan { ..small_farm, weather: gale }, nine_o_clock)).step == :hold(:too_windy)
  expect advise(Day(small_farm, 8 * 3600)).step == :hold(:too_early)
  expect advise(Day(small_farm, 15 * 3600 - 254)).step == :hold(:too_dark)
  expect advise(Day(Plan { ..small_farm, fields: [] }, nine_o_clock)).step == :hold(:finished)
  expect advise(Day(with_charges([]), nine_o_clock)).step == :hold(:no_battery)
}

test "a pick lapses with the next flight, or if the day has no such field or battery" {
  var today = Day(with_charges([100, 100, 70]), nine_o_clock)
  pick = Pick { flights_before: 0, field: 0, battery: 2 }
  expect advise(today, pick: pick).step == :fly(today.offer(0, 2) else panic("no offer"))
  for stale in [Pick { ..pick, field: 1 }, Pick { ..pick, battery: 3 }] {
    expect advise(today, pick: stale) == advise(today)
  }

  fly(edit today, 0, 4, 66)
  expect advise(today, pick: pick) == advise(today)
}
