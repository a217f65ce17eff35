import ./example
import ./flight { Flight }
import ./helpers { begun_farm, has_covered_first, nine_o_clock, paddock, small_farm }
import ./plan { Battery, Field, Gear, Plan, Weather }
import ./strips { Coverage, Strips }

test "two batteries fly the paddock back to back" {
  future = forecast(Day(small_farm, 8 * 3600))

  // Eleven strips take 60 + 750 + 144 seconds.
  expect future.day.flights.map(flown => flown.launch.at - nine_o_clock) == [0, 954 + turnaround]
  expect future.ending == :finished and has_covered_first(future.day, 20)
}

test "one battery has to cool and charge between its flights" {
  future = forecast(Day(Plan { ..small_farm, batteries: small_farm.batteries[..1] }, nine_o_clock))

  // It lands with 20%, cools for 15 minutes, and takes 40 to fill.
  expect future.day.flights.map(flown => flown.launch.at - nine_o_clock) == [0, 954 + 55 * 60]
}

test "a short day leaves strips unflown" {
  future = forecast(Day(small_farm, 15 * 3600 - 1000))
  expect future.ending == :too_dark and has_covered_first(future.day, 11)
}

test "the forecast flies every gap, and leaves one that's out of reach" {
  plan = begun_farm(11, [3, 7])
  future = forecast(Day(plan, nine_o_clock))
  expect future.day.flights[..2].map(it => (it.launch.first() + 1, it.end())) == [(2, 4), (6, 8)]
  expect future.ending == :finished and has_covered_first(future.day, 20)

  // These batteries have the charge for two strips, and joining up a gap of one takes three.
  weak = plan.batteries.map(battery => Battery { ..battery, minutes: 8 })
  stuck = forecast(Day(Plan { ..begun_farm(18, [7]), batteries: weak }, nine_o_clock))
  expect stuck.ending == :out_of_reach and stuck.day.strips(0).left() == [6]
}

test "the example farm can be finished" {
  expect forecast(Day(example.farm, 0)).ending == :finished
}

test "any plan's forecast ends, and its flights keep to the light" (
  fields: [Field; 2],
  batteries: [Battery; 2],
  gear: Gear,
  weather: Weather,
) {
  future = forecast(Day(Plan { fields: fields[..], batteries: batteries[..], gear, weather }, 0))
  for flown in future.day.flights {
    expect weather.light.start() <= flown.launch.at < flown.landed_at <= weather.light.end()
  }
}

// A pilot who looks at the page every second, and so needn't know when the advice will change.
fn flights_when_watching(take today: Day) -> List<Flight> {
  while today.now < today.plan.weather.light.end() or today.airborne is not none {
    next = advice.advise(today)
    if today.airborne is some(launch) and today.now >= launch.due_at() {
      charge_left = launch.sortie.limits.charge - launch.sortie.budget.used()
      today.land(Report { finished: launch.sortie.count, charge_left, is_typical: false })
      today.advance_to(today.now + 3 * 60)
    } else if next.chores.first() is some(:charge(battery)) {
      today.put_on_charge(battery)
    } else if next.chores.first() is some(:unplug(battery)) {
      today.take_reading(battery, today.likely_charge(battery))
    } else if next.step is :fly(launch) {
      today.launch(launch)
    } else {
      today.advance_to(today.now + 1)
    }
  }

  today.flights
}

type Few = Int where 0 <= it <= 2

// The small farm, toward the end of the light.
data Evening {
  start: u16,
  reached: u8,
  rejected: u8,
  batteries: [(u8, u8); 2],
  charging_minutes: u8,
  bays: Few,
}

fn Evening.day(self) -> Day {
  reached = @reached % 20
  batteries = List.filled_by(2, id => {
    (minutes, charge) = @batteries[id]
    Battery { id, name: "{id}", minutes: 12 + minutes % 30, charge: charge % 70 }
  })

  plan = Plan {
    ..begun_farm(reached, if @rejected < reached { [@rejected + 1] } else { [] }),
    batteries,
    gear: Gear { ..small_farm.gear, charging_minutes: 120 - @charging_minutes % 120, bays: @bays },
  }

  Day(plan, 14 * 3600 + Int(@start) % 3600)
}

test "the forecast has just the flights that following the advice leads to" (evening: Evening) {
  set_time_limit(120s)
  today = evening.day()
  expect forecast(today).day.flights == flights_when_watching(today)
}

test "the forecast has a flight that's advised only once a longer one no longer fits the light" {
  // The aircraft is slow, and A can't finish strips 1–5. It can finish 19–20, but is offered those
  // only when there's no longer the light for strip 1. B has the only bay until dark.
  far_side = Field { ..paddock, length: 3000, width: 3000, east: -1425, north: 1500 }
  coverage = Coverage { reached: 19, gaps: Set.of([0, 1, 2, 3]) }
  earlier = far_side.earlier_from(Strips { count: 20, coverage }, 150)
  var today = Day(
    Plan {
      ..small_farm,
      fields: [Field { ..far_side, earlier }],
      batteries: [
        Battery { id: 1, name: "A", minutes: 200, charge: 50 },
        Battery { id: 2, name: "B", minutes: 20, charge: 0 },
      ],
      gear: Gear { ..small_farm.gear, airspeed: 3, spacing: 150, charging_minutes: 240 },
    },
    13 * 3600,
  )

  today.put_on_charge(1)
  watched = flights_when_watching(today)
  expect watched.map(flown => flown.launch.first() + 1) == [19]
  expect forecast(today).day.flights == watched
}
