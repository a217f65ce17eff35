// What a real day leaves behind in the plan, for the day after it.
import ./day { Day }
import ./edits
import ./history
import ./plan { Battery, Earlier, Field, Gear, PastFlight, Plan, Seconds }

// The survey stays, even if it's finished. A battery that was set aside leaves the plan.
pub fn carry_over(today: Day, midnight: Int, edit plan: Plan) {
  claim keeps_coverage(today, old plan, plan)
  claim keeps_batteries(today, midnight, plan)
  claim drops_only_unfit(today, old plan, plan)
  claim keeps_last_flights(today, old plan.past_flights, plan.past_flights)
  claim keeps_departed(today, midnight, old plan, plan)
  claim plan.gear == old plan.gear and plan.weather == today.plan.weather

  for edit field in plan.fields { field.earlier = coverage_of(today, field) }
  plan.batteries = plan.batteries.filter_map(battery => after_use(today, midnight, battery))
  plan.departed = departed_after(today, midnight, plan)
  plan.weather = today.plan.weather
  remember_flights(today, edit plan.past_flights)
}

fn remember_flights(today: Day, edit past_flights: List<PastFlight>) {
  claim keeps_last_flights(today, old past_flights, past_flights)

  for done, flown in today.flights {
    invariant keeps_last_of_first(today, done, old past_flights, past_flights)

    sample = flown.sample() else continue
    battery_id = today.plan.batteries[sample.battery].id
    history.remember(edit past_flights, PastFlight {
      battery_id,
      time: sample.time,
      used: sample.used,
    })
  }
}

// A field can be put back in the plan just after the day has begun without it.
fn coverage_of(today: Day, field: Field) -> Earlier? {
  position = today.plan.fields.find_where(it => it.id == field.id) else return field.earlier
  today.plan.fields[position].earlier_from(today.strips(position), today.plan.gear.spacing)
}

fn after_use(today: Day, midnight: Int, battery: Battery) -> Battery? {
  position = today.plan.batteries.find_where(it => it.id == battery.id) else return battery
  pack = today.packs[position]
  if pack.place == :set_aside { return none }

  cooling_until(
    Battery { ..battery, charge: pack.charge },
    midnight + pack.cool_at,
    today.plan.gear,
  )
}

// A battery that has left goes on cooling just as it would have in the plan.
fn departed_after(today: Day, midnight: Int, plan: Plan) -> List<Battery> {
  claim keeps_departed(today, midnight, plan, Plan { ..plan, departed: result })

  gear = today.plan.gear
  var departed = plan.departed.map(gone => cooling_until(gone, gone.warm_until(gear), gear))
  for position, battery in today.plan.batteries {
    if plan.batteries.any(it => it.id == battery.id) { continue }
    departed.push(cooling_until(battery, midnight + today.packs[position].cool_at, gear))
  }

  departed
}

fn cooling_until(battery: Battery, cool_at: Int, gear: Gear) -> Battery {
  Battery { ..battery, cool_at, landed_at: cool_at - gear.cooling_time() }
}

// Fields and batteries are known from one day to the next by their ids.
pub spec fn has_distinct_ids(plan: Plan) -> Bool {
  (every i, a in plan.fields {
    every j, b in plan.fields { i == j or a.id != b.id }
  })
    and every i, a in plan.batteries {
      every j, b in plan.batteries { i == j or a.id != b.id }
    }
}

// Each field is as it was, but for its coverage. That's today's, with the layout that it was flown
// in.
pub spec fn keeps_coverage(today: Day, before: Plan, after: Plan) -> Bool {
  after.fields.size == before.fields.size and every at, field in after.fields {
    field == Field { ..before.fields[at], earlier: field.earlier }
      and has_coverage(today, before.fields[at], field.earlier)
  }
}

spec fn has_coverage(today: Day, field: Field, earlier: Earlier?) -> Bool {
  if every flown in today.plan.fields { flown.id != field.id } { return earlier == field.earlier }
  any at, flown in today.plan.fields {
    flown.id == field.id
      and earlier is some(it)
      and it.coverage.value == today.strips(at).coverage
      and it.layout == flown.layout(today.plan.gear.spacing)
  }
}

// Each of today's batteries that's in the plan has its last reading, and the time that it's cool.
pub spec fn keeps_batteries(today: Day, midnight: Int, after: Plan) -> Bool {
  not has_distinct_ids(today.plan) or every battery in after.batteries {
    every at, pack in today.packs {
      if today.plan.batteries[at].id == battery.id {
        battery.charge == pack.charge
          and battery.cool_at == midnight + pack.cool_at
          and battery.landed_at + today.plan.gear.cooling_minutes * 60 == battery.cool_at
          and pack.place != :set_aside
      }
    }
  }
}

// Each battery's last flight is its last that counted today, or else the one that it had.
pub spec fn keeps_last_flights(today: Day, before: [PastFlight], after: [PastFlight]) -> Bool {
  keeps_last_of_first(today, today.flights.size, before, after)
}

// The same, for just the day's first `count` flights.
spec fn keeps_last_of_first(
  today: Day,
  count: Size,
  before: [PastFlight],
  after: [PastFlight],
) -> Bool {
  (every id: Int {
    history.last_of(after, id) == history.last_of(before, id)
      or any at in 0..count { counts_for(today, at, id) }
  })
    and every id: Int {
      every at in 0..count {
        if counts_for(today, at, id)
            and every later in at + 1..count { not counts_for(today, later, id) } {
          history.last_of(after, id) is some(last)
            and last.time == today.flights[at].credited_time()
            and last.used == today.flights[at].used()
        }
      }
    }
}

spec fn counts_for(today: Day, at: Int, battery_id: Int) -> Bool {
  flown = today.flights[at]
  flown.counts() and today.plan.batteries[flown.launch.battery].id == battery_id
}

// No battery that has left the plan, today or before, is forgotten or any cooler.
pub spec fn keeps_departed(today: Day, midnight: Int, before: Plan, after: Plan) -> Bool {
  (every gone in before.departed { edits.is_remembered(gone, after) })
    and every at, battery in today.plan.batteries {
      (any kept in after.batteries { kept.id == battery.id }) or any gone in after.departed {
        gone.name == battery.name
          and gone.cool_at == midnight + today.packs[at].cool_at
          and gone.landed_at + today.plan.gear.cooling_minutes * 60 == gone.cool_at
      }
    }
}

// No battery is added or altered otherwise, and none is lost unless it was set aside.
spec fn drops_only_unfit(today: Day, before: Plan, after: Plan) -> Bool {
  (every battery in after.batteries {
    any was in before.batteries { is_same_battery(battery, was) }
  })
    and every was in before.batteries {
      (any battery in after.batteries { is_same_battery(battery, was) })
        or any at, pack in today.packs {
          today.plan.batteries[at].id == was.id and pack.place == :set_aside
        }
    }
}

spec fn is_same_battery(a: Battery, b: Battery) -> Bool {
  a.id == b.id and a.name == b.name and a.minutes == b.minutes
}

// The harm, from one day to the next: a day that's begun on the plan that was left, whenever that
// is, has no battery cool sooner or read fuller, and no strip covered that wasn't.
pub proof fn a_new_day_gains_nothing(
  today: Day,
  midnight: Int,
  plan: Plan,
  now: Seconds,
  next_midnight: Int,
) {
  require has_distinct_ids(today.plan)
  require keeps_coverage(today, today.plan, plan) and keeps_batteries(today, midnight, plan)
  require plan.gear == today.plan.gear

  spec tomorrow = Day(plan, now, midnight: next_midnight)
  claim every at, pack in today.packs {
    every next, battery in plan.batteries {
      if battery.id == today.plan.batteries[at].id {
        next_midnight + tomorrow.packs[next].cool_at >= midnight + pack.cool_at
          and tomorrow.packs[next].charge == pack.charge
      }
    }
  }

  claim every at, _ in today.plan.fields { tomorrow.strips(at) == today.strips(at) }
}

// The harm, whatever the gear is changed to: no battery is called cool before the cooling time
// that's then in the plan has passed since it landed.
pub proof fn a_battery_cools_for_the_time_that_is_set(
  today: Day,
  midnight: Int,
  plan: Plan,
  now: Seconds,
  next_midnight: Int,
) {
  require has_distinct_ids(today.plan) and keeps_batteries(today, midnight, plan)

  spec tomorrow = Day(plan, now, midnight: next_midnight)
  claim every flown in today.flights {
    every next, battery in plan.batteries {
      if battery.id == today.plan.batteries[flown.launch.battery].id {
        next_midnight + tomorrow.packs[next].cool_at
          >= midnight + flown.landed_at + plan.gear.cooling_minutes * 60
      }
    }
  }
}
