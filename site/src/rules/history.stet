// The flights that the plan remembers from earlier days.
import ./pace { Sample, flights_to_average }
import ./plan { PastFlight, Plan }

pub fn last_of(flights: [PastFlight], battery_id: Int) -> PastFlight? {
  flights.last_where(it => it.battery_id == battery_id)
}

// No estimate goes back beyond a battery's last three flights, so older ones aren't kept.
pub fn remember(edit flights: List<PastFlight>, flown: PastFlight) {
  claim every id: Int {
    last_of(flights, id)
      == (if id == flown.battery_id { some(flown) } else { last_of(old flights, id) })
  }

  if flights.count(it => it.battery_id == flown.battery_id) >= flights_to_average
      and flights.find_where(it => it.battery_id == flown.battery_id) is some(oldest) {
    flights.remove(oldest)
  }

  flights.push(flown)
}

// A flight says nothing while its battery is out of the plan.
pub fn sample(plan: Plan, flown: PastFlight) -> Sample? {
  battery = try plan.batteries.find_where(it => it.id == flown.battery_id)
  Sample { battery, minutes: plan.batteries[battery].minutes, time: flown.time, used: flown.used }
}

pub fn samples(plan: Plan) -> List<Sample> {
  claim every battery, entered in plan.batteries {
    if plan.batteries.find_where(it => it.id == entered.id) == battery
        and last_of(plan.past_flights, entered.id) is some(last) {
      pace.last_of(result, battery)
        == Sample { battery, minutes: entered.minutes, time: last.time, used: last.used }
    }
  }

  plan.past_flights.filter_map(flown => sample(plan, flown))
}

// The drain is no more hopeful than what the battery used on its last flight of an earlier day.
pub spec fn heeds_last(plan: Plan, battery: Size, drain: Int) -> Bool {
  entered = plan.batteries[battery]
  if any other in 0..battery { plan.batteries[other].id == entered.id } { return true }
  last = last_of(plan.past_flights, entered.id) else return true
  drain * last.time >= last.used * entered.minutes * 60
}
