// The flights that the plan remembers from earlier days.
import ./pace { Sample, flights_to_average }
import ./plan { PastFlight, Plan }

pub fn last_of(flights: [PastFlight], battery_id: Int) -> PastFlight? {
  flights.last_where(it => it.battery_id == battery_id)
}

// No estimate goes back beyond a battery's last three flights, so older ones aren't kept.
pub fn remember(edit flights: List<PastFlight>, flown: PastFlight) {
  if flights.count(it => it.battery_id == flown.battery_id) >= flights_to_average
      and flights.find_where(it => it.battery_id == flown.battery_id) is some(oldest) {
    flights.remove(oldest)
  }

  flights.push(flown)
}

// A flight says nothing while its battery is out of the plan.
pub fn sample(plan: Plan, flown: PastFlight) -> Sample? {
  battery = try plan.batteries.find_where(it => it.id == flown.battery_id)
  Sample { battery, minutes: plan.batteries[battery].minutes, time: flown.time, used: flown.used }
}

pub fn samples(plan: Plan) -> List<Sample> {
  plan.past_flights.filter_map(flown => sample(plan, flown))
}
