// How each battery spends a day, as stretches of time to draw.
import ./day { Day }
import ./plan { Seconds }

pub type Activity = flying(flight_number: Int) | cooling | charging
pub data Spell { activity: Activity, from: Seconds, until: Seconds }

// A charge that's still going on is taken to last until the battery is full.
pub fn of_battery(today: Day, battery: Size) -> List<Spell> {
  var spells = List<Spell>()
  for index, flown in today.flights {
    if flown.launch.battery != battery { continue }
    cool_at = flown.landed_at + today.plan.gear.cooling_time()
    spells.push(Spell {
      activity: :flying(index + 1),
      from: flown.launch.at,
      until: flown.landed_at,
    })

    spells.push(Spell { activity: :cooling, from: flown.landed_at, until: cool_at })
  }

  for charge in today.charges {
    if charge.battery != battery { continue }
    spells.push(Spell { activity: :charging, from: charge.from, until: charge.until })
  }

  pack = today.packs[battery]
  if pack.place is :charger(since) and pack.full_at(today.plan.gear) is some(full_at) {
    spells.push(Spell { activity: :charging, from: since, until: full_at })
  }

  spells.sorted_by(spell => spell.from)
}

// The whole hours from the first launch to the last landing, or the hours of light if there's none.
pub fn hours_to_show(today: Day) -> (Int, Int) {
  light = today.plan.weather.light
  start = today.flights.first()?.launch.at else light.start()
  end = today.flights.last()?.landed_at else light.end()
  first_hour = start.floor_div(3600)
  (first_hour, end.ceil_div(3600).clamp(first_hour + 1, first_hour + 24))
}
