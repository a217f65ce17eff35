// A farm whose figures can be worked out by hand.
import ./correction { Correction }
import ./day { Day }
import ./device_clock { DeviceClock }
import ./flight { Report }
import ./plan { Battery, Field, Gear, Light, Percent, Plan, Seconds, Weather, Wind }
import ./rejection
import ./strips { Coverage, Strips }

pub const nine_o_clock: Seconds = 9 * 3600

// Its twenty strips run north, and each takes 60 seconds in calm air, with 9 for a turn. The first
// starts 300 m due north of the pad.
pub const paddock = Field {
  id: 1,
  name: "Paddock",
  length: 600,
  width: 800,
  heading: 0,
  east: 380,
  north: 600,
}

// On these batteries, 1% is 12 seconds.
pub const small_farm = Plan {
  fields: [paddock],
  batteries: [
    Battery { id: 1, name: "A", minutes: 20, charge: 100 },
    Battery { id: 2, name: "B", minutes: 20, charge: 100 },
  ],
  gear: Gear {
    airspeed: 10,
    spacing: 40,
    reserve: 20,
    cooling_minutes: 15,
    charging_minutes: 50,
    bays: 1,
  },
  weather: Weather {
    wind: Wind { speed: 0, from: 0 },
    light: Light { from: 9 * 60, until: 15 * 60 },
  },
}

pub fn in_utc(moment: Moment) -> DeviceClock { DeviceClock { moment, utc_offset_minutes: 0 } }

// Flies a field for ten minutes.
pub fn fly(edit today: Day, battery: Size, finished: Size, charge_left: Percent, field: Size = 0) {
  today.launch(today.offer(field, battery) else panic("no flight is offered"))
  today.advance_to(today.now + 600)
  today.land(Report { finished, charge_left, is_typical: true })
}

// The small farm, after earlier days that covered the first strips. The pilot numbers them from 1.
pub fn begun_farm(reached: Size, rejected: [Size]) -> Plan {
  coverage = Coverage { reached, gaps: Set.of(rejected.map(strip => strip - 1)) }
  earlier = paddock.earlier_from(Strips { count: 20, coverage }, 40)
  Plan { ..small_farm, fields: [Field { ..paddock, earlier }] }
}

// The first field has its first `count` strips covered, and no other.
pub fn has_covered_first(today: Day, count: Size) -> Bool {
  today.strips(0).covered() == List.filled_by(count, strip => strip)
}

// Rejects strips of the first field, as the pilot numbers them.
pub fn reject(edit today: Day, first: Int, last: Int) {
  today.reject(rejection.choose(today.plan.fields[0].id, today.strips(0), first, last))
}

// Corrects a flight's last strip. The pilot numbers both from 1, and a `last` of 0 is None.
pub fn correct(edit today: Day, number: Size, last: Size) {
  shown = copy today.flights[number - 1]
  finished = if last == 0 { 0 } else { last - shown.launch.first() }
  today.correct(Correction { position: number - 1, shown, finished })
}
