// A day of flying. Other files can read a Day, but only the functions here and in its parts can
// change one, and each of them has to keep the claims below.
import json { Json }
import ./correction { Correction, Photos }
import ./flight { Flight, Launch, Report }
import ./history
import ./pace { Pace }
import ./pack { Pack }
import ./plan { Percent, Plan, Seconds, Weather }
import ./refusal { Refusal }
import ./rejection { Choice, Rejection }
import ./route { Course }
import ./sortie { Limits, Sortie }
import ./strips { Coverage, Strips, between }

part day/batteries, day/evidence, day/flights, day/offers

// A time that a battery spent on the charger, which is over.
pub data Charge { battery: Size, from: Seconds, until: Seconds }

pub type Day {
  pub readonly plan: Plan,
  pub readonly now: Seconds,
  pub readonly packs: List<Pack>,
  // Each field's `Coverage`, in the form that days are saved in. Read it by `Day.strips`, and write
  // it by `set_coverage`. The oldest saved days have no `gaps`.
  reached: List<Size>,
  gaps: Map<Size, Set<Size>> = Map(),
  pub readonly airborne: Launch? = none,
  pub readonly flights: List<Flight> = [],
  pub readonly charges: List<Charge> = [],
  pub readonly rejections: List<Rejection> = [],
}
  claim @packs.size == @plan.batteries.size and @reached.size == @plan.fields.size
  claim every field, count in @reached {
    @plan.strips(field).coverage.reached <= count <= @plan.strip_count(field)
  }
  claim every field, count in @reached {
    if @gaps.get(field) is some(strips) { strips.all(strip => strip < count) }
  }
  // A strip is covered only if it was flown in full since it was last rejected. If the next one is
  // covered too, one flight finished both, since either was.
  // allow(slow-guard): A day has tens of flights, and a field at most 600 strips.
  claim every field, count in @reached {
    earlier = @plan.strips(field)
    every strip in 0..count {
      if is_covered(@reached, @gaps, field, strip) {
        were_flown_together(earlier, @flights, @rejections, field, strip, strip)
          and if is_covered(@reached, @gaps, field, strip + 1) {
            were_flown_together(earlier, @flights, @rejections, field, strip, strip + 1)
          }
      }
    }
  }
  claim every it in @rejections { it.flights_before <= @flights.size }
  // A flight that finished nothing may have begun on a strip that a correction has since taken off.
  claim every flown in @flights {
    flown.launch.field < @reached.size
      and (flown.report.finished == 0 or flown.end() <= @reached[flown.launch.field])
  }
  // The flight in the air began on a covered strip or the field's first, and its battery is in the
  // aircraft.
  claim if @airborne is some(launch) {
    launch.field < @reached.size
      and (launch.first() == 0 or is_covered(@reached, @gaps, launch.field, launch.first()))
      and launch.sortie.end() <= @plan.strip_count(launch.field)
      and launch.battery < @packs.size
      and @packs[launch.battery].place == :aircraft
  }
  // No other battery is in the aircraft.
  claim every battery, pack in @packs {
    if pack.place == :aircraft { @airborne?.battery == battery }
  }
  // A battery that's on the charger went on after it had cooled from every one of its flights.
  claim every pack in @packs {
    if pack.place is :charger(since) { pack.cool_at <= since <= @now }
  }
  claim every flown in @flights {
    flown.launch.battery < @packs.size
      and flown.landed_at + @plan.gear.cooling_minutes * 60 <= @packs[flown.launch.battery].cool_at
  }
  claim every flown in @flights { flown.landed_at <= @now }
  claim @packs.count(pack => pack.is_charging()) <= @plan.gear.bays
  claim every method { @keeps_warmth_of(old self) }
  // A battery's reading changes only when the pilot gives a new one, or takes one back.
  claim every method except [land, take_reading, rewind] {
    @packs.size == old @packs.size
      and every battery, pack in old @packs { @packs[battery].charge == pack.charge }
  }
  // The same goes for the weather, and for the flights and rejections that the coverage rests on.
  claim every method except [set_weather, rewind] { @plan.weather == old @plan.weather }
  claim every method except [land, correct, take_reading, rewind] { @flights == old @flights }
  claim every method except [land, correct, rewind] { @reached == old @reached }
  claim every method except [reject, rewind] { @rejections == old @rejections }
  claim every method except [land, reject, correct, rewind] { @gaps == old @gaps }
  // The harm: a reading from before a flight isn't relied on after it. A battery that leaves the
  // aircraft without a landing report counts as empty.
  claim every method except [land] {
    every battery, was in old @packs {
      pack = @packs[battery]
      if was.place == :aircraft and pack.place != :aircraft { pack.charge == 0 }
    }
  }

pub Day is Json { reached as "covered", gaps as "rejected" }

// The claims on a Day are tested when one is read back, so they can't call its methods.
spec fn is_covered(reached: [Size], gaps: Map<Size, Set<Size>>, field: Size, strip: Int) -> Bool {
  0 <= strip < reached[field] and not (gaps.get(field) is some(strips) and strips.has(strip))
}

// Nothing cools a battery but time. However one comes out of the aircraft, it has the whole cooling
// time ahead of it, and that's never brought forward.
pub spec fn Day.keeps_warmth_of(self, before: Day) -> Bool {
  @has_plan_of(before) and @now >= before.now and every battery, was in before.packs {
    pack = @packs[battery]
    has_come_out = was.place == :aircraft and pack.place != :aircraft
    pack.cool_at >= was.cool_at
      and if has_come_out {
        pack.cool_at >= before.now + before.plan.gear.cooling_minutes * 60
      }
  }
}

// Only the weather can change during a day.
pub fn Day.has_plan_of(self, other: Day) -> Bool {
  claim result
    == (@plan.fields == other.plan.fields
      and @plan.batteries == other.plan.batteries
      and @plan.gear == other.plan.gear
      and @plan.past_flights == other.plan.past_flights
      and @plan.departed == other.plan.departed)

  Plan { ..@plan, weather: other.plan.weather } == other.plan
}

// A real day has a `midnight`, in seconds since 1970, since its batteries may still be warm from a
// day that has only just ended.
pub fn Day.new(plan: Plan, now: Seconds, midnight: Int? = none) -> Day {
  claim result.plan == plan and result.now == now and result.flights.is_empty()
  claim every i, _ in plan.fields { result.strips(i) == plan.strips(i) }
  claim every i, battery in plan.batteries {
    pack = result.packs[i]
    pack.charge == battery.charge
      and pack.place == :shelf
      and pack.cool_at
        == (if midnight is some(start) { battery.warm_until(plan.gear) - start } else { now })
  }

  claim if midnight is some(start) {
    every i, battery in plan.batteries { start + result.packs[i].cool_at >= battery.cool_at }
  }

  packs = plan.batteries.map(battery => {
    cool_at = if midnight is some(start) { battery.warm_until(plan.gear) - start } else { now }
    Pack { charge: battery.charge, place: :shelf, cool_at }
  })

  reached = between(0, plan.fields.size).map(field => plan.strips(field).coverage.reached)
  gaps = Map.of(between(0, plan.fields.size), field => (field, plan.strips(field).coverage.gaps))
  Day { plan, now, packs, reached, gaps }
}

// The day's clock never runs backward, even if the device's does.
pub fn Day.advance_to(edit self, time: Seconds) { @now = max(@now, time) }

pub fn Day.set_weather(edit self, weather: Weather) {
  claim identical(self, Day { ..old self, plan: Plan { ..old @plan, weather } })

  @plan.weather = weather
}

pub fn Day.strips(self, field: Size) -> Strips {
  require field < @plan.fields.size

  Strips {
    count: @plan.strip_count(field),
    coverage: Coverage { reached: @reached[field], gaps: @gaps.get(field) else Set() },
  }
}

// This isn't a method, since the day's claims don't hold until the rest of the step is done.
fn set_coverage(
  edit reached: List<Size>,
  edit gaps: Map<Size, Set<Size>>,
  field: Size,
  covered: Coverage,
) {
  reached[field] = covered.reached
  gaps[field] = covered.gaps
}

// The fields that still have strips to fly.
pub fn Day.open_fields(self) -> List<Size> {
  claim every field in result { field < @plan.fields.size }
  claim every field, _ in @plan.fields { result.has(field) == not @strips(field).is_complete() }

  between(0, @plan.fields.size).filter(field => not @strips(field).is_complete())
}

pub spec fn Day.is_all_covered(self) -> Bool {
  every field, _ in @plan.fields {
    every strip in 0..@plan.strip_count(field) { @strips(field).is_covered(strip) }
  }
}

// Takes back what was recorded since `earlier`, for Undo on a real day. The time has still passed,
// and the aircraft may have flown, so no battery is any cooler for it. One that has been in the
// aircraft since counts as empty until it's read, and doesn't go back on the charger.
pub fn Day.rewind(edit self, earlier: Day) {
  claim succeeds == (old self).has_plan_of(earlier)
  claim if fails { identical(self, old self) }
  claim if succeeds {
    identical(self, Day { ..earlier, now: max(old @now, earlier.now), packs: @packs })
      and every battery, was in earlier.packs {
        @packs[battery].is_no_cooler_copy_of(was, (old @packs)[battery])
      }
  }

  // However far back it goes, a battery that has been warmed since then isn't taken to be charged.
  claim if succeeds {
    every battery, pack in @packs {
      if pack.place != :aircraft and pack.cool_at > earlier.packs[battery].cool_at {
        pack.charge == 0
      }
    }
  }

  if not @has_plan_of(earlier) { fail Refusal.another_day }

  var packs = earlier.packs
  for battery, current in @packs {
    is_coming_out = current.place == :aircraft and packs[battery].place != :aircraft
    packs[battery].keep_warm_until(current.cool_at)
    if is_coming_out {
      packs[battery].keep_warm_until(@now + @plan.gear.cooling_time())
      packs[battery].charge = 0
    }
  }

  self = Day { ..earlier, now: max(@now, earlier.now), packs }
}
