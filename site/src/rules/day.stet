// A day of flying. Other files can read a Day, but only the functions here and in its parts can
// change one, and each of them has to keep the claims below.
import format { Flat }
import json { Json }
import ./correction { Correction, Photos }
import ./farm_coverage { FarmCoverage }
import ./flight { Flight, Launch, Report }
import ./history
import ./pace { Pace }
import ./pack { Pack }
import ./plan { Percent, Plan, Seconds, Weather }
import ./refusal { Refusal }
import ./rejection { Choice, Rejection }
import ./route { Course }
import ./sortie { Limits, Sortie }
import ./strips { Coverage, Strips, between }

part day/batteries, day/evidence, day/flights, day/offers

// A time that a battery spent on the charger, which is over.
pub data Charge { battery: Size, from: Seconds, until: Seconds }

pub type Day {
  pub readonly plan: Plan,
  pub readonly now: Seconds,
  pub readonly packs: List<Pack>,
  // Being flat, this is saved among the day's own fields. `Day.strips` gives a field's.
  coverage: Flat<FarmCoverage>,
  pub readonly airborne: Launch? = none,
  pub readonly flights: List<Flight> = [],
  pub readonly charges: List<Charge> = [],
  pub readonly rejections: List<Rejection> = [],
}
  claim @packs.size == @plan.batteries.size and @coverage.value.size() == @plan.fields.size
  claim every field, _ in @plan.fields {
    @plan.strips(field).coverage.reached
      <= @coverage.value.reached_in(field)
      <= @plan.strip_count(field)
  }
  // A strip is covered only if it was flown in full since it was last rejected. If the next one is
  // covered too, one flight finished both, since either was.
  // allow(slow-guard): A day has tens of flights, and a field at most 600 strips.
  claim every field, _ in @plan.fields {
    (earlier, covered) = (@plan.strips(field), @coverage.value.of(field))
    every strip in 0..covered.reached {
      if is_covered(covered, strip) {
        were_flown_together(earlier, @flights, @rejections, field, strip, strip)
          and if is_covered(covered, strip + 1) {
            were_flown_together(earlier, @flights, @rejections, field, strip, strip + 1)
          }
      }
    }
  }
  claim every it in @rejections { it.flights_before <= @flights.size }
  // A flight that finished nothing may have begun on a strip that a correction has since taken off.
  claim every flown in @flights {
    flown.launch.field < @plan.fields.size
      and (flown.report.finished == 0
        or flown.end() <= @coverage.value.reached_in(flown.launch.field))
  }
  // The flight in the air began on a covered strip or the field's first, and its battery is in the
  // aircraft.
  claim if @airborne is some(launch) {
    launch.field < @plan.fields.size
      and (launch.first() == 0 or is_covered(@coverage.value.of(launch.field), launch.first()))
      and launch.sortie.end() <= @plan.strip_count(launch.field)
      and launch.battery < @packs.size
      and @packs[launch.battery].place == :aircraft
  }
  // No other battery is in the aircraft.
  claim every battery, pack in @packs {
    if pack.place == :aircraft { @airborne?.battery == battery }
  }
  // A battery that's on the charger went on after it had cooled from every one of its flights.
  claim every pack in @packs {
    if pack.place is :charger(since) { pack.cool_at <= since <= @now }
  }
  claim every flown in @flights {
    flown.launch.battery < @packs.size
      and flown.landed_at + @plan.gear.cooling_minutes * 60 <= @packs[flown.launch.battery].cool_at
  }
  claim every flown in @flights { flown.landed_at <= @now }
  claim @packs.count(pack => pack.is_charging()) <= @plan.gear.bays
  claim every method { @keeps_warmth_of(old self) }
  // A battery's reading changes only when the pilot gives a new one, or takes one back.
  claim every method except [land, take_reading, rewind] {
    @packs.size == old @packs.size
      and every battery, pack in old @packs { @packs[battery].charge == pack.charge }
  }
  // The same goes for the weather, and for the flights and rejections that the coverage rests on.
  claim every method except [set_weather, rewind] { @plan.weather == old @plan.weather }
  claim every method except [land, correct, take_reading, rewind] { @flights == old @flights }
  claim every method except [land, correct, rewind] {
    every field, _ in @plan.fields {
      @coverage.value.reached_in(field) == (old @coverage).value.reached_in(field)
    }
  }
  claim every method except [reject, rewind] { @rejections == old @rejections }
  claim every method except [land, reject, correct, rewind] { @coverage == old @coverage }
  // The harm: a reading from before a flight isn't relied on after it. A battery that leaves the
  // aircraft without a landing report counts as empty.
  claim every method except [land] {
    every battery, was in old @packs {
      pack = @packs[battery]
      if was.place == :aircraft and pack.place != :aircraft { pack.charge == 0 }
    }
  }

pub Day is Json

// The claims have their own wording of this, so that a slip in `Strips.is_covered` would show.
spec fn is_covered(covered: Coverage, strip: Int) -> Bool {
  0 <= strip < covered.reached and not covered.gaps.has(strip)
}

// Nothing cools a battery but time. However one comes out of the aircraft, it has the whole cooling
// time ahead of it, and that's never brought forward.
pub spec fn Day.keeps_warmth_of(self, before: Day) -> Bool {
  @has_plan_of(before) and @now >= before.now and every battery, was in before.packs {
    pack = @packs[battery]
    has_come_out = was.place == :aircraft and pack.place != :aircraft
    pack.cool_at >= was.cool_at
      and if has_come_out {
        pack.cool_at >= before.now + before.plan.gear.cooling_minutes * 60
      }
  }
}

// Only the weather can change during a day.
pub fn Day.has_plan_of(self, other: Day) -> Bool {
  claim result
    == (@plan.fields == other.plan.fields
      and @plan.batteries == other.plan.batteries
      and @plan.gear == other.plan.gear
      and @plan.past_flights == other.plan.past_flights
      and @plan.departed == other.plan.departed)

  Plan { ..@plan, weather: other.plan.weather } == other.plan
}

// A real day has a `midnight`, in seconds since 1970, since its batteries may still be warm from a
// day that has only just ended.
pub fn Day.new(plan: Plan, now: Seconds, midnight: Int? = none) -> Day {
  claim result.plan == plan and result.now == now and result.flights.is_empty()
  claim every i, _ in plan.fields { result.strips(i) == plan.strips(i) }
  claim every i, battery in plan.batteries {
    pack = result.packs[i]
    pack.charge == battery.charge
      and pack.place == :shelf
      and pack.cool_at
        == (if midnight is some(start) { battery.warm_until(plan.gear) - start } else { now })
  }

  claim if midnight is some(start) {
    every i, battery in plan.batteries { start + result.packs[i].cool_at >= battery.cool_at }
  }

  packs = plan.batteries.map(battery => {
    cool_at = if midnight is some(start) { battery.warm_until(plan.gear) - start } else { now }
    Pack { charge: battery.charge, place: :shelf, cool_at }
  })

  fields = plan.fields.map(field => field.strips(plan.gear.spacing).coverage)
  Day { plan, now, packs, coverage: Flat(FarmCoverage(fields)) }
}

// The day's clock never runs backward, even if the device's does.
pub fn Day.advance_to(edit self, time: Seconds) { @now = max(@now, time) }

pub fn Day.set_weather(edit self, weather: Weather) {
  claim identical(self, Day { ..old self, plan: Plan { ..old @plan, weather } })

  @plan.weather = weather
}

pub fn Day.strips(self, field: Size) -> Strips {
  require field < @plan.fields.size

  Strips { count: @plan.strip_count(field), coverage: @coverage.value.of(field) }
}

// The fields that still have strips to fly.
pub fn Day.open_fields(self) -> List<Size> {
  claim every field in result { field < @plan.fields.size }
  claim every field, _ in @plan.fields { result.has(field) == not @strips(field).is_complete() }

  between(0, @plan.fields.size).filter(field => not @strips(field).is_complete())
}

pub spec fn Day.is_all_covered(self) -> Bool {
  every field, _ in @plan.fields {
    every strip in 0..@plan.strip_count(field) { @strips(field).is_covered(strip) }
  }
}

// Takes back what was recorded since `earlier`, for Undo on a real day. The time has still passed,
// and the aircraft may have flown, so no battery is any cooler for it. One that has been in the
// aircraft since counts as empty until it's read, and doesn't go back on the charger.
pub fn Day.rewind(edit self, earlier: Day) {
  claim succeeds == (old self).has_plan_of(earlier)
  claim if fails { identical(self, old self) }
  claim if succeeds {
    identical(self, Day { ..earlier, now: max(old @now, earlier.now), packs: @packs })
      and every battery, was in earlier.packs {
        @packs[battery].is_no_cooler_copy_of(was, (old @packs)[battery])
      }
  }

  // However far back it goes, a battery that has been warmed since then isn't taken to be charged.
  claim if succeeds {
    every battery, pack in @packs {
      if pack.place != :aircraft and pack.cool_at > earlier.packs[battery].cool_at {
        pack.charge == 0
      }
    }
  }

  if not @has_plan_of(earlier) { fail Refusal.another_day }

  var packs = earlier.packs
  for battery, current in @packs {
    is_coming_out = current.place == :aircraft and packs[battery].place != :aircraft
    packs[battery].keep_warm_until(current.cool_at)
    if is_coming_out {
      packs[battery].keep_warm_until(@now + @plan.gear.cooling_time())
      packs[battery].charge = 0
    }
  }

  self = Day { ..earlier, now: max(@now, earlier.now), packs }
}
