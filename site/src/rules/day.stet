// A day of flying. Other files can read a Day, but only the functions here can change one, and each
// of them has to keep the claims below.
import json { Json }
import ./flight { Flight, Launch, Report }
import ./pace { Pace }
import ./plan { Percent, Plan, Seconds, Weather }
import ./route { Course }
import ./sortie { Limits, Sortie }

pub type Place = shelf | aircraft

// The state of one of the plan's batteries.
pub data Pack { charge: Percent, place: Place, cool_at: Seconds }

pub type Refusal = not_offered | not_flying | impossible_report

pub type Day {
  pub readonly plan: Plan,
  pub readonly now: Seconds,
  pub readonly packs: List<Pack>,
  // For each field, how many strips are covered. They're always its first ones.
  pub readonly covered: List<Size>,
  pub readonly airborne: Launch? = none,
  pub readonly flights: List<Flight> = [],
}
  claim @packs.size == @plan.batteries.size and @covered.size == @plan.fields.size
  // A strip is covered only if some flight finished it, and every finished strip is covered.
  // allow(slow-guard): A day has tens of flights, and a field at most 600 strips.
  claim every field, count in @covered {
    every strip in 0..count {
      any flown in @flights { flown.finished_strip(field, strip) }
    }
  }
  claim every flown in @flights {
    flown.launch.field < @covered.size and flown.end() <= @covered[flown.launch.field]
  }
  claim every field, count in @covered { count <= @plan.strip_count(field) }
  // The flight in the air began on the last covered strip, and its battery is in the aircraft.
  claim if @airborne is some(launch) {
    launch.field < @covered.size
      and launch.first() == max(@covered[launch.field] - 1, 0)
      and launch.sortie.end() <= @plan.strip_count(launch.field)
      and launch.battery < @packs.size
      and @packs[launch.battery].place == :aircraft
  }

pub Day is Json

pub fn Day.new(plan: Plan, now: Seconds) -> Day {
  Day {
    plan,
    now,
    packs: plan.batteries.map(it => Pack { charge: it.charge, place: :shelf, cool_at: now }),
    covered: List.filled(plan.fields.size, 0),
  }
}

// The day's clock never runs backward, even if the device's does.
pub fn Day.advance_to(edit self, time: Seconds) { @now = max(@now, time) }

pub fn Day.set_weather(edit self, weather: Weather) { @plan.weather = weather }

pub fn Day.pace(self, battery: Size) -> Pace {
  samples = @flights.filter_map(flown => flown.sample())
  Pace { minutes: @plan.batteries[battery].minutes, drain: pace.learned_drain(samples, battery) }
}

// Whether the battery is on the shelf and has cooled.
pub fn Day.is_rested(self, battery: Size) -> Bool {
  @packs[battery].place == :shelf and @packs[battery].cool_at <= @now
}

// The strip that a field's next flight begins on.
pub fn Day.resume_strip(self, field: Size) -> Size { max(@covered[field] - 1, 0) }

// The longest flight that adds to a field within some limits, in the wind as it is now.
pub fn Day.sortie(self, field: Size, limits: Limits) -> Sortie? {
  air = try route.flyable_air(@plan.gear.airspeed, @plan.weather.wind)
  first = @resume_strip(field)
  course = Course { field: @plan.fields[field], spacing: @plan.gear.spacing, first, air }
  sortie.longest(course, @covered[field] - first + 1, limits)
}

pub fn Day.limits(self, battery: Size) -> Limits {
  Limits {
    charge: @packs[battery].charge,
    reserve: @plan.gear.reserve,
    pace: @pace(battery),
    light_left: @plan.weather.light.end() - @now,
  }
}

// The flight that this battery could make over this field, if it took off now.
pub fn Day.offer(self, field: Size, battery: Size) -> Launch? {
  claim if result is some(launch) { @is_sound(launch) }
  claim if result is some(launch) { launch.field == field and launch.battery == battery }

  if @airborne is not none or not @is_rested(battery) { return none }
  if @now < @plan.weather.light.start() { return none }
  Launch { field, battery, at: @now, sortie: try @sortie(field, @limits(battery)) }
}

// What every offer promises. Its estimate is for the real field, wind and battery, and leaves the
// reserve and some light once it's home. It overlaps by exactly one strip, and adds at least one.
pub spec fn Day.is_sound(self, launch: Launch) -> Bool {
  (course, limits) = (launch.sortie.course, launch.sortie.limits)
  covered = @covered[launch.field]
  course.field == @plan.fields[launch.field]
    and course.spacing == @plan.gear.spacing
    and course.air.wind == @plan.weather.wind
    and course.air.airspeed == @plan.gear.airspeed
    and limits.charge == @packs[launch.battery].charge
    and limits.reserve == @plan.gear.reserve
    and limits.pace == @pace(launch.battery)
    and launch.sortie.route == course.route(launch.sortie.count)
    and sortie.is_safe(launch.sortie.route, limits)
    and launch.at == @now
    and @now >= @plan.weather.light.from * 60
    and @now + limits.light_left == @plan.weather.light.until * 60
    and course.first == (if covered == 0 { 0 } else { covered - 1 })
    and course.first + launch.sortie.count > covered
}

// Takes off on a flight that the pilot was shown. The offer is worked out again, since time has
// passed, and it has to be for the same strips.
pub fn Day.launch(edit self, shown: Launch) {
  claim if succeeds { @airborne is some(launch) and (old self).is_sound(launch) }
  claim if fails { identical(self, old self) }

  fresh = @offer(shown.field, shown.battery) else fail Refusal.not_offered
  if fresh.first() != shown.first() or fresh.sortie.count != shown.sortie.count {
    fail Refusal.not_offered
  }

  @packs[fresh.battery].place = :aircraft
  @airborne = fresh
}

pub fn Day.land(edit self, report: Report) {
  claim if succeeds {
    old @airborne is some(launch)
      and @flights == old @flights + [Flight { launch, landed_at: @now, report }]
      and @packs[launch.battery].charge == report.charge_left
  }

  claim if fails { identical(self, old self) }

  launch = @airborne else fail Refusal.not_flying
  if report.finished > launch.sortie.count or report.charge_left > launch.sortie.limits.charge {
    fail Refusal.impossible_report
  }

  flown = Flight { launch, landed_at: @now, report }
  cool_at = @now + @plan.gear.cooling_time()
  @packs[launch.battery] = Pack { charge: report.charge_left, place: :shelf, cool_at }
  @covered[launch.field] = max(@covered[launch.field], flown.end())
  @flights.push(flown)
  @airborne = none
}
