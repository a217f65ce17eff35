// The search for the flight that a battery can make, and what every offer promises.
part of day

pub fn Day.pace(self, battery: Size) -> Pace {
  claim result.minutes == @plan.batteries[battery].minutes
  claim pace.is_learned_from(
    result.drain,
    pace.counting_for(battery, history.samples(@plan), @packs),
    pace.counting_for(battery, flight.what_each_says(@flights).filter_map(it => it), @packs),
    battery,
  )
  claim if every flown in @flights { not flown.counts() } { result.drain >= 100 }

  // The harm: a battery isn't estimated lighter than on its own last flight, whenever that was.
  claim flight.heeds_last(@flights, battery, result.drain)
  claim flight.has_counted(@flights, battery) or history.heeds_last(@plan, battery, result.drain)

  drain = flight.drain_after(history.samples(@plan), @flights, @packs, battery)
  Pace { minutes: @plan.batteries[battery].minutes, drain }
}

// The longest flight within some limits, over the lowest of a field's runs that it can add to.
pub fn Day.sortie(self, field: Size, limits: Limits) -> Sortie? {
  require field < @plan.fields.size
  claim if result is some(found) {
    @strips(field).starts_a_run(found.course.first)
      and identical(@course(field, found.course.first), some(found.course))
      and found.limits == limits
      and found.route == found.course.route(found.count)
      and found.course.has_every_leg(found.route, found.count)
      and found.covers_what_fits(@strips(field))
  }

  claim @has_no_sortie_below(field, result?.course.first else @plan.strip_count(field), limits)

  strips = @strips(field)
  for first in 0..strips.count {
    invariant @has_no_sortie_below(field, first, limits)

    if not strips.starts_a_run(first) { continue }
    if @sortie_from(field, first, limits) is some(found) { return found }
  }

  none
}

// The same, over the run that starts at `first`.
pub fn Day.sortie_from(self, field: Size, first: Size, limits: Limits) -> Sortie? {
  require field < @plan.fields.size
  claim if result is some(found) {
    identical(@course(field, first), some(found.course))
      and found.limits == limits
      and found.route == found.course.route(found.count)
      and found.course.has_every_leg(found.route, found.count)
      and found.covers_what_fits(@strips(field))
  } else {
    not @can_add_to(field, first, limits)
  }

  sortie.longest(try @course(field, first), @strips(field), limits)
}

// There's none if the wind is now over the limit.
fn Day.course(self, field: Size, first: Size) -> Course? {
  air = try route.flyable_air(@plan.gear.airspeed, @plan.weather.wind)
  Course { field: @plan.fields[field], spacing: @plan.gear.spacing, first, air }
}

pub fn Day.limits(self, battery: Size) -> Limits {
  claim result.charge == @packs[battery].charge and result.reserve == @plan.gear.reserve
  claim result.pace == @pace(battery) and @now + result.light_left == @plan.weather.light.until * 60

  Limits {
    charge: @packs[battery].charge,
    reserve: @plan.gear.reserve,
    pace: @pace(battery),
    light_left: @plan.weather.light.end() - @now,
  }
}

// The flight that this battery could make over this field, if it took off now.
pub fn Day.offer(self, field: Size, battery: Size) -> Launch? {
  require field < @plan.fields.size, battery < @packs.size
  claim if result is some(launch) { @is_sound(launch) }
  claim if result is some(launch) { launch.field == field and launch.battery == battery }

  // It covers as many new strips as fit, and passes over no run that the battery could add to.
  claim if result is some(launch) { launch.sortie.covers_what_fits(@strips(field)) }
  claim if @is_ready(battery) and @now >= @plan.weather.light.from * 60 {
    @has_no_sortie_below(field, result?.first() else @plan.strip_count(field), @limits(battery))
  }

  // The harm, from the battery's side: it isn't sent up again while it's warm from any flight.
  claim if result is not none {
    every flown in @flights {
      flown.launch.battery != battery or @now - flown.landed_at >= @plan.gear.cooling_minutes * 60
    }
  }

  if @airborne is not none or not @packs[battery].is_rested(@now) { return none }
  if @now < @plan.weather.light.start() { return none }
  Launch { field, battery, at: @now, sortie: try @sortie(field, @limits(battery)) }
}

// The aircraft is down, and the battery is on the shelf and has cooled.
spec fn Day.is_ready(self, battery: Size) -> Bool {
  @airborne is none and @packs[battery].place == :shelf and @packs[battery].cool_at <= @now
}

spec fn Day.has_no_sortie_below(self, field: Size, strip: Size, limits: Limits) -> Bool {
  every first in 0..strip {
    not @strips(field).starts_a_run(first) or @sortie_from(field, first, limits) is none
  }
}

// Nothing stands in the way of a flight from `first` that would add a strip.
spec fn Day.can_add_to(self, field: Size, first: Size, limits: Limits) -> Bool {
  (gear, wind) = (@plan.gear, @plan.weather.wind)
  if wind.speed * 3 > gear.airspeed * 2 { return false }

  course = Course {
    field: @plan.fields[field],
    spacing: gear.spacing,
    first,
    air: route.Air { airspeed: gear.airspeed, wind },
  }

  not sortie.gains_nothing_after(course, @strips(field), limits, 0)
}

// What every offer promises. Its estimate is for the real field, wind and battery, and leaves the
// reserve and some light once it's home. It begins on a run's first strip, with one strip of
// overlap, stays within that run, and ends on a strip that adds to the coverage.
pub spec fn Day.is_sound(self, launch: Launch) -> Bool {
  (course, limits) = (launch.sortie.course, launch.sortie.limits)
  strips = @strips(launch.field)
  @is_ready(launch.battery)
    and course.field == @plan.fields[launch.field]
    and course.spacing == @plan.gear.spacing
    and course.air.wind == @plan.weather.wind
    and course.air.airspeed == @plan.gear.airspeed
    and course.air.wind.speed * 3 <= course.air.airspeed * 2
    and limits.charge == @packs[launch.battery].charge
    and limits.reserve == @plan.gear.reserve
    and limits.pace == @pace(launch.battery)
    and flight.heeds_last(@flights, launch.battery, limits.pace.drain)
    and launch.sortie.route == course.route(launch.sortie.count)
    and course.has_every_leg(launch.sortie.route, launch.sortie.count)
    and sortie.is_safe(launch.sortie.route, limits)
    and launch.at == @now
    and @now >= @plan.weather.light.from * 60
    and @now + limits.light_left == @plan.weather.light.until * 60
    and strips.starts_a_run(course.first)
    and launch.sortie.adds_to_its_run(strips)
    and launch.sortie.overlaps_by_one(strips)
}
