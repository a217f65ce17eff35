// A day of flying. Other files can read a Day, but only the functions here can change one, and each
// of them has to keep the claims below.
import json { Json }
import ./correction { Correction, Photos }
import ./flight { Flight, Launch, Report }
import ./history
import ./pace { Pace }
import ./pack { Pack }
import ./plan { Percent, Plan, Seconds, Weather }
import ./refusal { Refusal }
import ./rejection { Choice, Rejection }
import ./route { Course }
import ./sortie { Limits, Sortie }
import ./strips { Strips, between }

// A time that a battery spent on the charger, which is over.
pub data Charge { battery: Size, from: Seconds, until: Seconds }

pub type Day {
  pub readonly plan: Plan,
  pub readonly now: Seconds,
  pub readonly packs: List<Pack>,
  // These two are by field, and make up its `Strips`. An older page's days have no `rejected`.
  reached: List<Size>,
  rejected: Map<Size, Set<Size>> = Map(),
  pub readonly airborne: Launch? = none,
  pub readonly flights: List<Flight> = [],
  pub readonly charges: List<Charge> = [],
  pub readonly rejections: List<Rejection> = [],
}
  claim @packs.size == @plan.batteries.size and @reached.size == @plan.fields.size
  claim every field, count in @reached {
    @plan.strips(field).reached <= count <= @plan.strip_count(field)
  }
  claim every field, count in @reached {
    if @rejected.get(field) is some(strips) { strips.all(strip => strip < count) }
  }
  // A strip is covered only if it was flown in full since it was last rejected. If the next one is
  // covered too, one flight finished both, since either was.
  // allow(slow-guard): A day has tens of flights, and a field at most 600 strips.
  claim every field, count in @reached {
    earlier = @plan.strips(field)
    every strip in 0..count {
      if is_covered(@reached, @rejected, field, strip) {
        were_flown_together(earlier, @flights, @rejections, field, strip, strip)
          and if is_covered(@reached, @rejected, field, strip + 1) {
            were_flown_together(earlier, @flights, @rejections, field, strip, strip + 1)
          }
      }
    }
  }
  claim every it in @rejections { it.flights_before <= @flights.size }
  // A flight that finished nothing may have begun on a strip that a correction has since taken off.
  claim every flown in @flights {
    flown.launch.field < @reached.size
      and (flown.report.finished == 0 or flown.end() <= @reached[flown.launch.field])
  }
  // The flight in the air began on a covered strip or the field's first, and its battery is in the
  // aircraft.
  claim if @airborne is some(launch) {
    launch.field < @reached.size
      and (launch.first() == 0 or is_covered(@reached, @rejected, launch.field, launch.first()))
      and launch.sortie.end() <= @plan.strip_count(launch.field)
      and launch.battery < @packs.size
      and @packs[launch.battery].place == :aircraft
  }
  // No other battery is in the aircraft.
  claim every battery, pack in @packs {
    if pack.place == :aircraft { @airborne?.battery == battery }
  }
  // A battery that's on the charger went on after it had cooled from every one of its flights.
  claim every pack in @packs {
    if pack.place is :charger(since) { pack.cool_at <= since <= @now }
  }
  claim every flown in @flights {
    flown.launch.battery < @packs.size
      and flown.landed_at + @plan.gear.cooling_minutes * 60 <= @packs[flown.launch.battery].cool_at
  }
  claim every flown in @flights { flown.landed_at <= @now }
  claim @packs.count(pack => pack.is_charging()) <= @plan.gear.bays
  claim every method { @keeps_warmth_of(old self) }
  // A battery's reading changes only when the pilot gives a new one, or takes one back.
  claim every method except [land, take_reading, rewind] {
    @packs.size == old @packs.size
      and every battery, pack in old @packs { @packs[battery].charge == pack.charge }
  }
  // The same goes for the weather, and for the flights and rejections that the coverage rests on.
  claim every method except [set_weather, rewind] { @plan.weather == old @plan.weather }
  claim every method except [land, correct, take_reading, rewind] { @flights == old @flights }
  claim every method except [land, correct, rewind] { @reached == old @reached }
  claim every method except [reject, rewind] { @rejections == old @rejections }
  claim every method except [land, reject, correct, rewind] { @rejected == old @rejected }
  // The harm: a reading from before a flight isn't relied on after it. A battery that leaves the
  // aircraft without a landing report counts as empty.
  claim every method except [land] {
    every battery, was in old @packs {
      pack = @packs[battery]
      if was.place == :aircraft and pack.place != :aircraft { pack.charge == 0 }
    }
  }

pub Day is Json { reached as "covered" }

// The claims on a Day are tested when one is read back, so they can't call its methods.
spec fn is_covered(
  reached: [Size],
  rejected: Map<Size, Set<Size>>,
  field: Size,
  strip: Int,
) -> Bool {
  0 <= strip < reached[field] and not (rejected.get(field) is some(strips) and strips.has(strip))
}

// One of the day's flights finished both strips, or the `earlier` days left both covered, and
// neither has been rejected since.
fn were_flown_together(
  earlier: Strips,
  flights: [Flight],
  rejections: [Rejection],
  field: Size,
  a: Int,
  b: Int,
) -> Bool {
  claim never panics
  claim terminates

  since_a = rejection.flights_before_last(rejections, field, a)
  since_b = rejection.flights_before_last(rejections, field, b)
  since = min(max(since_a else 0, since_b else 0), flights.size)
  (since_a is none and since_b is none and earlier.is_covered(a) and earlier.is_covered(b))
    or flights[since..].any(it => it.finished_strip(field, a) and it.finished_strip(field, b))
}

// A correction works that out in its own way.
proof fn photos_show_what_was_flown_together(photos: Photos, a: Size, b: Size) {
  require every it in photos.rejections { it.flights_before <= photos.flights.size }
  claim photos.show_both(a, b)
    == were_flown_together(photos.earlier, photos.flights, photos.rejections, photos.field, a, b)
}

// Nothing cools a battery but time. However one comes out of the aircraft, it has the whole cooling
// time ahead of it, and that's never brought forward.
pub spec fn Day.keeps_warmth_of(self, before: Day) -> Bool {
  @has_plan_of(before) and @now >= before.now and every battery, was in before.packs {
    pack = @packs[battery]
    has_come_out = was.place == :aircraft and pack.place != :aircraft
    pack.cool_at >= was.cool_at
      and if has_come_out {
        pack.cool_at >= before.now + before.plan.gear.cooling_minutes * 60
      }
  }
}

// Only the weather can change during a day.
pub fn Day.has_plan_of(self, other: Day) -> Bool {
  claim result
    == (@plan.fields == other.plan.fields
      and @plan.batteries == other.plan.batteries
      and @plan.gear == other.plan.gear
      and @plan.past_flights == other.plan.past_flights
      and @plan.departed == other.plan.departed)

  Plan { ..@plan, weather: other.plan.weather } == other.plan
}

// A real day has a `midnight`, in seconds since 1970, since its batteries may still be warm from a
// day that has only just ended.
pub fn Day.new(plan: Plan, now: Seconds, midnight: Int? = none) -> Day {
  claim result.plan == plan and result.now == now and result.flights.is_empty()
  claim every i, _ in plan.fields { result.strips(i) == plan.strips(i) }
  claim every i, battery in plan.batteries {
    pack = result.packs[i]
    pack.charge == battery.charge
      and pack.place == :shelf
      and pack.cool_at
        == (if midnight is some(start) { battery.warm_until(plan.gear) - start } else { now })
  }

  claim if midnight is some(start) {
    every i, battery in plan.batteries { start + result.packs[i].cool_at >= battery.cool_at }
  }

  packs = plan.batteries.map(battery => {
    cool_at = if midnight is some(start) { battery.warm_until(plan.gear) - start } else { now }
    Pack { charge: battery.charge, place: :shelf, cool_at }
  })

  reached = between(0, plan.fields.size).map(field => plan.strips(field).reached)
  rejected = Map.of(between(0, plan.fields.size), field => (field, plan.strips(field).rejected))
  Day { plan, now, packs, reached, rejected }
}

// The day's clock never runs backward, even if the device's does.
pub fn Day.advance_to(edit self, time: Seconds) { @now = max(@now, time) }

pub fn Day.set_weather(edit self, weather: Weather) {
  claim identical(self, Day { ..old self, plan: Plan { ..old @plan, weather } })

  @plan.weather = weather
}

pub fn Day.strips(self, field: Size) -> Strips {
  require field < @plan.fields.size

  Strips {
    count: @plan.strip_count(field),
    reached: @reached[field],
    rejected: @rejected.get(field) else Set(),
  }
}

// The fields that still have strips to fly.
pub fn Day.open_fields(self) -> List<Size> {
  claim every field in result { field < @plan.fields.size }
  claim every field, _ in @plan.fields { result.has(field) == not @strips(field).is_complete() }

  between(0, @plan.fields.size).filter(field => not @strips(field).is_complete())
}

pub spec fn Day.is_all_covered(self) -> Bool {
  every field, _ in @plan.fields {
    every strip in 0..@plan.strip_count(field) { @strips(field).is_covered(strip) }
  }
}

// The batteries that haven't been set aside.
pub fn Day.fit_batteries(self) -> List<Size> {
  between(0, @packs.size).filter(battery => @packs[battery].place != :set_aside)
}

pub fn Day.pace(self, battery: Size) -> Pace {
  claim result.minutes == @plan.batteries[battery].minutes
  claim pace.is_learned_from(
    result.drain,
    pace.counting_for(battery, history.samples(@plan), @packs),
    pace.counting_for(battery, flight.what_each_says(@flights).filter_map(it => it), @packs),
    battery,
  )
  claim if every flown in @flights { not flown.counts() } { result.drain >= 100 }

  // The harm: a battery isn't estimated lighter than on its own last flight, whenever that was.
  claim flight.heeds_last(@flights, battery, result.drain)
  claim flight.has_counted(@flights, battery) or history.heeds_last(@plan, battery, result.drain)

  drain = flight.drain_after(history.samples(@plan), @flights, @packs, battery)
  Pace { minutes: @plan.batteries[battery].minutes, drain }
}

// The longest flight within some limits, over the lowest of a field's runs that it can add to.
pub fn Day.sortie(self, field: Size, limits: Limits) -> Sortie? {
  require field < @plan.fields.size
  claim if result is some(found) {
    @strips(field).starts_a_run(found.course.first)
      and identical(@course(field, found.course.first), some(found.course))
      and found.limits == limits
      and found.route == found.course.route(found.count)
      and found.course.has_every_leg(found.route, found.count)
      and found.covers_what_fits(@strips(field))
  }

  claim @has_no_sortie_below(field, result?.course.first else @plan.strip_count(field), limits)

  strips = @strips(field)
  for first in 0..strips.count {
    invariant @has_no_sortie_below(field, first, limits)

    if not strips.starts_a_run(first) { continue }
    if @sortie_from(field, first, limits) is some(found) { return found }
  }

  none
}

// The same, over the run that starts at `first`.
pub fn Day.sortie_from(self, field: Size, first: Size, limits: Limits) -> Sortie? {
  require field < @plan.fields.size
  claim if result is some(found) {
    identical(@course(field, first), some(found.course))
      and found.limits == limits
      and found.route == found.course.route(found.count)
      and found.course.has_every_leg(found.route, found.count)
      and found.covers_what_fits(@strips(field))
  } else {
    not @can_add_to(field, first, limits)
  }

  sortie.longest(try @course(field, first), @strips(field), limits)
}

// There's none if the wind is now over the limit.
fn Day.course(self, field: Size, first: Size) -> Course? {
  air = try route.flyable_air(@plan.gear.airspeed, @plan.weather.wind)
  Course { field: @plan.fields[field], spacing: @plan.gear.spacing, first, air }
}

pub fn Day.limits(self, battery: Size) -> Limits {
  claim result.charge == @packs[battery].charge and result.reserve == @plan.gear.reserve
  claim result.pace == @pace(battery) and @now + result.light_left == @plan.weather.light.until * 60

  Limits {
    charge: @packs[battery].charge,
    reserve: @plan.gear.reserve,
    pace: @pace(battery),
    light_left: @plan.weather.light.end() - @now,
  }
}

// The flight that this battery could make over this field, if it took off now.
pub fn Day.offer(self, field: Size, battery: Size) -> Launch? {
  require field < @plan.fields.size, battery < @packs.size
  claim if result is some(launch) { @is_sound(launch) }
  claim if result is some(launch) { launch.field == field and launch.battery == battery }

  // It covers as many new strips as fit, and passes over no run that the battery could add to.
  claim if result is some(launch) { launch.sortie.covers_what_fits(@strips(field)) }
  claim if @is_ready(battery) and @now >= @plan.weather.light.from * 60 {
    @has_no_sortie_below(field, result?.first() else @plan.strip_count(field), @limits(battery))
  }

  // The harm, from the battery's side: it isn't sent up again while it's warm from any flight.
  claim if result is not none {
    every flown in @flights {
      flown.launch.battery != battery or @now - flown.landed_at >= @plan.gear.cooling_minutes * 60
    }
  }

  if @airborne is not none or not @packs[battery].is_rested(@now) { return none }
  if @now < @plan.weather.light.start() { return none }
  Launch { field, battery, at: @now, sortie: try @sortie(field, @limits(battery)) }
}

// The aircraft is down, and the battery is on the shelf and has cooled.
spec fn Day.is_ready(self, battery: Size) -> Bool {
  @airborne is none and @packs[battery].place == :shelf and @packs[battery].cool_at <= @now
}

spec fn Day.has_no_sortie_below(self, field: Size, strip: Size, limits: Limits) -> Bool {
  every first in 0..strip {
    not @strips(field).starts_a_run(first) or @sortie_from(field, first, limits) is none
  }
}

// Nothing stands in the way of a flight from `first` that would add a strip.
spec fn Day.can_add_to(self, field: Size, first: Size, limits: Limits) -> Bool {
  (gear, wind) = (@plan.gear, @plan.weather.wind)
  if wind.speed * 3 > gear.airspeed * 2 { return false }

  course = Course {
    field: @plan.fields[field],
    spacing: gear.spacing,
    first,
    air: route.Air { airspeed: gear.airspeed, wind },
  }

  not sortie.gains_nothing_after(course, @strips(field), limits, 0)
}

// What every offer promises. Its estimate is for the real field, wind and battery, and leaves the
// reserve and some light once it's home. It begins on a run's first strip, with one strip of
// overlap, stays within that run, and ends on a strip that adds to the coverage.
pub spec fn Day.is_sound(self, launch: Launch) -> Bool {
  (course, limits) = (launch.sortie.course, launch.sortie.limits)
  strips = @strips(launch.field)
  @is_ready(launch.battery)
    and course.field == @plan.fields[launch.field]
    and course.spacing == @plan.gear.spacing
    and course.air.wind == @plan.weather.wind
    and course.air.airspeed == @plan.gear.airspeed
    and course.air.wind.speed * 3 <= course.air.airspeed * 2
    and limits.charge == @packs[launch.battery].charge
    and limits.reserve == @plan.gear.reserve
    and limits.pace == @pace(launch.battery)
    and flight.heeds_last(@flights, launch.battery, limits.pace.drain)
    and launch.sortie.route == course.route(launch.sortie.count)
    and course.has_every_leg(launch.sortie.route, launch.sortie.count)
    and sortie.is_safe(launch.sortie.route, limits)
    and launch.at == @now
    and @now >= @plan.weather.light.from * 60
    and @now + limits.light_left == @plan.weather.light.until * 60
    and strips.starts_a_run(course.first)
    and launch.sortie.adds_to_its_run(strips)
    and launch.sortie.overlaps_by_one(strips)
}

// Takes off on a flight that the pilot was shown. The offer is worked out again, since time has
// passed, and it has to be for the same strips.
pub fn Day.launch(edit self, shown: Launch) {
  claim if succeeds { @airborne is some(launch) and (old self).is_sound(launch) }
  claim if succeeds { @airborne is some(launch) and launch.is_same_mission(shown) }
  claim succeeds
    == (old @offer(shown.field, shown.battery) is some(launch) and launch.is_same_mission(shown))
  claim if fails { identical(self, old self) }

  fresh = @offer(shown.field, shown.battery) else fail Refusal.not_offered
  if fresh.first() != shown.first() or fresh.sortie.count != shown.sortie.count {
    fail Refusal.not_offered
  }

  @packs[fresh.battery].place = :aircraft
  @airborne = fresh
}

// The charge that it takes to come home from the worst point of a flight, and keep the reserve, in
// the wind as it is now. There's no figure for a wind that's over the limit.
pub fn Day.turn_back_charge(self, launch: Launch) -> Int? {
  claim (result is none) == (@plan.weather.wind.speed * 3 > @plan.gear.airspeed * 2)

  air = try route.flyable_air(@plan.gear.airspeed, @plan.weather.wind)
  (course, limits) = (Course { ..launch.sortie.course, air }, launch.sortie.limits)
  limits.reserve + limits.pace.cost(course.longest_way_home(launch.sortie.count))
}

pub fn Day.land(edit self, report: Report) {
  claim if succeeds {
    old @airborne is some(launch)
      and @flights == old @flights + [Flight { launch, landed_at: @now, report }]
      and @packs[launch.battery].charge == report.charge_left
      and @packs[launch.battery].place == :shelf
      and @packs[launch.battery].cool_at
        == max((old @packs)[launch.battery].cool_at, @now + @plan.gear.cooling_minutes * 60)
      and every battery, pack in old @packs { battery == launch.battery or @packs[battery] == pack }
  }

  // A finished strip is covered, unless the next one already was and this flight didn't finish it.
  claim if succeeds and old @airborne is some(launch) {
    end = launch.first() + report.finished
    every field, _ in @plan.fields {
      before = (old self).strips(field)
      every strip in 0..before.count {
        is_finished = field == launch.field and launch.first() <= strip < end
        @strips(field).is_covered(strip)
          == (before.is_covered(strip)
            or (is_finished and not (strip + 1 == end and before.is_covered(end))))
      }
    }
  }

  claim succeeds
    == (old @airborne is some(launch)
      and report.finished <= launch.sortie.count
      and report.charge_left <= launch.sortie.limits.charge)
  claim if fails { identical(self, old self) }

  launch = @airborne else fail Refusal.not_flying
  if report.finished > launch.sortie.count or report.charge_left > launch.sortie.limits.charge {
    fail Refusal.impossible_report
  }

  flown = Flight { launch, landed_at: @now, report }
  strips = @strips(launch.field).after_flying(launch.first(), flown.end())
  cool_at = max(@packs[launch.battery].cool_at, @now + @plan.gear.cooling_time())
  @packs[launch.battery] = Pack { charge: report.charge_left, place: :shelf, cool_at }
  @reached[launch.field] = strips.reached
  @rejected[launch.field] = strips.rejected
  @flights.push(flown)
  @airborne = none
}

// Another tab may have changed the field's strips since the pilot was shown them.
pub fn Day.reject(edit self, choice: Choice) {
  claim succeeds
    == (@airborne is none
      and @plan.fields.find_where(it => it.id == choice.field_id) is some(at)
      and (old self).strips(at) == choice.shown)
  claim if succeeds { @has_rejected(choice, old self) }
  claim if fails { identical(self, old self) }

  // The log, the readings, the cooling and so the drain all stay as they were.
  claim identical(self, Day { ..old self, rejected: @rejected, rejections: @rejections })

  if @airborne is not none { fail Refusal.in_the_air }
  field = @plan.fields.find_where(it => it.id == choice.field_id) else fail Refusal.stale_rejection
  if @strips(field) != choice.shown { fail Refusal.stale_rejection }

  (first, end) = (choice.first, choice.end)
  @rejected[field] = choice.shown.after_rejecting(first, end).rejected
  @rejections.push(Rejection { field, first, end, flights_before: @flights.size })
}

// The chosen strips stop being covered, no others change, and the day has a record of it.
pub spec fn Day.has_rejected(self, choice: Choice, before: Day) -> Bool {
  field = before.plan.fields.find_where(it => it.id == choice.field_id) else return false
  noted = Rejection { field, first: choice.first, end: choice.end, flights_before: @flights.size }
  @plan == before.plan
    and @rejections == before.rejections + [noted]
    and choice.turns(before.strips(field), @strips(field))
    and every other, _ in @plan.fields { other == field or @strips(other) == before.strips(other) }
}

// Another tab may have changed the flight since the pilot was shown it.
pub fn Day.correct(edit self, fix: Correction) {
  claim succeeds == (@airborne is none and (old @flights).get(fix.position) == fix.shown)
  claim if succeeds { @has_corrected(fix, old self) }
  claim if fails or fix.finished == fix.shown.report.finished { identical(self, old self) }

  // The readings, the cooling and the rejections all stay as they were.
  claim identical(self, Day {
    ..old self,
    flights: @flights,
    reached: @reached,
    rejected: @rejected,
  })

  // The harm: the pilot goes home without a strip that was only said to be flown.
  claim if succeeds {
    field = fix.shown.launch.field
    every strip in fix.shown.launch.first() + fix.finished..fix.shown.end() {
      if @strips(field).is_covered(strip) {
        @plan.strips(field).is_covered(strip) or any at, flown in old @flights {
          at != fix.position and flown.finished_strip(field, strip)
        }
      }
    }
  }

  if @airborne is not none { fail Refusal.in_the_air }
  if @flights.get(fix.position) != fix.shown { fail Refusal.stale_correction }
  if fix.finished == fix.shown.report.finished { return }

  field = fix.shown.launch.field
  before = @strips(field)
  @flights[fix.position] = fix.flight()
  photos = Photos {
    field,
    earlier: @plan.strips(field),
    flights: @flights,
    rejections: @rejections,
  }

  strips = fix.strips_after(before, photos)
  prove every a in 0..strips.count {
    photos.show_both(a, a)
        == were_flown_together(photos.earlier, @flights, @rejections, field, a, a)
      and photos.show_both(a, a + 1)
        == were_flown_together(photos.earlier, @flights, @rejections, field, a, a + 1)
  } by {
    photos_show_what_was_flown_together(photos, a, a)
    photos_show_what_was_flown_together(photos, a, a + 1)
  }

  @reached[field] = strips.reached
  @rejected[field] = strips.rejected
}

// The log has the correction, and no other field changes. A strip that was covered, or is added to
// the flight, is covered just if it has good photos that join any covered strip after it. The same
// goes for the flight's old last strip if it gets longer, and for one just below a covered strip,
// which may have been waiting to join up. No other becomes covered.
pub spec fn Day.has_corrected(self, fix: Correction, before: Day) -> Bool {
  (field, first) = (fix.shown.launch.field, fix.shown.launch.first())
  if not fix.turns(before.flights, @flights) or @packs != before.packs { return false }
  if fix.finished == fix.shown.report.finished {
    return every at, _ in @plan.fields { @strips(at) == before.strips(at) }
  }

  (earlier, was, now) = (@plan.strips(field), before.strips(field), @strips(field))
  (every other, _ in @plan.fields { other == field or @strips(other) == before.strips(other) })
    and every strip in 0..now.count {
      is_at_stake = was.is_covered(strip)
        or was.is_covered(strip + 1)
        or fix.shown.report.finished - 1 <= strip - first < fix.finished
      neighbor = if now.is_covered(strip + 1) { strip + 1 } else { strip }
      now.is_covered(strip)
        == (is_at_stake
          and were_flown_together(earlier, @flights, @rejections, field, strip, neighbor))
    }
}

pub fn Day.likely_charge(self, battery: Size) -> Percent {
  @packs[battery].likely_charge(@plan.gear, @now)
}

pub fn Day.free_bays(self) -> Size { @plan.gear.bays - @packs.count(pack => pack.is_charging()) }

pub fn Day.put_on_charge(edit self, battery: Size) {
  spec before = old @packs[battery]
  claim succeeds
    == (before.place == :shelf
      and before.cool_at <= @now
      and (old @packs).count(pack => pack.is_charging()) < @plan.gear.bays)
  claim if succeeds { @packs[battery].place == :charger(@now) } else { identical(self, old self) }

  // The harm, from the battery's side: it has been out of the aircraft for the whole cooling time.
  claim if succeeds {
    @airborne?.battery != battery and every flown in @flights {
      flown.launch.battery != battery or @now - flown.landed_at >= @plan.gear.cooling_minutes * 60
    }
  }

  if @packs[battery].place != :shelf { fail Refusal.not_on_shelf }
  if @now < @packs[battery].cool_at { fail Refusal.still_warm }
  if @free_bays() == 0 { fail Refusal.no_free_bay }
  @packs[battery].place = :charger(@now)
}

// The flight that a reading would put right: the battery's last, if it landed with more than that,
// and hasn't gone on charge or flown since.
pub fn Day.flight_revised_by(self, battery: Size, charge: Percent) -> Size? {
  position = try @flights.find_last_where(it => it.launch.battery == battery)
  (flown, pack) = (@flights[position], @packs[battery])
  has_charged =
    pack.is_charging() or @charges.any(it => it.battery == battery and it.from > flown.landed_at)

  // A launch that was undone may have flown, and all that it leaves is a later cooling time.
  has_flown = pack.place == :aircraft or pack.cool_at > flown.landed_at + @plan.gear.cooling_time()
  if charge < flown.report.charge_left and not has_charged and not has_flown {
    position
  } else {
    none
  }
}

// The flight that a reading puts right has it as its charge left, and nothing else in the log
// changes.
pub spec fn Day.has_logged_reading(self, battery: Size, charge: Percent, before: Day) -> Bool {
  @flights.size == before.flights.size and every at, flown in @flights {
    was = before.flights[at]
    is_revised = before.flight_revised_by(battery, charge) == at
    flown.launch == was.launch
      and flown.landed_at == was.landed_at
      and flown.report
        == (if is_revised { Report { ..was.report, charge_left: charge } } else { was.report })
  }
}

// The pilot has the battery in hand, and says what it holds. So it ends up on the shelf, even if it
// was charging or set aside, and the reading may put its last flight right.
pub fn Day.take_reading(edit self, battery: Size, charge: Percent) {
  claim fails == (old @packs[battery].place == :aircraft)
  claim @packs[battery].cool_at == old @packs[battery].cool_at
  claim if succeeds {
    @packs[battery].charge == charge
      and @packs[battery].place == :shelf
      and every other, pack in old @packs { other == battery or @packs[other] == pack }
      and @has_logged_reading(battery, charge, old self)
  }

  claim if fails { identical(self, old self) }

  // The harm: a reading makes a flight look lighter than it was, or changes another battery's.
  claim every at, was in old @flights {
    left = @flights[at].report.charge_left
    left == was.report.charge_left
      or (was.launch.battery == battery and left < was.report.charge_left)
  }

  if @packs[battery].place == :aircraft { fail Refusal.in_the_air }
  if @flight_revised_by(battery, charge) is some(at) { @flights[at].report.charge_left = charge }
  @return_to_shelf(battery)
  @packs[battery].charge = charge
}

// If it comes off the charger, the day notes how long it was on.
fn Day.return_to_shelf(edit self, battery: Size) {
  proved require @packs[battery].place != :aircraft

  if @packs[battery].place is :charger(since) {
    @charges.push(Charge { battery, from: since, until: @now })
  }

  @packs[battery].place = :shelf
}

// The battery is unfit to use, until a new reading brings it back.
pub fn Day.set_aside(edit self, battery: Size) {
  spec before = old @packs[battery]
  claim succeeds == (before.place == :shelf)
  claim if succeeds { @packs[battery] == Pack { ..before, place: :set_aside } }
  claim every other, pack in old @packs { (succeeds and other == battery) or @packs[other] == pack }
  claim identical(self, Day { ..old self, packs: @packs })

  if @packs[battery].place != :shelf { fail Refusal.not_on_shelf }
  @packs[battery].place = :set_aside
}

// Takes back what was recorded since `earlier`, for Undo on a real day. The time has still passed,
// and the aircraft may have flown, so no battery is any cooler for it. One that has been in the
// aircraft since counts as empty until it's read, and doesn't go back on the charger.
pub fn Day.rewind(edit self, earlier: Day) {
  claim succeeds == (old self).has_plan_of(earlier)
  claim if fails { identical(self, old self) }
  claim if succeeds {
    identical(self, Day { ..earlier, now: max(old @now, earlier.now), packs: @packs })
      and every battery, was in earlier.packs {
        @packs[battery].is_no_cooler_copy_of(was, (old @packs)[battery])
      }
  }

  // However far back it goes, a battery that has been warmed since then isn't taken to be charged.
  claim if succeeds {
    every battery, pack in @packs {
      if pack.place != :aircraft and pack.cool_at > earlier.packs[battery].cool_at {
        pack.charge == 0
      }
    }
  }

  if not @has_plan_of(earlier) { fail Refusal.another_day }

  var packs = earlier.packs
  for battery, current in @packs {
    is_coming_out = current.place == :aircraft and packs[battery].place != :aircraft
    packs[battery].keep_warm_until(current.cool_at)
    if is_coming_out {
      packs[battery].keep_warm_until(@now + @plan.gear.cooling_time())
      packs[battery].charge = 0
    }
  }

  self = Day { ..earlier, now: max(@now, earlier.now), packs }
}
