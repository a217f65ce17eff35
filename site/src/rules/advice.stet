// What the pilot should do next. This only proposes, and the Day decides what's allowed.
import ./day { Day }
import ./flight { Launch }
import ./pace { Pace, rated_drain }
import ./plan { Seconds }
import ./route
import ./sortie { Limits }

// In the last half hour of light, there's no time for a charge, so any flight is worth making.
const last_call = 30 * 60

const whole_day = 24 * 3600

// Why no flight is recommended. Only `too_early` and `no_battery` pass with time.
pub type Hold = finished | too_windy | out_of_reach | too_dark | too_early | no_battery

pub type Step = fly(Launch) | flying(Launch) | hold(Hold)
pub type Chore = unplug(battery: Size) | charge(battery: Size)
pub data Advice { step: Step, chores: List<Chore> }

// A field and a battery that the pilot prefers to the recommended ones, for one flight.
pub data Pick { flights_before: Size, field: Size, battery: Size }

pub fn advise(today: Day, pick: Pick? = none) -> Advice {
  claim if result.step is :fly(launch) { is_offered(today, launch) }
  claim every chore in result.chores { is_safe_chore(today, chore) }
  claim if result.step == :hold(:finished) { today.is_all_covered() }

  // The harm: the pilot isn't told to fly a battery and to charge it.
  claim if result.step is :fly(launch) { not result.chores.has(:charge(launch.battery)) }

  step: Step = if picked_flight(today, pick) is some(launch) {
    :fly(launch)
  } else {
    next_step(today)
  }

  Advice { step, chores: batteries_to_unplug(today, step) + batteries_to_charge(today, step) }
}

// A pick lapses with the next flight, and a tab that has slept may have one from another day.
fn picked_flight(today: Day, pick: Pick?) -> Launch? {
  claim if result is some(launch) { is_offered(today, launch) }

  it = try pick
  if it.flights_before != today.flights.size { return none }
  if it.field >= today.plan.fields.size or it.battery >= today.packs.size { return none }
  today.offer(it.field, it.battery)
}

// The pilot acts on what's shown before the day hears of it, so the advice has to keep the rules
// too.
spec fn is_offered(today: Day, launch: Launch) -> Bool {
  launch.field < today.plan.fields.size
    and launch.battery < today.packs.size
    and today.is_sound(launch)
}

spec fn is_safe_chore(today: Day, chore: Chore) -> Bool {
  :charge(battery) = chore else return true
  battery < today.packs.size
    and today.packs[battery].place == :shelf
    and today.packs[battery].cool_at <= today.now
}

fn next_step(today: Day) -> Step {
  claim if result is :fly(launch) { is_offered(today, launch) }
  claim if result == :hold(:finished) { today.is_all_covered() }

  if today.airborne is some(launch) { return :flying(launch) }
  for field in today.open_fields() {
    if best_of(today, worthwhile_offers(today, field)) is some(launch) { return :fly(launch) }
  }

  :hold(reason_to_hold(today))
}

// Every flight that could be made over a field now, one for each battery that's up to it.
pub fn offers(today: Day, field: Size) -> List<Launch> {
  claim every launch in result { is_offered(today, launch) and launch.field == field }

  today.fit_batteries().filter_map(battery => today.offer(field, battery))
}

fn worthwhile_offers(today: Day, field: Size) -> List<Launch> {
  claim every launch in result { is_offered(today, launch) }

  possible = offers(today, field)
  worthwhile = possible.filter(launch => is_worthwhile(today, launch))
  prove every launch in possible { is_offered(today, launch) }
  prove every launch in worthwhile {
    any it in possible { identical(it, launch) }
  }

  worthwhile
}

// The most strips that are newly covered, and then the emptiest battery, which leaves a fuller one
// for a longer flight.
pub fn best_of(today: Day, launches: [Launch]) -> Launch? {
  claim if result is some(launch) {
    any offered in launches { identical(offered, launch) }
  }

  launches.min_by(launch => {
    gain = today.strips(launch.field).gain(launch.first(), launch.sortie.end())
    (-gain, launch.sortie.limits.charge)
  })
}

// For a pilot who won't wait: the longest of the fields' best flights, worthwhile or not.
pub fn short_flight(today: Day) -> Launch? {
  today.open_fields()
    .filter_map(field => best_of(today, offers(today, field)))
    .min_by(launch => (-launch.sortie.count, launch.sortie.limits.charge))
}

// A hop on a spent battery is mostly overlap and travel, and then delays its charge while it cools.
fn is_worthwhile(today: Day, launch: Launch) -> Bool {
  finishes_run = not today.strips(launch.field).is_in_a_run(launch.sortie.end())
  is_over_half = launch.sortie.limits.charge * 2 >= 100 + today.plan.gear.reserve
  finishes_run or is_over_half or not can_recharge(today)
}

fn can_recharge(today: Day) -> Bool {
  today.plan.gear.bays > 0 and today.now < today.plan.weather.light.end() - last_call
}

fn reason_to_hold(today: Day) -> Hold {
  claim (result == :finished) == today.is_all_covered()

  (gear, weather) = (today.plan.gear, today.plan.weather)
  if today.open_fields().is_empty() { return :finished }
  if route.flyable_air(gear.airspeed, weather.wind) is none { return :too_windy }
  if today.fit_batteries().is_empty() { return :no_battery }
  if not today.open_fields().any(field => is_in_reach(today, field)) { return :out_of_reach }

  light_left = weather.light.end() - max(today.now, weather.light.start())
  if not today.open_fields().any(field => is_in_reach(today, field, light_left: light_left)) {
    return :too_dark
  }

  if today.now < weather.light.start() { :too_early } else { :no_battery }
}

// Whether some battery could add a strip to the field, if it were full.
fn is_in_reach(today: Day, field: Size, light_left: Seconds = whole_day) -> Bool {
  today.fit_batteries().any(battery => {
    today.sortie(field, Limits { ..today.limits(battery), charge: 100, light_left }) is not none
  })
}

// Whether some run is out of reach only because of what the flights have shown.
pub fn is_held_back_by_drain(today: Day) -> Bool {
  learned = today.fit_batteries()
    .map(battery => Limits { ..today.limits(battery), charge: 100, light_left: whole_day })
  as_rated =
    learned.map(limits => Limits { ..limits, pace: Pace { ..limits.pace, drain: rated_drain } })
  today.open_fields().any(field => {
    today.strips(field).run_starts().any(first => {
      learned.all(limits => today.sortie_from(field, first, limits) is none)
        and as_rated.any(limits => today.sortie_from(field, first, limits) is not none)
    })
  })
}

// A battery comes off when it's full, or sooner if that's the only way to use the last of the
// light.
fn batteries_to_unplug(today: Day, step: Step) -> List<Chore> {
  claim every chore in result { chore is :unplug(_) }

  is_last_chance = step == :hold(:no_battery) and not can_recharge(today)
  today.fit_batteries().filter_map(battery => {
    pack = today.packs[battery]
    full_at = try pack.full_at(today.plan.gear)
    limits = Limits { ..today.limits(battery), charge: today.likely_charge(battery) }

    is_needed = is_last_chance and can_add_a_strip(today, limits)
    if full_at <= today.now or is_needed { Chore.unplug(battery) } else { none }
  })
}

fn can_add_a_strip(today: Day, limits: Limits) -> Bool {
  today.open_fields().any(field => today.sortie(field, limits) is not none)
}

// The fullest go on first, since they'll be ready soonest.
fn batteries_to_charge(today: Day, step: Step) -> List<Chore> {
  claim every chore in result { is_safe_chore(today, chore) }
  claim if step is :fly(launch) { not result.has(:charge(launch.battery)) }

  if step == :hold(:finished) or not can_recharge(today) { return [] }

  var waiting = today.fit_batteries().filter(battery => {
    is_about_to_fly = step is :fly(launch) and launch.battery == battery
    pack = today.packs[battery]
    pack.is_rested(today.now) and pack.charge < 100 and not is_about_to_fly
  })

  waiting.sort_by(battery => -today.packs[battery].charge)
  waiting.truncate(today.free_bays())
  waiting.map(battery => Chore.charge(battery))
}

// The next time that waiting could change the advice, while there's still light.
pub fn next_change(today: Day) -> Seconds? {
  light = today.plan.weather.light
  var times: List<Seconds> = [light.start(), light.end() - last_call]
  for pack in today.packs { times.push(pack.full_at(today.plan.gear) else pack.cool_at) }
  times.retain(time => today.now < time < light.end())
  if today.airborne is not none { return times.min() }

  horizon = times.min() else light.end()
  sooner = if can_recharge(today) {
    // When a low battery's flight no longer fits the light, it may be offered a run that it can
    // finish.
    today.open_fields()
      .flat_map(field => offers(today, field))
      .map(launch => light.end() - launch.sortie.route.duration() + 1)
  } else {
    today.fit_batteries().filter_map(battery => first_able_to_fly(today, battery, horizon))
  }

  (times + sooner.filter(time => time < horizon)).min()
}

// When a battery on the charger will first hold enough for a flight that then fits the light, if
// that's before `horizon`.
fn first_able_to_fly(today: Day, battery: Size, horizon: Seconds) -> Seconds? {
  limits = today.limits(battery)
  for charge in today.likely_charge(battery) + 1..=100 {
    time = try today.packs[battery].charged_at(today.plan.gear, charge)
    if time >= horizon { break }

    light_left = today.plan.weather.light.end() - time
    if can_add_a_strip(today, Limits { ..limits, charge, light_left }) { return time }
  }

  none
}
