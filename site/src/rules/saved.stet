// All that the page keeps. Only the methods here can change it, so the claims below cover each step
// of a real day, from the plan that it begins with to the one that it leaves.
//
// Another tab may get here first while a form or a question is open. So a form keeps what it was
// `shown`, and hands that to its step. The step checks that it's on the same day, by
// `check_outing`. Then the rule that makes the change compares `shown` with what's there now, and
// fails with one of the `stale_` refusals. The page checks nothing itself, and runs the step by
// `store.attempt`.
import json { Json }
import ./day { Day }
import ./device_clock { DeviceClock }
import ./edits
import ./history
import ./next_day
import ./outing { Deed, Outing }
import ./plan { Field, PastFlight, Plan, Seconds }
import ./refusal { Refusal }
import ./rejection { Choice }

pub type Saved { pub readonly plan: Plan, pub readonly outing: Outing? = none }
  // An outing is never replaced, and on a real day nothing but time cools a battery.
  claim every method {
    if old @outing is some(before) and @outing is some(after) { after.follows(before) }
  }
  // Nothing changes a day that's under way but a step that's recorded or undone.
  claim every method except [record, undo] {
    if old @outing is some(before) and @outing is some(after) { after.day == before.day }
  }
  // A real day begins with the plan's readings, cooling times and coverage.
  claim every method {
    if old @outing is none and @outing is some(begun) and begun.timing is :real(midnight) {
      begun.day == Day(old @plan, begun.day.now, midnight: midnight.seconds())
    }
  }
  // It's put away only with the aircraft down, and then leaves them in the plan, with its flights
  // and its last weather. Nothing else changes the plan but the pilot, so a rehearsal doesn't.
  claim every method except [change_plan, forget_flights, start_over, reject_in_plan] {
    if old @outing is some(ended) and ended.timing is :real(midnight) and @outing is none {
      ended.day.airborne is none
        and next_day.keeps_batteries(ended.day, midnight.seconds(), @plan)
        and next_day.keeps_coverage(ended.day, old @plan, @plan)
        and next_day.keeps_last_flights(ended.day, old @plan.past_flights, @plan.past_flights)
        and next_day.keeps_departed(ended.day, midnight.seconds(), old @plan, @plan)
        and @plan.weather == ended.day.plan.weather
    } else {
      @plan == old @plan
    }
  }

pub Saved is Json

pub fn Saved.new(plan: Plan) -> Saved { Saved { plan } }

// A step is only for the outing that it was asked about. An `id` of none is for the plan, since a
// day that has begun meanwhile would put its own coverage and flights over the change.
fn Saved.check_outing(self, id: Int?, refusal: Refusal) {
  if @outing?.id != id { fail refusal }
}

pub fn Saved.change_plan<E>(edit self, change: pure fn(edit Plan) fails E) fails E {
  claim @outing == old @outing
  claim edits.keeps_what_was_flown(old @plan, @plan)
  claim edits.adds_no_namesake(old @plan, @plan)
  claim edits.forgets_no_battery(old @plan, @plan)
  claim edits.keeps_namesakes_warm(old @plan, @plan)
  claim @plan.past_flights == old @plan.past_flights

  change(edit @plan)
}

// Forgets every flight of the battery whose last one the pilot was `shown`.
pub fn Saved.forget_flights(edit self, shown: PastFlight) {
  spec before = old @plan.past_flights
  claim succeeds == (old @outing is none and history.last_of(before, shown.battery_id) == shown)
  claim if succeeds {
    @plan.past_flights == before.filter(it => it.battery_id != shown.battery_id)
  } else {
    @plan.past_flights == before
  }

  claim @outing == old @outing and @plan == Plan { ..old @plan, past_flights: @plan.past_flights }

  @check_outing(none, :stale_forgetting)
  if history.last_of(@plan.past_flights, shown.battery_id) != shown {
    fail Refusal.stale_forgetting
  }

  @plan.past_flights.retain(it => it.battery_id != shown.battery_id)
}

// Forgets the coverage of the fields that the pilot was `shown`.
pub fn Saved.start_over(edit self, shown: [Field]) {
  spec before = old @plan
  claim if old @outing is not none { fails }
  claim @outing == old @outing and @plan == Plan { ..before, fields: @plan.fields }
  claim if succeeds {
    @plan.fields.size == before.fields.size
      and every at, field in @plan.fields { field == Field { ..before.fields[at], earlier: none } }
  } else {
    @plan == before
  }

  @check_outing(none, :stale_forgetting)
  edits.start_over(edit @plan, shown)
}

pub fn Saved.reject_in_plan(edit self, choice: Choice) {
  spec before = old @plan
  spec position = before.fields.find_where(it => it.id == choice.field_id)
  claim succeeds
    == (old @outing is none and position is some(at) and before.strips(at) == choice.shown)
  claim @outing == old @outing and @plan == Plan { ..before, fields: @plan.fields }
  claim if succeeds and position is some(at) {
    @plan.fields.size == before.fields.size
      and choice.turns(before.strips(at), @plan.strips(at))
      and every other, field in @plan.fields {
        was = before.fields[other]
        field == (if other == at { Field { ..was, earlier: field.earlier } } else { was })
      }
  } else {
    @plan == before
  }

  @check_outing(none, :stale_rejection)
  edits.reject(edit @plan, choice)
}

// Here and below, a day that another tab has just begun is left as it is.
pub fn Saved.begin_rehearsal(edit self, id: Int) {
  if @outing is none {
    @outing = Outing { day: Day(@plan, @plan.weather.light.start()), timing: :rehearsal, id }
  }
}

pub fn Saved.begin_real_day(edit self, id: Int, clock: DeviceClock) {
  claim if old @outing is none {
    @outing is some(begun)
      and begun.timing is :real(midnight)
      and midnight.seconds() + begun.day.now == clock.moment.seconds()
  }

  // Whatever was done to the device's clock, a new day begins at its time of day.
  claim if old @outing is none and @outing is some(begun) {
    begun.day.now == (clock.moment.seconds() + clock.utc_offset_minutes * 60).floor_mod(24 * 3600)
  }

  if @outing is not none { return }

  now = clock.time_of_day(clock.moment)
  midnight = Moment.from_seconds(clock.moment.seconds() - now)
  day = Day(@plan, now, midnight: midnight.seconds())
  @outing = Outing { day, timing: :real(midnight), id }
}

// Returns the outing as it was just before. Only a rehearsal has a `lead` (see `Outing.time`).
pub fn Saved.record(edit self, deed: Deed, clock: DeviceClock, lead: Seconds = 0) -> Outing {
  claim if old @outing is some(before) and @outing is some(after) {
    after.goes_by_clock(before, clock)
      and if succeeds { after.has_just_the_entries_of(before, deed) }
      and if succeeds { after.has_replaced_nothing_newer(before, deed) }
  }

  claim if old @outing is none { fails }

  // The harm: a real flight is timed, and fitted into the light, by a time of day that isn't the
  // device's. It can be up to a minute ahead.
  claim if succeeds and deed is :launch(_) and @outing is some(after) and not after.is_rehearsal() {
    after.day.airborne is some(launch)
      and (launch.at - clock.moment.seconds() - clock.utc_offset_minutes * 60).floor_mod(24 * 3600)
        <= 60
  }

  // A launch is refused if the clock is over a minute behind the last step, or if the day's
  // midnight is no longer the device's.
  claim if deed is :launch(_) and old @outing is some(before) and before.timing is :real(midnight) {
    is_behind = clock.moment.seconds() < midnight.seconds() + before.day.now - 60
    is_elsewhere = (midnight.seconds() + clock.utc_offset_minutes * 60).floor_mod(24 * 3600) != 0
    if is_behind or is_elsewhere { fails }
  }

  claim if succeeds and deed is :reject(choice) | :confirm_rejection(choice, _) {
    old @outing is some(before)
      and @outing is some(after)
      and after.day.has_rejected(choice, before.day)
  }

  claim if succeeds and deed is :confirm_rejection(_, shown) { old @outing?.id == shown.id }

  claim if succeeds and deed is :correct(fix) and old @outing is some(before) {
    @outing is some(after) and after.day.has_corrected(fix, before.day)
  }

  match deed {
    :take_reading(_, _, _, shown) | :set_weather(_, shown) => @check_outing(shown.id, :put_away)
    :confirm_rejection(_, shown) => @check_outing(shown.id, :stale_rejection)
    else => {}
  }

  if edit @outing is some(current) {
    if deed is :launch(_) and current.clock_slip(clock) is not none { fail Refusal.wrong_clock }

    return current.record(deed, clock, lead: lead)
  }

  fail Refusal.put_away
}

pub fn Saved.undo(edit self, earlier: Outing, clock: DeviceClock) {
  claim if succeeds and old @outing is some(before) and @outing is some(after) {
    after.goes_by_clock(before, clock) and after.day.flights == earlier.day.flights
  }

  if edit @outing is some(current) { current.go_back_to(earlier, clock) }
}

pub fn Saved.end_day(edit self) {
  if edit @outing is some(current) { current.is_over = current.day.airborne is none }
}

pub fn Saved.reopen(edit self) {
  if edit @outing is some(current) { current.is_over = false }
}

// Puts the `shown` outing away, unless another tab has done that already, or has taken it up again.
pub fn Saved.close(edit self, shown: Outing) {
  claim fails
    == (old @outing is some(it)
      and (it.id != shown.id
        or (it.timing is :real(_) and not (it.is_over and it.day.airborne is none))))
  claim if succeeds { @outing is none }

  if @outing is not none { @check_outing(shown.id, :put_away) }
  if @outing is some(closed) and closed.timing is :real(midnight) {
    if not closed.is_over or closed.day.airborne is not none { fail Refusal.not_over }
    next_day.carry_over(closed.day, midnight.seconds(), edit @plan)
  }

  @outing = none
}
