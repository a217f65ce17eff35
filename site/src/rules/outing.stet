// A day that's under way, and the clock that it goes by.
import json { Json }
import ./correction { Correction }
import ./day { Day }
import ./device_clock { DeviceClock, Slip }
import ./flight { Flight, Launch, Report }
import ./forecast
import ./plan { Percent, Seconds, Weather }
import ./refusal { Refusal }
import ./rejection { Choice }

// A real day counts its seconds from `midnight`. A rehearsal's clock moves only when it's told to.
pub type Timing = rehearsal | real(midnight: Moment)

// What the pilot can record. A deed from a form or a question that outlasts its screen has the
// outing as it was `shown` when that opened. The last two are only for a rehearsal.
pub type Deed =
  | launch(Launch)
  | land(Report)
  | put_on_charge(battery: Size)
  | take_reading(battery: Size, charge: Percent, is_fit: Bool, shown: Outing)
  | set_weather(Weather, shown: Outing)
  | reject(Choice)
  | confirm_rejection(Choice, shown: Outing)
  | correct(Correction)
  | skip_to(Seconds)
  | play_out

// What a form is about.
pub type Topic = weather | battery(Size)

// `last_step` names what was recorded last, for Undo to say what it took back. `id` tells this
// outing from any other. `entries` has every form that was saved, even if that was then undone.
pub data Outing {
  day: Day,
  timing: Timing,
  last_step: Text = "",
  is_over: Bool = false,
  id: Int = 0,
  entries: List<Topic> = [],
}

pub Outing is Json

pub fn Outing.is_rehearsal(self) -> Bool { @timing == :rehearsal }

// `lead` is how far a rehearsal has run on since the day was last saved.
pub fn Outing.time(self, clock: DeviceClock, lead: Seconds = 0) -> Seconds {
  match @timing {
    :rehearsal => @day.now + lead
    :real(midnight) => clock.moment.seconds() - midnight.seconds()
  }
}

// A day's midnight is the device's only while that has the offset that the day began with.
pub fn Outing.clock_slip(self, clock: DeviceClock) -> Slip? {
  :real(midnight) = @timing else return none
  time = @time(clock)
  shift = clock.time_of_day(midnight)
  if shift != 0 { return :new_zone(time + shift) }
  if time < @day.now - 60 { :set_back(time) } else { none }
}

pub fn Outing.day_at(self, time: Seconds) -> Day {
  var later = @day
  later.advance_to(time)
  later
}

// Returns the outing as it was just before the deed, for Undo.
pub fn Outing.record(edit self, deed: Deed, clock: DeviceClock, lead: Seconds = 0) -> Outing {
  claim @follows(old self) and @goes_by_clock(old self, clock)

  // A real day's time is the device's, and its flights are just the ones that the pilot reported.
  claim if @timing is :real(midnight) {
    @day.now == max(old @day.now, clock.moment.seconds() - midnight.seconds())
      and if succeeds and deed is :land(report) {
        old @day.airborne is some(launch)
          and @day.flights == old @day.flights + [Flight { launch, landed_at: @day.now, report }]
      } else if succeeds and deed is :correct(fix) {
        fix.turns(old @day.flights, @day.flights)
      } else if succeeds and deed is :take_reading(battery, charge, _, _) {
        @day.has_logged_reading(battery, charge, old @day)
      } else {
        @day.flights == old @day.flights
      }
  }

  claim if succeeds and deed is :take_reading(battery, charge, is_fit, _) {
    @day.packs[battery].charge == charge
      and @day.packs[battery].place == (if is_fit { :shelf } else { :set_aside })
  }

  claim if succeeds { @has_just_the_entries_of(old self, deed) }
  claim if succeeds and deed is :reject(choice) | :confirm_rejection(choice, _) {
    @day.has_rejected(choice, old @day)
  }

  claim if succeeds and deed is :correct(fix) { @day.has_corrected(fix, old @day) }
  claim if succeeds { @has_replaced_nothing_newer(old self, deed) }

  // Nothing else stands in a form's way, such as the time that has passed.
  claim if deed is :set_weather(_, shown) { succeeds == (old self).is_as_shown(:weather, shown) }
  claim if deed is :take_reading(battery, _, _, shown) {
    succeeds
      == ((old self).is_as_shown(:battery(battery), shown)
        and old @day.packs[battery].place != :aircraft)
  }

  @day.advance_to(@time(clock, lead: lead))
  if deed is :skip_to(_) | :play_out and not @is_rehearsal() { fail Refusal.not_a_rehearsal }

  before = copy self
  match deed {
    :launch(shown) => @day.launch(shown)
    :land(report) => {
      @day.land(report)

      // A rehearsal then moves on by the time that it takes to get ready again.
      if @is_rehearsal() { @day.advance_to(@day.now + forecast.turnaround) }
    }
    :put_on_charge(battery) => @day.put_on_charge(battery)
    :take_reading(battery, charge, is_fit, shown) => {
      @admit_form(:battery(battery), shown)
      @day.take_reading(battery, charge)
      if not is_fit { @day.set_aside(battery) }
    }
    :set_weather(weather, shown) => {
      @admit_form(:weather, shown)
      @day.set_weather(weather)
    }
    :reject(choice) | :confirm_rejection(choice, _) => @day.reject(choice)
    :correct(fix) => @day.correct(fix)
    :skip_to(time) => @day.advance_to(time)
    :play_out => @day = forecast.forecast(@day).day
  }

  @last_step = name_of(deed)
  before
}

fn Outing.admit_form(edit self, topic: Topic, shown: Outing) {
  if not @is_as_shown(topic, shown) { fail Refusal.stale_entry }
  @entries.push(topic)
}

// It's the outing that a form opened on, and nothing has happened to the form's topic. An entry
// counts even if it changed nothing, or has been changed back, since it's still the newer one.
fn Outing.is_as_shown(self, topic: Topic, shown: Outing) -> Bool {
  @id == shown.id and @entries_on(topic) == shown.entries_on(topic) and match topic {
    :weather => @day.plan.weather == shown.day.plan.weather
    :battery(at) => @day.packs.get(at) == shown.day.packs.get(at)
  }
}

fn Outing.entries_on(self, topic: Topic) -> Size { @entries.count(it => it == topic) }

table name_of(deed: Deed) -> Str {
  :launch(_)                             => "the launch"
  :land(_)                               => "the landing"
  :put_on_charge(_)                      => "putting a battery on charge"
  :take_reading(_, _, _, _)              => "the battery's reading"
  :set_weather(_, _)                     => "the change of weather"
  :reject(_) or :confirm_rejection(_, _) => "the rejection"
  :correct(_)                            => "the correction"
  :skip_to(_)                            => "the wait"
  :play_out                              => "playing out the rest"
}

// Undo. A rehearsal goes back in time as well, since nothing was really flown.
pub fn Outing.go_back_to(edit self, earlier: Outing, clock: DeviceClock) {
  claim @follows(old self) and if succeeds { @goes_by_clock(old self, clock) }
  claim if succeeds { @day.flights == earlier.day.flights }

  if earlier.timing != @timing { fail Refusal.another_day }
  if @is_rehearsal() {
    @day = earlier.day
  } else {
    @day.advance_to(@time(clock))
    @day.rewind(earlier.day)
  }

  @last_step = earlier.last_step
}

// It's still the same outing, and if that's a real day, nothing but time has cooled a battery.
pub spec fn Outing.follows(self, before: Outing) -> Bool {
  @timing == before.timing
    and @id == before.id
    and (every topic: Topic { @entries_on(topic) >= before.entries_on(topic) })
    and if @timing is :real(_) { @day.keeps_warmth_of(before.day) }
}

spec fn Deed.form(self) -> (Topic, Outing)? {
  match self {
    :take_reading(battery, _, _, shown) => (Topic.battery(battery), shown)
    :set_weather(_, shown) => (Topic.weather, shown)
    else => none
  }
}

// A form is saved only over what it opened on, and then counts as an entry.
pub spec fn Outing.has_replaced_nothing_newer(self, before: Outing, deed: Deed) -> Bool {
  (topic, shown) = deed.form() else return @entries == before.entries
  before.is_as_shown(topic, shown) and @entries == before.entries + [topic]
}

// The harm: once one form is saved, another on its topic that was open by then is never saved,
// whatever steps come before or after.
pub proof fn an_open_form_never_replaces_a_newer_entry(
  topic: Topic,
  opened: Outing,
  before: Outing,
  newer: Deed,
  after: Outing,
  later: Outing,
  older: Deed,
  last: Outing,
) {
  require newer.form()?.0 == topic and older.form() == some((topic, opened))
  require before.follows(opened) and after.has_replaced_nothing_newer(before, newer)
  require later.follows(after)
  claim not last.has_replaced_nothing_newer(later, older)
}

// On a real day, a deed sets the reading or the weather that it gives, and changes no other.
pub spec fn Outing.has_just_the_entries_of(self, before: Outing, deed: Deed) -> Bool {
  if @timing == :rehearsal { return true }

  weather = if deed is :set_weather(entered, _) { entered } else { before.day.plan.weather }
  @day.plan.weather == weather and every battery, was in before.day.packs {
    @day.packs[battery].charge == match deed {
      :take_reading(which, charge, _, _) if which == battery => charge
      :land(report) if was.place == :aircraft => report.charge_left
      else => was.charge
    }
  }
}

// On a real day, a battery that has just come out of the aircraft is warm for the whole cooling
// time by the device's clock, however long ago the step before was.
pub spec fn Outing.goes_by_clock(self, before: Outing, clock: DeviceClock) -> Bool {
  :real(midnight) = @timing else return true
  every battery, was in before.day.packs {
    pack = @day.packs[battery]
    if was.place == :aircraft and pack.place != :aircraft {
      midnight.seconds() + pack.cool_at
        >= clock.moment.seconds() + @day.plan.gear.cooling_minutes * 60
    }
  }
}
