// A day that's under way, and the clock that it goes by.
import json { Json }
import ./correction { Correction }
import ./day { Day, Refusal }
import ./flight { Flight, Launch, Report }
import ./forecast
import ./plan { Percent, Seconds, Weather }
import ./rejection { Choice }

// A real day counts its seconds from `midnight`. A rehearsal's clock moves only when it's told to.
pub type Timing = rehearsal | real(midnight: Moment)

// What the pilot can record. The last two are only for a rehearsal.
pub type Deed =
  | launch(Launch)
  | land(Report)
  | put_on_charge(battery: Size)
  | shelve(battery: Size, charge: Percent, is_fit: Bool)
  | set_weather(Weather)
  | reject(Choice)
  | correct(Correction)
  | skip_to(Seconds)
  | play_out

// `last_step` names what was recorded last, for Undo to say what it took back.
pub data Outing { day: Day, timing: Timing, last_step: Text = "", is_over: Bool = false }
pub Outing is Json

pub fn Outing.is_rehearsal(self) -> Bool { @timing == :rehearsal }

// `lead` is how far a rehearsal has run on since the day was last saved.
pub fn Outing.time(self, wall_clock: Moment, lead: Seconds) -> Seconds {
  match @timing {
    :rehearsal => @day.now + lead
    :real(midnight) => wall_clock.seconds() - midnight.seconds()
  }
}

pub fn Outing.day_at(self, time: Seconds) -> Day {
  var later = @day
  later.advance_to(time)
  later
}

// Returns the outing as it was just before the deed, for Undo.
pub fn Outing.record(edit self, deed: Deed, wall_clock: Moment, lead: Seconds) -> Outing {
  claim @follows(old self) and @goes_by_clock(old self, wall_clock)

  // A real day's time is the device's, and its flights are just the ones that the pilot reported.
  claim if @timing is :real(midnight) {
    @day.now == max(old @day.now, wall_clock.seconds() - midnight.seconds())
      and if succeeds and deed is :land(report) {
        old @day.airborne is some(launch)
          and @day.flights == old @day.flights + [Flight { launch, landed_at: @day.now, report }]
      } else if succeeds and deed is :correct(fix) {
        fix.turns(old @day.flights, @day.flights)
      } else if succeeds and deed is :shelve(battery, charge, _) {
        @day.has_logged_reading(battery, charge, old @day)
      } else {
        @day.flights == old @day.flights
      }
  }

  claim if succeeds and deed is :shelve(battery, charge, _) { @day.packs[battery].charge == charge }
  claim if succeeds { @has_just_the_entries_of(old self, deed) }
  claim if succeeds and deed is :reject(choice) { @day.has_rejected(choice, old @day) }
  claim if succeeds and deed is :correct(fix) { @day.has_corrected(fix, old @day) }

  @day.advance_to(@time(wall_clock, lead))
  if deed is :skip_to(_) | :play_out and not @is_rehearsal() { fail Refusal.not_a_rehearsal }

  before = copy self
  match deed {
    :launch(shown) => @day.launch(shown)
    :land(report) => {
      @day.land(report)

      // A rehearsal then moves on by the time that it takes to get ready again.
      if @is_rehearsal() { @day.advance_to(@day.now + forecast.turnaround) }
    }
    :put_on_charge(battery) => @day.put_on_charge(battery)
    :shelve(battery, charge, is_fit) => @day.shelve(battery, charge, is_fit: is_fit)
    :set_weather(weather) => @day.set_weather(weather)
    :reject(choice) => @day.reject(choice)
    :correct(fix) => @day.correct(fix)
    :skip_to(time) => @day.advance_to(time)
    :play_out => @day = forecast.forecast(@day).day
  }

  @last_step = name_of(deed)
  before
}

table name_of(deed: Deed) -> Str {
  :launch(_)        => "the launch"
  :land(_)          => "the landing"
  :put_on_charge(_) => "putting a battery on charge"
  :shelve(_, _, _)  => "the battery's reading"
  :set_weather(_)   => "the change of weather"
  :reject(_)        => "the rejection"
  :correct(_)       => "the correction"
  :skip_to(_)       => "the wait"
  :play_out         => "playing out the rest"
}

// Undo. A rehearsal goes back in time as well, since nothing was really flown.
pub fn Outing.go_back_to(edit self, earlier: Outing, wall_clock: Moment) {
  claim @follows(old self) and if succeeds { @goes_by_clock(old self, wall_clock) }
  claim if succeeds { @day.flights == earlier.day.flights }

  if earlier.timing != @timing { fail Refusal.another_day }
  if @is_rehearsal() {
    @day = earlier.day
  } else {
    @day.advance_to(@time(wall_clock, 0))
    @day.rewind(earlier.day)
  }

  @last_step = earlier.last_step
}

// It's still the same outing, and if that's a real day, nothing but time has cooled a battery.
pub spec fn Outing.follows(self, before: Outing) -> Bool {
  @timing == before.timing and if @timing is :real(_) { @day.keeps_warmth_of(before.day) }
}

// On a real day, a deed sets the reading or the weather that it gives, and changes no other.
pub spec fn Outing.has_just_the_entries_of(self, before: Outing, deed: Deed) -> Bool {
  if @timing == :rehearsal { return true }

  weather = if deed is :set_weather(entered) { entered } else { before.day.plan.weather }
  @day.plan.weather == weather and every battery, was in before.day.packs {
    @day.packs[battery].charge == match deed {
      :shelve(which, charge, _) if which == battery => charge
      :land(report) if was.place == :aircraft => report.charge_left
      else => was.charge
    }
  }
}

// On a real day, a battery that has just come out of the aircraft is warm for the whole cooling
// time by the device's clock, however long ago the step before was.
pub spec fn Outing.goes_by_clock(self, before: Outing, wall_clock: Moment) -> Bool {
  :real(midnight) = @timing else return true
  every battery, was in before.day.packs {
    pack = @day.packs[battery]
    if was.place == :aircraft and pack.place != :aircraft {
      midnight.seconds() + pack.cool_at
        >= wall_clock.seconds() + @day.plan.gear.cooling_minutes * 60
    }
  }
}
