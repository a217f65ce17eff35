import ./flight { Report }
import ./helpers { has_covered_first, in_utc, small_farm }
import ./pilot { Pilot, all_day, first_midnight }
import ./plan { Percent }

type Which = Int where 0 <= it <= 1

type Move =
  | wait(minutes: u8)
  | launch(battery: Which)
  | land(strips: u8, used: u8)
  | charge(battery: Which)
  | read(battery: Which, charge: Percent)
  | undo
  | plan_next_day(utc_offset: i8, more_cooling: u8)

// A battery's charge, and how many times it had been launched when that was read.
data Reading { charge: Int = 100, launches: Int = 0 }

// What Undo takes back.
data Entries { covered: Int = 0, readings: List<Reading> = [Reading {}, Reading {}] }

// The rest of the notebook is never taken back.
data Trial {
  pilot: Pilot<Entries>,
  last_in_aircraft: List<Moment?> = [none, none],
  launches: List<Int> = [0, 0],
}

// The first day begins half an hour before midnight.
fn Trial.new() -> Trial {
  Trial { pilot: pilot.start(all_day, Entries {}, at: first_midnight - 30m) }
}

fn Trial.is_warm(self, battery: Size) -> Bool {
  @last_in_aircraft[battery] is some(time)
    and @pilot.clock.moment - time < 1m * @pilot.saved.plan.gear.cooling_minutes
}

fn Trial.read(edit self, battery: Size, charge: Int) {
  @pilot.notes.readings[battery] = Reading { charge, launches: @launches[battery] }
}

// A reading says nothing of a battery that has been launched since.
fn Trial.known_charge(self, battery: Size) -> Int {
  reading = @pilot.notes.readings[battery]
  if reading.launches == @launches[battery] { reading.charge } else { 0 }
}

fn Trial.make(edit self, move: Move) {
  today = @pilot.today()
  if today.airborne is some(launch) { @last_in_aircraft[launch.battery] = @pilot.clock.moment }

  match move {
    :wait(minutes) => @pilot.wait(1m * Int(minutes % 17))
    :launch(battery) => if today.offer(0, battery) is some(launch) {
      expect not @is_warm(battery) and launch.sortie.limits.charge == @known_charge(battery)
      expect launch.first() == max(@pilot.notes.covered - 1, 0)
      @pilot.record(:launch(launch))
      @launches[battery] += 1
    }
    :land(strips, used) => if today.airborne is some(launch) {
      finished = strips % (launch.sortie.count + 1)
      charge_left = max(@pilot.notes.readings[launch.battery].charge - used % 40, 0)
      @pilot.record(:land(Report { finished, charge_left, is_typical: false }))
      @pilot.notes.covered = max(@pilot.notes.covered, launch.first() + finished)
      @read(launch.battery, charge_left)
    }
    :charge(battery) => {
      has_room = today.packs[battery].place == :shelf and today.free_bays() > 0
      if has_room and not @is_warm(battery) {
        @pilot.record(:put_on_charge(battery))
      } else {
        expect @pilot.record(:put_on_charge(battery)) fails _
      }
    }
    :read(battery, charge) => if today.airborne?.battery == battery {
      expect @pilot.give_reading(battery, charge) fails Refusal.in_the_air
    } else {
      @pilot.give_reading(battery, charge)
      @read(battery, charge)
    }
    :undo => @pilot.undo()
    :plan_next_day(utc_offset, more_cooling) => if today.airborne is none {
      @pilot.end_day()
      @pilot.saved.change_plan(plan => plan.gear.cooling_minutes += more_cooling % 5)
      @pilot.clock.utc_offset_minutes = Int(utc_offset) * 5
      @pilot.begin_day()
    }
  }

  // What's saved has to read back, or a reload would lose the day.
  expect json.try_decode<Saved>(json.encode(@pilot.saved)) == @pilot.saved

  later = @pilot.today()
  expect has_covered_first(later, @pilot.notes.covered)
  for battery, pack in later.packs {
    is_flying = pack.place == :aircraft
    expect pack.charge
      == (if is_flying { @pilot.notes.readings[battery].charge } else { @known_charge(battery) })
    expect not (pack.is_charging() and @is_warm(battery))
    expect is_flying or (pack.cool_at > later.now) == @is_warm(battery)
  }
}

test "whatever the pilot does, undoes or carries over, the days agree with a notebook" (
  moves: [Move; 40],
) {
  var trial = Trial()
  for move in moves { trial.make(move) }
}

test "a battery that lands just before midnight is still warm on the next date" {
  var trial = Trial()
  for move in [
    Move.launch(0), :wait(12), :wait(12), :land(4, 34), :wait(14), :plan_next_day(0, 0), :charge(0),
  ] {
    trial.make(move)
  }

  expect trial.pilot.today().now == 8 * 60 and trial.pilot.today().packs[0].place == :shelf

  for move in [Move.wait(1), :charge(0)] { trial.make(move) }
  expect trial.pilot.today().packs[0].is_charging()
}

test "undoing a whole flight doesn't put its battery back on the charger" {
  var trial = Trial()
  for move in [Move.charge(0), :read(0, 100), :launch(0), :wait(9), :land(4, 34)] {
    trial.make(move)
  }

  for _ in 0..3 { trial.make(:undo) }
  expect trial.pilot.saved.outing?.last_step == "putting a battery on charge"
  expect trial.pilot.today().packs[0].place == :shelf and trial.is_warm(0)
}

test "a longer cooling time applies to a battery that has already landed, and only to that" {
  var trial = Trial()
  for move in [Move.launch(0), :wait(9), :land(4, 34)] { trial.make(move) }
  trial.pilot.end_day()
  trial.pilot.saved.change_plan(plan => plan.gear.cooling_minutes = 30)
  trial.pilot.begin_day()
  expect trial.pilot.today().packs[0].cool_at - trial.pilot.today().now == 30 * 60
  expect trial.pilot.today().packs[1].is_rested(trial.pilot.today().now)
}

test "a day that's under way is neither replaced nor put away" {
  var trial = Trial()
  before = copy trial.pilot.saved
  trial.pilot.begin_rehearsal()
  trial.pilot.wait(1h)
  trial.pilot.begin_day()
  expect trial.pilot.put_away() fails Refusal.not_over
  expect trial.pilot.saved == before
}

test "a shorter cooling time doesn't cool a battery that has already landed" {
  var trial = Trial()
  for move in [Move.launch(0), :wait(9), :land(4, 34)] { trial.make(move) }
  trial.pilot.end_day()
  trial.pilot.saved.change_plan(plan => plan.gear.cooling_minutes = 5)
  trial.pilot.begin_day()
  expect trial.pilot.today().packs[0].cool_at - trial.pilot.today().now == 15 * 60
}

test "a launch is refused just if the clock is over a minute behind, or is in another zone" {
  began_in = each(-210, 0, 345, 780)
  moved_by = each(-720, -60, 0, 15, 60)
  behind = each(-1h, 0s, 60s, 61s, 24h)
  start = Moment.from_seconds((20_000 * 24 + 10) * 3600) - 1m * began_in
  var kept = Saved(small_farm)
  kept.begin_real_day(1, DeviceClock { moment: start, utc_offset_minutes: began_in })
  deed = Deed.launch(kept.outing?.day.offer(0, 0) else panic("no flight is offered"))
  clock = DeviceClock { moment: start - behind, utc_offset_minutes: began_in + moved_by }
  if moved_by == 0 and behind <= 60s {
    expect kept.record(deed, clock) succeeds
  } else {
    expect kept.record(deed, clock) fails Refusal.wrong_clock
  }
}

test "a step that was asked about an earlier day is refused, with its own notice" {
  var kept = Saved(helpers.begun_farm(11, []))
  kept.begin_rehearsal(1)
  shown = copy kept.outing else panic("no day is under way")
  choice = rejection.choose(1, shown.day.strips(0), 5, 7)
  kept.close(shown)
  is_another_begun = each(false, true)
  if is_another_begun { kept.begin_rehearsal(2) }

  (before, clock) = (copy kept, in_utc(Moment.from_seconds(0)))
  expect kept.record(:set_weather(small_farm.weather, shown), clock) fails Refusal.put_away
  expect kept.record(:take_reading(0, 50, true, shown), clock) fails Refusal.put_away
  expect kept.record(:confirm_rejection(choice, shown), clock) fails Refusal.stale_rejection
  if is_another_begun {
    expect kept.close(shown) fails Refusal.put_away
    expect kept.start_over(before.plan.fields) fails Refusal.stale_forgetting
  } else {
    expect kept.close(shown) succeeds
    expect kept.record(:reject(choice), clock) fails Refusal.put_away
  }

  expect kept == before
}
