import ./flight { Report }
import ./helpers { has_covered_first, in_utc, small_farm }
import ./plan { Light, Percent, Weather }

type Which = Int where 0 <= it <= 1

type Move =
  | wait(minutes: u8)
  | launch(battery: Which)
  | land(strips: u8, used: u8)
  | charge(battery: Which)
  | read(battery: Which, charge: Percent)
  | undo
  | plan_next_day(utc_offset: i8, more_cooling: u8)

// A battery's charge, and how many times it had been launched when that was read.
data Reading { charge: Int = 100, launches: Int = 0 }

// What Undo takes back.
data Entries { covered: Int = 0, readings: List<Reading> = [Reading {}, Reading {}] }

// A pilot on real days, with a notebook and a watch. `last_in_aircraft` and `launches` are never
// taken back.
data Pilot {
  saved: Saved,
  clock: Moment,
  utc_offset: Int = 0,
  entries: Entries = Entries {},
  history: List<(Outing, Entries)> = [],
  last_in_aircraft: List<Moment?> = [none, none],
  launches: List<Int> = [0, 0],
}

const all_day = Plan {
  ..small_farm,
  weather: Weather { ..small_farm.weather, light: Light { from: 0, until: 24 * 60 - 1 } },
}

// The first day begins half an hour before midnight.
fn Pilot.new() -> Pilot {
  var pilot = Pilot { saved: Saved(all_day), clock: Moment.from_seconds(20_000 * 24 * 3600) - 30m }
  pilot.saved.begin_real_day(1, pilot.device())
  pilot
}

fn Pilot.device(self) -> DeviceClock {
  DeviceClock { moment: @clock, utc_offset_minutes: @utc_offset }
}

fn Pilot.today(self) -> Day {
  outing = @saved.outing else panic("no day is under way")
  outing.day_at(outing.time(@device()))
}

fn Pilot.is_warm(self, battery: Size) -> Bool {
  @last_in_aircraft[battery] is some(time) and @clock - time < 1m * @saved.plan.gear.cooling_minutes
}

fn Pilot.read(edit self, battery: Size, charge: Int) {
  @entries.readings[battery] = Reading { charge, launches: @launches[battery] }
}

// A reading says nothing of a battery that has been launched since.
fn Pilot.known_charge(self, battery: Size) -> Int {
  reading = @entries.readings[battery]
  if reading.launches == @launches[battery] { reading.charge } else { 0 }
}

// Returns false if the deed is refused.
fn Pilot.record(edit self, deed: Deed) -> Bool {
  var changed = @saved
  before = changed.record(deed, @device()) catch _ { return false }
  @history.push((before, @entries))
  @saved = changed
  true
}

fn Pilot.make(edit self, move: Move) {
  today = @today()
  if today.airborne is some(launch) { @last_in_aircraft[launch.battery] = @clock }

  match move {
    :wait(minutes) => @clock += 1m * Int(minutes % 17)
    :launch(battery) => if today.offer(0, battery) is some(launch) {
      expect not @is_warm(battery) and launch.sortie.limits.charge == @known_charge(battery)
      expect launch.first() == max(@entries.covered - 1, 0)
      is_launched = @record(:launch(launch))
      expect is_launched
      @launches[battery] += 1
    }
    :land(strips, used) => if today.airborne is some(launch) {
      finished = strips % (launch.sortie.count + 1)
      charge_left = max(@entries.readings[launch.battery].charge - used % 40, 0)
      is_landed = @record(:land(Report { finished, charge_left, is_typical: false }))
      expect is_landed
      @entries.covered = max(@entries.covered, launch.first() + finished)
      @read(launch.battery, charge_left)
    }
    :charge(battery) => {
      has_room = today.packs[battery].place == :shelf and today.free_bays() > 0
      is_charging = @record(:put_on_charge(battery))
      expect is_charging == (has_room and not @is_warm(battery))
    }
    :read(battery, charge) => if @record(helpers.reading(@saved, battery, charge)) {
      @read(battery, charge)
    }
    :undo => if @history.pop() is some((earlier, entries)) {
      @saved.undo(earlier, @device())
      @entries = entries
    }
    :plan_next_day(utc_offset, more_cooling) => if today.airborne is none {
      @saved.end_day()
      helpers.close(edit @saved)
      @saved.change_plan(plan => plan.gear.cooling_minutes += more_cooling % 5)
      @utc_offset = Int(utc_offset) * 5
      @saved.begin_real_day(1, @device())
      @history.clear()
    }
  }

  // What's saved has to read back, or a reload would lose the day.
  expect json.try_decode<Saved>(json.encode(@saved)) == @saved

  later = @today()
  expect has_covered_first(later, @entries.covered)
  for battery, pack in later.packs {
    is_flying = pack.place == :aircraft
    expect pack.charge
      == (if is_flying { @entries.readings[battery].charge } else { @known_charge(battery) })
    expect not (pack.is_charging() and @is_warm(battery))
    expect is_flying or (pack.cool_at > later.now) == @is_warm(battery)
  }
}

test "whatever the pilot does, undoes or carries over, the days agree with a notebook" (
  moves: [Move; 40],
) {
  var pilot = Pilot()
  for move in moves { pilot.make(move) }
}

test "a battery that lands just before midnight is still warm on the next date" {
  var pilot = Pilot()
  for move in [
    Move.launch(0), :wait(12), :wait(12), :land(4, 34), :wait(14), :plan_next_day(0, 0), :charge(0),
  ] {
    pilot.make(move)
  }

  expect pilot.today().now == 8 * 60 and pilot.today().packs[0].place == :shelf

  for move in [Move.wait(1), :charge(0)] { pilot.make(move) }
  expect pilot.today().packs[0].is_charging()
}

test "undoing a whole flight doesn't put its battery back on the charger" {
  var pilot = Pilot()
  for move in [Move.charge(0), :read(0, 100), :launch(0), :wait(9), :land(4, 34)] {
    pilot.make(move)
  }

  for _ in 0..3 { pilot.make(:undo) }
  expect pilot.saved.outing?.last_step == "putting a battery on charge"
  expect pilot.today().packs[0].place == :shelf and pilot.is_warm(0)
}

test "a longer cooling time applies to a battery that has already landed, and only to that" {
  var pilot = Pilot()
  for move in [Move.launch(0), :wait(9), :land(4, 34)] { pilot.make(move) }
  pilot.saved.end_day()
  helpers.close(edit pilot.saved)
  pilot.saved.change_plan(plan => plan.gear.cooling_minutes = 30)
  pilot.saved.begin_real_day(1, pilot.device())
  expect pilot.today().packs[0].cool_at - pilot.today().now == 30 * 60
  expect pilot.today().packs[1].is_rested(pilot.today().now)
}

test "a day that's under way is neither replaced nor put away" {
  var pilot = Pilot()
  before = copy pilot.saved
  pilot.saved.begin_rehearsal(2)
  pilot.saved.begin_real_day(1, in_utc(pilot.clock + 1h))
  expect helpers.close(edit pilot.saved) fails Refusal.not_over
  expect pilot.saved == before
}

test "a shorter cooling time doesn't cool a battery that has already landed" {
  var pilot = Pilot()
  for move in [Move.launch(0), :wait(9), :land(4, 34)] { pilot.make(move) }
  pilot.saved.end_day()
  helpers.close(edit pilot.saved)
  pilot.saved.change_plan(plan => plan.gear.cooling_minutes = 5)
  pilot.saved.begin_real_day(1, pilot.device())
  expect pilot.today().packs[0].cool_at - pilot.today().now == 15 * 60
}

test "a launch is refused just if the clock is over a minute behind, or is in another zone" {
  began_in = each(-210, 0, 345, 780)
  moved_by = each(-720, -60, 0, 15, 60)
  behind = each(-1h, 0s, 60s, 61s, 24h)
  start = Moment.from_seconds((20_000 * 24 + 10) * 3600) - 1m * began_in
  var kept = Saved(small_farm)
  kept.begin_real_day(1, DeviceClock { moment: start, utc_offset_minutes: began_in })
  deed = Deed.launch(kept.outing?.day.offer(0, 0) else panic("no flight is offered"))
  clock = DeviceClock { moment: start - behind, utc_offset_minutes: began_in + moved_by }
  if moved_by == 0 and behind <= 60s {
    expect kept.record(deed, clock) succeeds
  } else {
    expect kept.record(deed, clock) fails Refusal.wrong_clock
  }
}

test "a step that was asked about an earlier day is refused, with its own notice" {
  var kept = Saved(helpers.begun_farm(11, []))
  kept.begin_rehearsal(1)
  shown = copy kept.outing else panic("no day is under way")
  choice = rejection.choose(1, shown.day.strips(0), 5, 7)
  kept.close(shown)
  is_another_begun = each(false, true)
  if is_another_begun { kept.begin_rehearsal(2) }

  (before, clock) = (copy kept, in_utc(Moment.from_seconds(0)))
  expect kept.record(:set_weather(small_farm.weather, shown), clock) fails Refusal.put_away
  expect kept.record(:take_reading(0, 50, true, shown), clock) fails Refusal.put_away
  expect kept.record(:confirm_rejection(choice, shown), clock) fails Refusal.stale_rejection
  if is_another_begun {
    expect kept.close(shown) fails Refusal.put_away
    expect kept.start_over(before.plan.fields) fails Refusal.stale_forgetting
  } else {
    expect kept.close(shown) succeeds
    expect kept.record(:reject(choice), clock) fails Refusal.put_away
  }

  expect kept == before
}
