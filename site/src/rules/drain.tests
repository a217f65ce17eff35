// Compares every battery's drain, over several days, with a notebook that keeps every flight.
import ./correction { Correction }
import ./day { Day }
import ./edits
import ./flight { Report }
import ./helpers { in_utc, reading, small_farm }
import ./history { last_of }
import ./outing { Deed, Outing }
import ./plan { Battery, Light, Percent, Plan, Weather }
import ./saved { Saved }

type Which = Int where 0 <= it <= 3

// `drain` is added to 70% of the rating.
data Trip { battery: Which, strips: u8, drain: u8, did_hover: Bool }

// What the pilot does in the plan, between two days.
type Edit =
  | nothing
  | rehearse(Trip)
  | rate(battery: Which, minutes: u8)
  | start_over
  | remove(battery: Which)
  | put_back
  | forget(battery: Which)

type Move =
  | fly(Trip)
  | fly_twice(Trip, Trip)
  | read(battery: Which, charge: Percent, is_fit: Bool)
  | charge(battery: Which)
  | correct_flight(flight: u8, strips: u8)
  | undo
  | next_day(Edit, is_next_date: Bool)

// Every flight takes off full. `launch` is its place among all the launches.
data Noted {
  id: Int,
  day: Int,
  position: Size,
  launch: Size,
  time: Int,
  used: Int,
  did_hover: Bool,
  is_charged_since: Bool = false,
}

// `launches` has the id of each battery that was launched, and is never taken back.
data Pilot {
  saved: Saved,
  clock: Moment,
  day: Int = 0,
  notebook: List<Noted> = [],
  launches: List<Int> = [],
  removed: List<Battery> = [],
  history: List<(Outing, List<Noted>)> = [],
}

// The ids differ from the positions, so that a slip between the two would show.
const farm = Plan {
  ..small_farm,
  batteries: List.filled_by(4, n => Battery {
    id: 3 - n,
    name: "{n}",
    minutes: 20 + n,
    charge: 100,
  }),
  weather: Weather { ..small_farm.weather, light: Light { from: 0, until: 24 * 60 - 1 } },
}

fn Pilot.today(self) -> Day { @saved.outing?.day else panic("no day is under way") }

fn Pilot.record(edit self, deed: Deed) {
  before = @saved.record(deed, in_utc(@clock))
  @history.push((before, @notebook))
}

// The flight finishes a strip, so it's never a hop.
fn Pilot.fly(edit self, trip: Trip) -> Noted? {
  battery = copy try @saved.plan.batteries.get(trip.battery)
  @clock += 15m
  @record(reading(@saved, trip.battery, 100))
  launch = try @today().offer(0, trip.battery)
  finished = 1 + trip.strips % launch.sortie.count
  time = launch.sortie.course.route(finished).duration()
  used = min(time * (70 + Int(trip.drain) % 100) / (battery.minutes * 60), 100)
  position = @today().flights.size
  @record(:launch(launch))
  @record(:land(Report { finished, charge_left: 100 - used, is_typical: not trip.did_hover }))
  @launches.push(battery.id)
  Noted {
    id: battery.id,
    day: @day,
    position,
    launch: @launches.size - 1,
    time,
    used,
    did_hover: trip.did_hover,
  }
}

fn Pilot.read(edit self, battery: Size, charge: Percent, is_fit: Bool) {
  (id, day) = (@today().plan.batteries[battery].id, @day)
  last_launch = @launches.find_last_where(it => it == id)
  @record(reading(@saved, battery, charge, is_fit: is_fit))
  for edit noted in @notebook {
    if noted.day == day and noted.launch == last_launch and not noted.is_charged_since {
      noted.used = max(noted.used, 100 - charge)
    }
  }
}

fn Pilot.charge(edit self, battery: Size) {
  today = @today()
  if today.packs[battery].place != :shelf or today.free_bays() == 0 { return }

  @clock += 15m
  @record(:put_on_charge(battery))
  for edit noted in @notebook {
    if noted.id == today.plan.batteries[battery].id { noted.is_charged_since = true }
  }
}

// The flight still finishes a strip, so it counts just as it did.
fn Pilot.correct_flight(edit self, flight: u8, strips: u8) {
  (day, flights) = (@day, @today().flights)
  if flights.is_empty() { return }

  position = flight % flights.size
  shown = flights[position]
  finished = 1 + strips % shown.launch.sortie.count
  @record(:correct(Correction { position, shown, finished }))
  for edit noted in @notebook {
    if noted.day == day and noted.position == position {
      noted.time = shown.launch.sortie.course.route(finished).duration()
    }
  }
}

fn Pilot.change_plan(edit self, change: Edit) {
  match change {
    :nothing => {}
    :rehearse(trip) => {
      @saved.begin_rehearsal(2)
      @check()
      _ = @fly(trip)
      helpers.close(edit @saved)
    }
    :rate(position, minutes) => {
      shown = copy @saved.plan.batteries.get(position) else return
      entered = Battery { ..shown, minutes: 16 + minutes % 20 }
      @saved.change_plan(plan => edits.change_battery(edit plan, shown, entered))
    }
    :start_over => @saved.change_plan(plan => plan.fields[0].earlier = none)
    :remove(position) => {
      battery = copy @saved.plan.batteries.get(position) else return
      @saved.change_plan(plan => edits.remove_battery(edit plan, battery.id))
      @removed.push(battery)
    }
    :forget(position) => {
      id = @saved.plan.batteries.get(position)?.id else return
      last = last_of(@saved.plan.past_flights, id)
      expect last.map(it => (it.time, it.used))
        == @notebook
          .last_where(it => it.id == id and not it.did_hover)
          .map(it => (it.time, it.used))
      @saved.forget_flights(last else return)
      @notebook.retain(it => it.id != id)
    }
    :put_back => if @removed.pop() is some(battery) {
      @saved.change_plan(plan => edits.add_battery(edit plan, battery, position: 0))
    }
  }
}

fn Pilot.make(edit self, move: Move) {
  match move {
    :fly(trip) => if @fly(trip) is some(noted) { @notebook.push(noted) }
    :fly_twice(first, second) => for trip in [first, second] { @make(:fly(trip)) }
    :read(battery, charge, is_fit) => if battery < @today().packs.size {
      @read(battery, charge, is_fit)
    }
    :charge(battery) => if battery < @today().packs.size { @charge(battery) }
    :correct_flight(flight, strips) => @correct_flight(flight, strips)
    :undo => if @history.pop() is some((earlier, notebook)) {
      @saved.undo(earlier, in_utc(@clock))
      @notebook = notebook

      // A landing is undone along with its launch, so that the day can be ended.
      if earlier.day.airborne is not none { @make(:undo) }
    }
    :next_day(change, is_next_date) => {
      @saved.end_day()
      helpers.close(edit @saved)
      @day += 1
      @change_plan(change)
      if is_next_date { @clock = Moment.from_seconds((20_000 + @day) * 24 * 3600) }
      @saved.begin_real_day(1, in_utc(@clock))
      @history.clear()
    }
  }

  @check()
}

fn Pilot.measured(self, noted: Noted) -> Int {
  battery = @saved.plan.batteries.first_where(it => it.id == noted.id) else panic("no such battery")
  max((noted.used * battery.minutes * 60).ceil_div(noted.time), 90)
}

fn Pilot.is_in_use(self, id: Int) -> Bool {
  position = @saved.plan.batteries.find_where(it => it.id == id) else return false
  @today().packs[position].place != :set_aside
}

fn Pilot.expected_drain(self, id: Int) -> Int {
  counted = @notebook.filter(it => not it.did_hover and (it.id == id or @is_in_use(it.id)))
  latest = counted[max(counted.size - 3, 0)..]
  average = latest.sum(it => @measured(it)).ceil_div(max(latest.size, 1))
  own = counted.last_where(it => it.id == id).map(it => @measured(it)) else 0
  floor = if counted.any(it => it.day == @day) { 90 } else { 100 }
  max(max(own, average), floor)
}

fn Pilot.check(self) {
  today = @today()
  expect today.flights.map(flown => flown.report.charge_left)
    == @notebook.filter(it => it.day == @day).map(it => 100 - it.used)
  for position, battery in today.plan.batteries {
    expect today.pace(position).drain == @expected_drain(battery.id)
  }
}

fn Pilot.new() -> Pilot {
  var pilot = Pilot { saved: Saved(farm), clock: Moment.from_seconds(20_000 * 24 * 3600) }
  pilot.saved.begin_real_day(1, in_utc(pilot.clock))
  pilot
}

test "on every day, each battery's drain is the one that all the flights and readings so far give" (
  moves: [Move; 40],
) {
  var pilot = Pilot()
  for move in moves { pilot.make(move) }
}

test "whichever three steps follow a landing, a low reading goes to the flight that it should" {
  trip = Trip { battery: 0, strips: 3, drain: 30, did_hover: false }
  steps = [
    Move.fly(trip), :fly(Trip { ..trip, battery: 1 }), :charge(0), :charge(1), :read(0, 90, true),
    :read(0, 50, false), :undo, :next_day(:nothing, false),
  ]

  for n in 0..steps.size.pow(3) {
    var pilot = Pilot()
    pilot.make(:fly(trip))
    for digit in 0..3 { pilot.make(steps[n / steps.size.pow(digit) % steps.size]) }
    pilot.make(:read(0, 40, true))
  }
}
