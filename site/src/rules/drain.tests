// Compares every battery's drain, over several days, with a notebook that keeps every flight.
import ./correction { Correction }
import ./day { Day }
import ./edits
import ./flight { Report }
import ./history { last_of }
import ./pilot { Pilot, all_day, first_midnight }
import ./plan { Battery, Percent, Plan }

type Which = Int where 0 <= it <= 3

// `drain` is added to 70% of the rating.
data Trip { battery: Which, strips: u8, drain: u8, did_hover: Bool }

// What the pilot does in the plan, between two days.
type Edit =
  | nothing
  | rehearse(Trip)
  | rate(battery: Which, minutes: u8)
  | start_over
  | remove(battery: Which)
  | put_back
  | forget(battery: Which)

type Move =
  | fly(Trip)
  | fly_twice(Trip, Trip)
  | read(battery: Which, charge: Percent, is_fit: Bool)
  | charge(battery: Which)
  | correct_flight(flight: u8, strips: u8)
  | undo
  | next_day(Edit, is_next_date: Bool)

// Every flight takes off full. `launch` is its place among all the launches.
data Noted {
  id: Int,
  day: Int,
  position: Size,
  launch: Size,
  time: Int,
  used: Int,
  did_hover: Bool,
  is_charged_since: Bool = false,
}

// `launches` has the id of each battery that was launched, and is never taken back.
data Trial { pilot: Pilot<List<Noted>>, launches: List<Int> = [], removed: List<Battery> = [] }

// The ids differ from the positions, so that a slip between the two would show.
const farm = Plan {
  ..all_day,
  batteries: List.filled_by(4, n => Battery {
    id: 3 - n,
    name: "{n}",
    minutes: 20 + n,
    charge: 100,
  }),
}

// The flight finishes a strip, so it's never a hop.
fn Trial.fly(edit self, trip: Trip) -> Noted? {
  battery = copy try @pilot.saved.plan.batteries.get(trip.battery)
  @pilot.wait(15m)
  @pilot.give_reading(trip.battery, 100)
  launch = try @pilot.today().offer(0, trip.battery)
  finished = 1 + trip.strips % launch.sortie.count
  time = launch.sortie.course.route(finished).duration()
  used = min(time * (70 + Int(trip.drain) % 100) / (battery.minutes * 60), 100)
  position = @pilot.today().flights.size
  @pilot.record(:launch(launch))
  @pilot.record(:land(Report { finished, charge_left: 100 - used, is_typical: not trip.did_hover }))
  @launches.push(battery.id)
  Noted {
    id: battery.id,
    day: @pilot.day,
    position,
    launch: @launches.size - 1,
    time,
    used,
    did_hover: trip.did_hover,
  }
}

fn Trial.read(edit self, battery: Size, charge: Percent, is_fit: Bool) {
  (id, day) = (@pilot.today().plan.batteries[battery].id, @pilot.day)
  last_launch = @launches.find_last_where(it => it == id)
  @pilot.give_reading(battery, charge, is_fit: is_fit)
  for edit noted in @pilot.notes {
    if noted.day == day and noted.launch == last_launch and not noted.is_charged_since {
      noted.used = max(noted.used, 100 - charge)
    }
  }
}

fn Trial.charge(edit self, battery: Size) {
  today = @pilot.today()
  if today.packs[battery].place != :shelf or today.free_bays() == 0 { return }

  @pilot.wait(15m)
  @pilot.record(:put_on_charge(battery))
  for edit noted in @pilot.notes {
    if noted.id == today.plan.batteries[battery].id { noted.is_charged_since = true }
  }
}

// The flight still finishes a strip, so it counts just as it did.
fn Trial.correct_flight(edit self, flight: u8, strips: u8) {
  (day, flights) = (@pilot.day, @pilot.today().flights)
  if flights.is_empty() { return }

  position = flight % flights.size
  shown = flights[position]
  finished = 1 + strips % shown.launch.sortie.count
  @pilot.record(:correct(Correction { position, shown, finished }))
  for edit noted in @pilot.notes {
    if noted.day == day and noted.position == position {
      noted.time = shown.launch.sortie.course.route(finished).duration()
    }
  }
}

fn Trial.change_plan(edit self, change: Edit) {
  match change {
    :nothing => {}
    :rehearse(trip) => {
      @pilot.begin_rehearsal()
      @check()
      _ = @fly(trip)
      @pilot.put_away()
    }
    :rate(position, minutes) => {
      shown = copy @pilot.saved.plan.batteries.get(position) else return
      entered = Battery { ..shown, minutes: 16 + minutes % 20 }
      @pilot.saved.change_plan(plan => edits.change_battery(edit plan, shown, entered))
    }
    :start_over => @pilot.saved.change_plan(plan => plan.fields[0].earlier = none)
    :remove(position) => {
      battery = copy @pilot.saved.plan.batteries.get(position) else return
      @pilot.saved.change_plan(plan => edits.remove_battery(edit plan, battery.id))
      @removed.push(battery)
    }
    :forget(position) => {
      id = @pilot.saved.plan.batteries.get(position)?.id else return
      last = last_of(@pilot.saved.plan.past_flights, id)
      expect last.map(it => (it.time, it.used))
        == @pilot.notes
          .last_where(it => it.id == id and not it.did_hover)
          .map(it => (it.time, it.used))
      @pilot.saved.forget_flights(last else return)
      @pilot.notes.retain(it => it.id != id)
    }
    :put_back => if @removed.pop() is some(battery) {
      @pilot.saved.change_plan(plan => edits.add_battery(edit plan, battery, position: 0))
    }
  }
}

fn Trial.make(edit self, move: Move) {
  match move {
    :fly(trip) => if @fly(trip) is some(noted) { @pilot.notes.push(noted) }
    :fly_twice(first, second) => for trip in [first, second] { @make(:fly(trip)) }
    :read(battery, charge, is_fit) => if battery < @pilot.today().packs.size {
      @read(battery, charge, is_fit)
    }
    :charge(battery) => if battery < @pilot.today().packs.size { @charge(battery) }
    :correct_flight(flight, strips) => @correct_flight(flight, strips)
    :undo => @pilot.undo_to_the_ground()
    :next_day(change, is_next_date) => {
      @pilot.end_day()
      @change_plan(change)
      if is_next_date { @pilot.clock.moment = first_midnight + 24h * @pilot.day }
      @pilot.begin_day()
    }
  }

  @check()
}

fn Trial.measured(self, noted: Noted) -> Int {
  battery =
    @pilot.saved.plan.batteries.first_where(it => it.id == noted.id) else panic("no such battery")
  max((noted.used * battery.minutes * 60).ceil_div(noted.time), 90)
}

fn is_in_use(today: Day, id: Int) -> Bool {
  position = today.plan.batteries.find_where(it => it.id == id) else return false
  today.packs[position].place != :set_aside
}

fn Trial.expected_drain(self, today: Day, id: Int) -> Int {
  counted = @pilot.notes.filter(it => not it.did_hover and (it.id == id or is_in_use(today, it.id)))
  latest = counted[max(counted.size - 3, 0)..]
  average = latest.sum(it => @measured(it)).ceil_div(max(latest.size, 1))
  own = counted.last_where(it => it.id == id).map(it => @measured(it)) else 0
  floor = if counted.any(it => it.day == @pilot.day) { 90 } else { 100 }
  max(max(own, average), floor)
}

fn Trial.check(self) {
  today = @pilot.today()
  expect today.flights.map(flown => flown.report.charge_left)
    == @pilot.notes.filter(it => it.day == @pilot.day).map(it => 100 - it.used)
  for position, battery in today.plan.batteries {
    expect today.pace(position).drain == @expected_drain(today, battery.id)
  }
}

fn Trial.new() -> Trial { Trial { pilot: pilot.start(farm, List<Noted>()) } }

test "on every day, each battery's drain is the one that all the flights and readings so far give" (
  moves: [Move; 40],
) {
  var trial = Trial()
  for move in moves { trial.make(move) }
}

test "whichever three steps follow a landing, a low reading goes to the flight that it should" {
  trip = Trip { battery: 0, strips: 3, drain: 30, did_hover: false }
  steps = [
    Move.fly(trip), :fly(Trip { ..trip, battery: 1 }), :charge(0), :charge(1), :read(0, 90, true),
    :read(0, 50, false), :undo, :next_day(:nothing, false),
  ]

  for n in 0..steps.size.pow(3) {
    var trial = Trial()
    trial.make(:fly(trip))
    for digit in 0..3 { trial.make(steps[n / steps.size.pow(digit) % steps.size]) }
    trial.make(:read(0, 40, true))
  }
}
