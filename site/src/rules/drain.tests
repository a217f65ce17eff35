// Compares every battery's drain, over several days, with a notebook that keeps every flight.
import ./correction { Correction }
import ./day { Day }
import ./edits
import ./flight { Report }
import ./helpers { small_farm }
import ./history { last_of }
import ./outing { Deed, Outing }
import ./plan { Battery, Light, Plan, Weather }
import ./saved { Saved }

type Which = Int where 0 <= it <= 3

// `drain` is added to 70% of the rating.
data Trip { battery: Which, strips: u8, drain: u8, did_hover: Bool }

// What the pilot does in the plan, between two days.
type Edit =
  | nothing
  | rehearse(Trip)
  | rate(battery: Which, minutes: u8)
  | start_over
  | remove(battery: Which)
  | put_back
  | forget(battery: Which)

type Move =
  | fly(Trip)
  | fly_twice(Trip, Trip)
  | correct(battery: Which, is_fit: Bool)
  | correct_flight(flight: u8, strips: u8)
  | undo
  | next_day(Edit, is_next_date: Bool)

data Noted { id: Int, day: Int, position: Size, time: Int, used: Int }

data Pilot {
  saved: Saved,
  clock: Moment,
  day: Int = 0,
  notebook: List<Noted> = [],
  removed: List<Battery> = [],
  history: List<(Outing, List<Noted>)> = [],
}

// The ids differ from the positions, so that a slip between the two would show.
const farm = Plan {
  ..small_farm,
  batteries: List.filled_by(4, n => Battery {
    id: 3 - n,
    name: "{n}",
    minutes: 20 + n,
    charge: 100,
  }),
  weather: Weather { ..small_farm.weather, light: Light { from: 0, until: 24 * 60 - 1 } },
}

fn Pilot.today(self) -> Day { @saved.outing?.day else panic("no day is under way") }

fn Pilot.record(edit self, deed: Deed) {
  before = @saved.record(deed, @clock, 0) else panic("no day is under way")
  @history.push((before, @notebook))
}

// Returns the flight if it counts. It finishes a strip, so it's never a hop.
fn Pilot.fly(edit self, trip: Trip) -> Noted? {
  battery = copy try @saved.plan.batteries.get(trip.battery)
  @clock += 15m
  @record(:shelve(trip.battery, 100, true))
  launch = try @today().offer(0, trip.battery)
  finished = 1 + trip.strips % launch.sortie.count
  time = launch.sortie.course.route(finished).duration()
  used = min(time * (70 + Int(trip.drain) % 100) / (battery.minutes * 60), 100)
  position = @today().flights.size
  @record(:launch(launch))
  @record(:land(Report { finished, charge_left: 100 - used, is_typical: not trip.did_hover }))
  if trip.did_hover { none } else { Noted { id: battery.id, day: @day, position, time, used } }
}

// The flight still finishes a strip, so it counts just as it did.
fn Pilot.correct_flight(edit self, flight: u8, strips: u8) {
  (day, flights) = (@day, @today().flights)
  if flights.is_empty() { return }

  position = flight % flights.size
  shown = flights[position]
  finished = 1 + strips % shown.launch.sortie.count
  @record(:correct(Correction { position, shown, finished }))
  for edit noted in @notebook {
    if noted.day == day and noted.position == position {
      noted.time = shown.launch.sortie.course.route(finished).duration()
    }
  }
}

fn Pilot.change_plan(edit self, change: Edit) {
  match change {
    :nothing => {}
    :rehearse(trip) => {
      @saved.begin_rehearsal()
      @check()
      _ = @fly(trip)
      @saved.close()
    }
    :rate(position, minutes) => {
      shown = copy @saved.plan.batteries.get(position) else return
      entered = Battery { ..shown, minutes: 16 + minutes % 20 }
      @saved.change_plan(plan => edits.change_battery(edit plan, shown, entered))
    }
    :start_over => @saved.change_plan(plan => plan.fields[0].earlier = none)
    :remove(position) => {
      battery = copy @saved.plan.batteries.get(position) else return
      @saved.change_plan(plan => edits.remove_battery(edit plan, battery.id))
      @removed.push(battery)
    }
    :forget(position) => {
      id = @saved.plan.batteries.get(position)?.id else return
      last = last_of(@saved.plan.past_flights, id)
      expect last.map(it => (it.time, it.used))
        == @notebook.last_where(it => it.id == id).map(it => (it.time, it.used))
      @saved.forget_flights(last else return)
      @notebook.retain(it => it.id != id)
    }
    :put_back => if @removed.pop() is some(battery) {
      @saved.change_plan(plan => edits.add_battery(edit plan, battery, position: 0))
    }
  }
}

fn Pilot.make(edit self, move: Move) {
  match move {
    :fly(trip) => if @fly(trip) is some(noted) { @notebook.push(noted) }
    :fly_twice(first, second) => for trip in [first, second] { @make(:fly(trip)) }
    :correct(battery, is_fit) => if battery < @today().packs.size {
      @record(:shelve(battery, 50, is_fit))
    }
    :correct_flight(flight, strips) => @correct_flight(flight, strips)
    :undo => if @history.pop() is some((earlier, notebook)) {
      @saved.undo(earlier, @clock)
      @notebook = notebook

      // A landing is undone along with its launch, so that the day can be ended.
      if earlier.day.airborne is not none { @make(:undo) }
    }
    :next_day(change, is_next_date) => {
      @saved.end_day()
      @saved.close()
      @day += 1
      @change_plan(change)
      if is_next_date { @clock = Moment.from_seconds((20_000 + @day) * 24 * 3600) }
      @saved.begin_real_day(@clock, 0)
      @history.clear()
    }
  }

  @check()
}

fn Pilot.measured(self, noted: Noted) -> Int {
  battery = @saved.plan.batteries.first_where(it => it.id == noted.id) else panic("no such battery")
  max((noted.used * battery.minutes * 60).ceil_div(noted.time), 90)
}

fn Pilot.is_in_use(self, id: Int) -> Bool {
  position = @saved.plan.batteries.find_where(it => it.id == id) else return false
  @today().packs[position].place != :set_aside
}

fn Pilot.expected_drain(self, id: Int) -> Int {
  counted = @notebook.filter(it => it.id == id or @is_in_use(it.id))
  latest = counted[max(counted.size - 3, 0)..]
  average = latest.sum(it => @measured(it)).ceil_div(max(latest.size, 1))
  own = counted.last_where(it => it.id == id).map(it => @measured(it)) else 0
  floor = if counted.any(it => it.day == @day) { 90 } else { 100 }
  max(max(own, average), floor)
}

fn Pilot.check(self) {
  today = @today()
  for position, battery in today.plan.batteries {
    expect today.pace(position).drain == @expected_drain(battery.id)
  }
}

test "on every day, each battery's drain is the one that all the flights so far give" (
  moves: [Move; 40],
) {
  var pilot = Pilot { saved: Saved(farm), clock: Moment.from_seconds(20_000 * 24 * 3600) }
  pilot.saved.begin_real_day(pilot.clock, 0)
  for move in moves { pilot.make(move) }
}
