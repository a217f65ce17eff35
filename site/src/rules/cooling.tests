// Batteries leave the plan and come back under all sorts of names, and a notebook keeps their
// times.
import ./day { Day }
import ./edits
import ./flight { Report }
import ./helpers { in_utc, reading, small_farm }
import ./outing { Deed }
import ./plan { Battery }
import ./refusal { Refusal }
import ./saved { Saved }

type Which = Int where 0 <= it <= 2
type Name = Int where 0 <= it <= 4

const names: List<Text> = ["A", "a", "B", "b", "C"]

type Edit =
  | add(Name)
  | rename(battery: Which, name: Name)
  | remove(battery: Which)
  | put_back
  | set_cooling(minutes: u8)

// One day, and what the pilot does before the next.
data Round { fly: Which?, is_undone: Bool, set_aside: Which?, edits: [Edit; 3], minutes: u8 }

// A battery stays in the notebook, and goes on cooling, after it leaves the plan.
data Noted { landed_at: Int = 0, cool_at: Int = 0 }

data Pilot {
  saved: Saved = Saved(small_farm),
  clock: Moment = Moment.from_seconds((20_000 * 24 + 9) * 3600),
  by_id: Map<Int, Noted> = Map(),
  by_last_name: List<(Text, Noted)> = [],
  removed: List<Battery> = [],
  next_id: Int = 3,
  has_shortened_cooling: Bool = false,
}

fn Pilot.today(self) -> Day { @saved.outing?.day else panic("no day is under way") }

fn Pilot.record(edit self, deed: Deed) { _ = @saved.record(deed, in_utc(@clock)) }

fn Pilot.noted(self, id: Int) -> Noted { @by_id.get(id) else Noted {} }

fn Pilot.note_leaving(edit self, battery: Battery) {
  @by_last_name.push((battery.name.lower_ascii(), @noted(battery.id)))
}

fn Pilot.note_naming(edit self, battery: Battery) {
  var noted = @noted(battery.id)
  for (name, other) in @by_last_name {
    if name != battery.name.lower_ascii() { continue }
    noted.landed_at = max(noted.landed_at, other.landed_at)
    noted.cool_at = max(noted.cool_at, other.cool_at)
  }

  @by_id[battery.id] = noted
}

fn Pilot.add(edit self, battery: Battery) {
  @saved.change_plan(plan => edits.add_battery(edit plan, battery)) catch _ { return }
  @note_naming(battery)
}

fn Pilot.change_plan(edit self, change: Edit) {
  match change {
    :add(name) => {
      @next_id += 1
      @add(Battery { id: @next_id, name: names[name], minutes: 20, charge: 50 })
    }
    :rename(position, name) => {
      shown = copy @saved.plan.batteries.get(position) else return
      entered = Battery { ..shown, name: names[name] }
      @saved.change_plan(plan => edits.change_battery(edit plan, shown, entered)) catch _ { return }
      @note_naming(entered)
    }
    :remove(position) => {
      battery = copy @saved.plan.batteries.get(position) else return
      @saved.change_plan(plan => edits.remove_battery(edit plan, battery.id))
      @note_leaving(battery)
      @removed.push(battery)
    }
    :put_back => @add(@removed.pop() else return)
    :set_cooling(minutes) => {
      cooling = 5 + minutes % 30
      if cooling < @saved.plan.gear.cooling_minutes { @has_shortened_cooling = true }
      @saved.change_plan(plan => plan.gear.cooling_minutes = cooling)
    }
  }
}

fn Pilot.spend_day(edit self, round: Round) {
  batteries = copy @saved.plan.batteries
  if round.fly is some(battery) and battery < batteries.size {
    @record(reading(@saved, battery, 100))
    before = copy @saved.outing else panic("no day is under way")
    @record(:launch(@today().offer(0, battery) else return))
    if round.is_undone {
      @saved.undo(before, in_utc(@clock))
    } else {
      @record(:land(Report { finished: 0, charge_left: 50, is_typical: false }))
    }

    @by_id.get_or_insert(batteries[battery].id, Noted {}).landed_at = @clock.seconds()
  }
}

// The cooling time of a day that's begun applies to every battery that has landed, for good.
fn Pilot.apply_cooling_time(edit self) {
  time = @saved.plan.gear.cooling_minutes * 60
  for _, edit noted in @by_id { noted.cool_at = max(noted.cool_at, noted.landed_at + time) }
  for edit gone in @by_last_name {
    gone.1.cool_at = max(gone.1.cool_at, gone.1.landed_at + time)
  }
}

fn Pilot.check(self) {
  for position, battery in @saved.plan.batteries {
    var today = @today()
    noted = @noted(battery.id)
    if @clock.seconds() < noted.cool_at {
      expect today.put_on_charge(position) fails Refusal.still_warm
    } else if noted.landed_at == 0 or not @has_shortened_cooling {
      // A cooling time that's shortened and then made longer again errs toward waiting.
      expect today.put_on_charge(position) succeeds
    }
  }
}

test "a battery is cool just when it is, and every one whose name it took would have been" (
  rounds: [Round; 8],
) {
  var pilot = Pilot {}
  for round in rounds {
    pilot.saved.begin_real_day(1, in_utc(pilot.clock))
    pilot.spend_day(round)
    pilot.apply_cooling_time()
    pilot.check()
    if round.set_aside is some(position) and position < pilot.saved.plan.batteries.size {
      pilot.record(reading(pilot.saved, position, 50, is_fit: false))
      pilot.note_leaving(copy pilot.saved.plan.batteries[position])
    }

    pilot.saved.end_day()
    helpers.close(edit pilot.saved)
    for change in round.edits { pilot.change_plan(change) }
    pilot.clock += 1m * Int(round.minutes % 9)
  }
}
