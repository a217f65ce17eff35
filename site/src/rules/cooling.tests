// Batteries leave the plan and come back under all sorts of names, and a notebook keeps their
// times.
import ./edits
import ./flight { Report }
import ./helpers { small_farm }
import ./pilot { Pilot, first_midnight }
import ./plan { Battery }
import ./refusal { Refusal }

type Which = Int where 0 <= it <= 2
type Name = Int where 0 <= it <= 4

const names: List<Text> = ["A", "a", "B", "b", "C"]

type Edit =
  | add(Name)
  | rename(battery: Which, name: Name)
  | remove(battery: Which)
  | put_back
  | set_cooling(minutes: u8)

// One day, and what the pilot does before the next.
data Round { fly: Which?, is_undone: Bool, set_aside: Which?, edits: [Edit; 3], minutes: u8 }

// A battery stays in the notebook, and goes on cooling, after it leaves the plan.
data Noted { landed_at: Int = 0, cool_at: Int = 0 }

// Undo takes back nothing in this notebook.
data Trial {
  pilot: Pilot<()>,
  by_id: Map<Int, Noted> = Map(),
  by_last_name: List<(Text, Noted)> = [],
  removed: List<Battery> = [],
  next_id: Int = 3,
  has_shortened_cooling: Bool = false,
}

fn Trial.noted(self, id: Int) -> Noted { @by_id.get(id) else Noted {} }

fn Trial.note_leaving(edit self, battery: Battery) {
  @by_last_name.push((battery.name.lower_ascii(), @noted(battery.id)))
}

fn Trial.note_naming(edit self, battery: Battery) {
  var noted = @noted(battery.id)
  for (name, other) in @by_last_name {
    if name != battery.name.lower_ascii() { continue }
    noted.landed_at = max(noted.landed_at, other.landed_at)
    noted.cool_at = max(noted.cool_at, other.cool_at)
  }

  @by_id[battery.id] = noted
}

fn Trial.add(edit self, battery: Battery) {
  @pilot.saved.change_plan(plan => edits.add_battery(edit plan, battery)) catch _ { return }
  @note_naming(battery)
}

fn Trial.change_plan(edit self, change: Edit) {
  match change {
    :add(name) => {
      @next_id += 1
      @add(Battery { id: @next_id, name: names[name], minutes: 20, charge: 50 })
    }
    :rename(position, name) => {
      shown = copy @pilot.saved.plan.batteries.get(position) else return
      entered = Battery { ..shown, name: names[name] }
      @pilot.saved.change_plan(plan => edits.change_battery(edit plan, shown, entered)) catch _ {
        return
      }

      @note_naming(entered)
    }
    :remove(position) => {
      battery = copy @pilot.saved.plan.batteries.get(position) else return
      @pilot.saved.change_plan(plan => edits.remove_battery(edit plan, battery.id))
      @note_leaving(battery)
      @removed.push(battery)
    }
    :put_back => @add(@removed.pop() else return)
    :set_cooling(minutes) => {
      cooling = 5 + minutes % 30
      if cooling < @pilot.saved.plan.gear.cooling_minutes { @has_shortened_cooling = true }
      @pilot.saved.change_plan(plan => plan.gear.cooling_minutes = cooling)
    }
  }
}

fn Trial.spend_day(edit self, round: Round) {
  batteries = copy @pilot.saved.plan.batteries
  if round.fly is some(battery) and battery < batteries.size {
    @pilot.give_reading(battery, 100)
    @pilot.record(:launch(@pilot.today().offer(0, battery) else return))
    if round.is_undone {
      @pilot.undo()
    } else {
      @pilot.record(:land(Report { finished: 0, charge_left: 50, is_typical: false }))
    }

    @by_id.get_or_insert(batteries[battery].id, Noted {}).landed_at = @pilot.clock.moment.seconds()
  }
}

// The cooling time of a day that's begun applies to every battery that has landed, for good.
fn Trial.apply_cooling_time(edit self) {
  time = @pilot.saved.plan.gear.cooling_minutes * 60
  for _, edit noted in @by_id { noted.cool_at = max(noted.cool_at, noted.landed_at + time) }
  for edit gone in @by_last_name {
    gone.1.cool_at = max(gone.1.cool_at, gone.1.landed_at + time)
  }
}

fn Trial.check(self) {
  for position, battery in @pilot.saved.plan.batteries {
    var today = @pilot.today()
    noted = @noted(battery.id)
    if @pilot.clock.moment.seconds() < noted.cool_at {
      expect today.put_on_charge(position) fails Refusal.still_warm
    } else if noted.landed_at == 0 or not @has_shortened_cooling {
      // A cooling time that's shortened and then made longer again errs toward waiting.
      expect today.put_on_charge(position) succeeds
    }
  }
}

fn Trial.play(edit self, round: Round) {
  @spend_day(round)
  @apply_cooling_time()
  @check()
  if round.set_aside is some(position) and position < @pilot.saved.plan.batteries.size {
    @pilot.give_reading(position, 50, is_fit: false)
    @note_leaving(copy @pilot.saved.plan.batteries[position])
  }

  @pilot.end_day()
  for change in round.edits { @change_plan(change) }
  @pilot.wait(1m * Int(round.minutes % 9))
  @pilot.begin_day()
}

test "a battery is cool just when it is, and every one whose name it took would have been" (
  rounds: [Round; 8],
) {
  var trial = Trial { pilot: pilot.start(small_farm, (), at: first_midnight + 9h) }
  for round in rounds { trial.play(round) }
}
