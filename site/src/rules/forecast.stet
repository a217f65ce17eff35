// Plays out the rest of a day, with a pilot who takes all the advice and flights that go as
// estimated. It works on a real Day, so a forecast can't break a rule that the pilot couldn't.
import ./advice { Chore, Hold }
import ./day { Day }
import ./flight { Launch, Report }

// The time from a landing until the next launch, for changing the battery and making the checks.
pub const turnaround = 3 * 60

// The day after its last flight, and why there isn't another.
pub data Forecast { day: Day, ending: Hold }

pub fn forecast(take today: Day) -> Forecast {
  loop {
    ending = follow_advice(edit today) catch refusal { panic("the advice was refused: {refusal}") }
    if ending is some(hold) { return Forecast { day: today, ending: hold } }
  }
}

// Does one thing, or else returns why nothing more will be flown.
fn follow_advice(edit today: Day) -> Hold? {
  next = advice.advise(today)
  if next.chores.first() is some(chore) {
    do_chore(edit today, chore)
    return none
  }

  match next.step {
    :fly(launch) => today.launch(launch)
    :flying(launch) => wait_for_landing(edit today, launch)
    :hold(hold) => {
      if hold is not :too_early | :no_battery { return hold }
      today.advance_to(advice.next_change(today) else return hold)
    }
  }

  none
}

fn do_chore(edit today: Day, chore: Chore) {
  match chore {
    :charge(battery) => today.put_on_charge(battery)
    :unplug(battery) => today.take_reading(battery, today.likely_charge(battery))
  }
}

fn wait_for_landing(edit today: Day, launch: Launch) {
  if advice.next_change(today) is some(time) and time < launch.due_at() {
    return today.advance_to(time)
  }

  // An estimate isn't evidence, so the flight is left out of later estimates.
  charge_left = launch.sortie.limits.charge - launch.sortie.budget.used()
  today.advance_to(launch.due_at())
  today.land(Report { finished: launch.sortie.count, charge_left, is_typical: false })
  today.advance_to(today.now + turnaround)
}
