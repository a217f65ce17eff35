// Drives real days as the page does, for the tests that compare them with a notebook. It knows
// nothing of what should happen, since each notebook is a model of its own.
import ./day { Day }
import ./device_clock { DeviceClock }
import ./helpers { in_utc, small_farm }
import ./outing { Deed, Outing }
import ./plan { Light, Percent, Plan, Weather }
import ./saved { Saved }

pub const first_midnight = Moment.from_seconds(20_000 * 24 * 3600)

// The small farm, with light at any hour.
pub const all_day = Plan {
  ..small_farm,
  weather: Weather { ..small_farm.weather, light: Light { from: 0, until: 24 * 60 - 1 } },
}

// `notes` is the part of a notebook that Undo takes back. `day` counts the days that have ended.
pub data Pilot<Notes: Copy> {
  saved: Saved,
  clock: DeviceClock,
  notes: Notes,
  day: Int = 0,
  history: List<(Outing, Notes)> = [],
}

// A pilot whose first day has just begun.
pub fn start<Notes: Copy>(
  plan: Plan,
  take notes: Notes,
  at: Moment = first_midnight,
) -> Pilot<Notes> {
  var pilot = Pilot { saved: Saved(plan), clock: in_utc(at), notes }
  pilot.begin_day()
  pilot
}

fn Pilot.outing(self) -> Outing { @saved.outing else panic("no day is under way") }

pub fn Pilot.today(self) -> Day {
  outing = @outing()
  outing.day_at(outing.time(@clock))
}

pub fn Pilot.wait(edit self, time: Duration) { @clock.moment += time }

// As on the page, nothing is kept of a deed that's refused.
pub fn Pilot.record(edit self, deed: Deed) {
  var changed = @saved
  before = changed.record(deed, @clock)
  @history.push((before, copy @notes))
  @saved = changed
}

// The reading is from a form that has only just been opened.
pub fn Pilot.give_reading(edit self, battery: Size, charge: Percent, is_fit: Bool = true) {
  @record(:take_reading(battery, charge, is_fit, @outing()))
}

pub fn Pilot.undo(edit self) {
  (earlier, notes) = @history.pop() else return
  @saved.undo(earlier, @clock)
  @notes = notes
}

// A landing is undone along with its launch, so that the day can go on.
pub fn Pilot.undo_to_the_ground(edit self) {
  @undo()
  if @today().airborne is not none { @undo() }
}

pub fn Pilot.begin_day(edit self) {
  @saved.begin_real_day(1, @clock)
  @history.clear()
}

pub fn Pilot.end_day(edit self) {
  @saved.end_day()
  @put_away()
  @day += 1
}

pub fn Pilot.begin_rehearsal(edit self) { @saved.begin_rehearsal(2) }

pub fn Pilot.put_away(edit self) { @saved.close(@outing()) }
