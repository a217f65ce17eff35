// The day that's under way: its clock, and the one path by which the pilot's steps are recorded.
import extra/undo
import widgets/toasts
import ./rules/correction { Correction }
import ./rules/device_clock { DeviceClock }
import ./rules/flight { Launch, Report }
import ./rules/outing { Deed, Outing }
import ./rules/plan { Percent, Seconds, Weather }
import ./rules/rejection { Choice }
import ./store

var last_tick = device_time()
var lead: Seconds = 0
var history = undo.History<Outing>.new(max_steps: 50)

pub live can_undo = @history.can_undo()
pub live is_rehearsal = store.outing?.is_rehearsal() else false

pub live today = store.outing.map(outing => outing.day_at(outing.time(@last_tick, lead: @lead)))
pub live clock_slip = store.outing?.clock_slip(@last_tick)

// The map and the forecast are costly to work out, so they follow the clock only by the minute.
live minute = (@today?.now else 0) / 60
pub live this_minute = store.outing?.day_at(@minute * 60)

fn device_time() -> DeviceClock {
  DeviceClock { moment: Clock.now(), utc_offset_minutes: Window.utc_offset_minutes() }
}

// A step reads the clock again, since a phone that has been asleep hasn't been ticking.
fn read_clock() -> ignorable DeviceClock {
  @last_tick = device_time()
  @last_tick
}

task tick {
  run while store.outing?.is_over == false and not @is_rehearsal

  loop {
    read_clock()
    await sleep(1s)
  }
}

pub fn begin_rehearsal() {
  start_afresh()
  id = store.new_id()
  store.change(saved => saved.begin_rehearsal(id))
}

pub fn begin_real_day() {
  start_afresh()
  (id, clock) = (store.new_id(), read_clock())
  store.change(saved => saved.begin_real_day(id, clock))
}

fn record(deed: Deed) {
  (clock, ahead) = (read_clock(), @lead)
  before = store.attempt(saved => saved.record(deed, clock, lead: ahead)) else return
  @lead = 0
  @history.record(before)
}

pub fn undo_step() {
  var outing = copy store.outing else return
  name = copy outing.last_step
  was_flying = outing.day.airborne?.battery
  if not @history.undo(edit outing) { return }

  clock = read_clock()
  if store.attempt(saved => saved.undo(outing, clock)) is none { return }

  @lead = 0
  if not @is_rehearsal and was_flying is some(battery) and outing.day.airborne is none {
    label = outing.day.plan.batteries[battery].name
    toasts.show(
      "Undid {name}. Battery {label} may have flown, so it has to cool and be read again."
    )
  } else {
    toasts.show("Undid {name}.")
  }
}

// Called when the day is replaced, or changed by another tab, whose work Undo would erase. The
// clock is read too, or a tab that has slept would seem to be behind the other's last step.
pub fn start_afresh() {
  read_clock()
  @lead = 0
  @history.clear()
}

pub fn launch(shown: Launch) { record(:launch(shown)) }

pub fn land(report: Report) { record(:land(report)) }

pub fn put_on_charge(battery: Size) { record(:put_on_charge(battery)) }

// What a form opens on, and hands back as `shown` when it's saved.
pub fn snapshot() -> Outing? { Outing { ..try store.outing, day: try @today } }

pub fn take_reading(battery: Size, charge: Percent, is_fit: Bool, shown: Outing) {
  record(:take_reading(battery, charge, is_fit, shown))
}

pub fn set_weather(weather: Weather, shown: Outing) { record(:set_weather(weather, shown)) }

pub fn reject(choice: Choice) { record(:reject(choice)) }

pub fn confirm_rejection(choice: Choice, shown: Outing) {
  record(:confirm_rejection(choice, shown))
}

// Choosing the strip that's recorded already isn't a step, so it leaves nothing to undo.
pub fn correct(fix: Correction) {
  if store.outing?.day.flights.get(fix.position) != fix.flight() { record(:correct(fix)) }
}

// Runs a rehearsal's clock on, without saving at every tick.
pub fn let_pass(time: Seconds) { @lead += time }

pub fn skip_to(time: Seconds) { record(:skip_to(time)) }

// Ends a rehearsal as the forecast says that it would go.
pub fn play_out() {
  if not @is_rehearsal { return }
  record(:play_out)
  end()
}

pub fn end() { store.change(saved => saved.end_day()) }

pub fn reopen() {
  read_clock()
  store.change(saved => saved.reopen())
}

// Puts the outing away, and goes back to the plan.
pub fn close(shown: Outing) {
  if store.attempt(saved => saved.close(shown)) is not none { start_afresh() }
}
