// A card for each battery: where it is, what it holds, and what to do with it next.
import icons { Icon }
import widgets/dialog
import ../logbook
import ../rules/advice { Chore }
import ../rules/day { Day }
import ../rules/outing { Outing }
import ../rules/plan { Percent, Seconds }
import ../words
import ./entry { Entry }

// The battery whose form is open, and the outing as it was when that opened.
var reading: (Size, Outing)? = none

fn open_form(battery: Size) { @reading = logbook.snapshot().map(shown => (battery, shown)) }

pub view Rack(today: Day, chores: [Chore]) {
  <ul class="rack" aria-label="Batteries">
    for battery, entered in today.plan.batteries {
      is_due = chores.has(:charge(battery)) or chores.has(:unplug(battery))
      <BatteryCard today={today} battery={battery} is_due={is_due} on.read={open_form(battery)}/>
    }
  </ul>
}

// The same chores that the rack highlights, in words.
pub view ChoreList(today: Day, chores: [Chore]) {
  if not chores.is_empty() {
    <ul class="callout chores" aria-label="To do">
      for chore in chores key chore { <li>{instruction(today, chore)}</li> }
    </ul>
  }
}

fn instruction(today: Day, chore: Chore) -> Text {
  batteries = today.plan.batteries
  match chore {
    :charge(it) => "Check by hand that battery {batteries[it].name} is cool, then put it on charge."
    :unplug(it) => "Take battery {batteries[it].name} off the charger, and read it."
  }
}

type Stage = ready | flying | cooling | charging | aside

fn stage_of(today: Day, battery: Size) -> Stage {
  pack = today.packs[battery]
  match pack.place {
    :shelf => if pack.is_rested(today.now) { :ready } else { :cooling }
    :aircraft => :flying
    :charger(_) => :charging
    :set_aside => :aside
  }
}

fn status(today: Day, battery: Size) -> Text {
  pack = today.packs[battery]
  match stage_of(today, battery) {
    :ready => if pack.charge == 100 { "Full" } else { "Cool" }
    :flying => "In the aircraft"
    :cooling => "Cooling, {words.duration(pack.cool_at - today.now)} to go"
    :charging => charging_status((pack.full_at(today.plan.gear) else today.now) - today.now)
    :aside => "Set aside"
  }
}

fn charging_status(time_left: Seconds) -> Text {
  if time_left > 0 { "Charging, {words.duration(time_left)} to go" } else { "Should be full" }
}

view BatteryCard(today: Day, battery: Size, is_due: Bool, on.read) {
  name = today.plan.batteries[battery].name
  stage = stage_of(today, battery)
  charge = today.likely_charge(battery)

  <li class="panel battery" data-stage={stage.name} class.is-due={is_due}>
    <div class="name">
      <b>"Battery {name}"</b>
      <span class="level">
        if stage == :charging { "≈" } "{charge}%"
      </span>
    </div>
    <div class="gauge" aria-hidden="true"><span style.width="{charge}%"></span></div>
    <p class="stage-words">{status(today, battery)}</p>
    <div class="buttons">
      if stage == :charging {
        <button
          class="small"
          class.primary={is_due}
          aria-label="Unplug {name}"
          on.click={if event.click_count < 2 { on.read() }}
        >
          <Icon name={icons.unplug}/>"Unplug"
        </button>
      } else {
        <ChargeButton today={today} battery={battery} is_due={is_due}/>
        <button
          class="small ghost icon"
          disabled={stage == :flying}
          aria-label="Correct battery {name}"
          data-tip="Correct its charge, or set it aside"
          on.click={on.read()}
        >
          <Icon name={icons.pencil}/>
        </button>
      }
    </div>
  </li>
}

view ChargeButton(today: Day, battery: Size, is_due: Bool) {
  pack = today.packs[battery]
  can_charge = pack.is_rested(today.now) and pack.charge < 100

  <button
    class="small"
    class.primary={is_due}
    aria-label="Charge {today.plan.batteries[battery].name}"
    disabled={not can_charge or today.free_bays() == 0}
    on.click={logbook.put_on_charge(battery)}
  >
    <Icon name={icons.plug_zap}/>
    if can_charge and today.free_bays() == 0 { "No free bay" } else { "Charge" }
  </button>
}

pub view ReadingDialog() {
  if @reading is some((battery, shown)) {
    <ReadingForm key={battery} shown={shown} battery={battery} on.close={@reading = none}/>
  }
}

// On a real day, a battery that comes off the charger has to be read, since its flight rests on
// that.
view ReadingForm(shown: Outing, battery: Size, on.close) {
  var charge: Percent? = if shown.day.packs[battery].is_charging() and not shown.is_rehearsal() {
    none
  } else {
    shown.day.likely_charge(battery)
  }

  var is_unfit = shown.day.packs[battery].place == :set_aside

  fn save() {
    logbook.take_reading(battery, @charge else return, not @is_unfit, shown)
    on.close()
  }

  today = shown.day

  <dialog.Dialog aria-label="Battery reading" on.close={on.close()}>
    <h2>"What does battery {today.plan.batteries[battery].name} read?"</h2>
    <form on.submit={save()}>
      <Entry label="Reading" unit="%" accepts={:percent}>
        <input required autofocus inputmode="numeric" value={edit @charge}/>
      </Entry>
      if @charge is some(left) and today.flight_revised_by(battery, left) is some(at) {
        <p class="callout outcome" role="status">
          "Flight {at + 1} is logged as landing with {today.flights[at].report.charge_left}%. Saving "
          "makes that {left}%, and the estimates will go by it."
        </p>
      }
      <label>
        <input type="checkbox" checked={edit @is_unfit}/>"Set it aside: it's swollen or damaged"
      </label>
      <footer>
        <button class="primary">"Save"</button>
        <button type="button" on.click={on.close()}>"Cancel"</button>
      </footer>
    </form>
  </dialog.Dialog>
}
