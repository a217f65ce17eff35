// The plan's list of batteries, and the form for one of them.
import icons { Icon }
import widgets/dialog
import ../rules/edits
import ../rules/history
import ../rules/plan { Battery, PastFlight, Plan }
import ../store
import ../words
import ./entry { Entry, NameEntry, RowButtons }

pub view BatteryList(plan: Plan) {
  var editing: Battery? = none

  fn fill_all() {
    store.change_plan(it => for edit battery in it.batteries { battery.charge = 100 })
  }

  if plan.batteries.is_empty() { <p class="hint">"There are no batteries yet."</p> }
  <ul class="plan-rows">
    for battery in plan.batteries {
      <li class="plan-row">
        <div>
          <b>"Battery {battery.name}"</b>
          <small>"{battery.minutes} min from full · {battery.charge}% now"</small>
          <LastFlight plan={plan} battery={battery}/>
        </div>
        <RowButtons
          name="battery {battery.name}"
          on.edit={@editing = battery}
          on.remove={store.remove_battery(battery)}
        />
      </li>
    }
  </ul>
  <div class="heading">
    <button on.click={@editing = store.new_battery()}>
      <Icon name={icons.plus}/>"Add a battery"
    </button>
    if plan.batteries.any(battery => battery.charge < 100) {
      <button class="ghost" on.click={fill_all()}>"They're all full"</button>
    }
  </div>
  if @editing is some(battery) {
    <BatteryForm key={battery.id} battery={battery} on.close={@editing = none}/>
  }
}

view LastFlight(plan: Plan, battery: Battery) {
  last = history.last_of(plan.past_flights, battery.id) else return
  sample = history.sample(plan, last) else return

  <small>"Last flight: {words.drain(sample.drain())}"</small>
  <button
    class="small"
    aria-label="Forget flights of battery {battery.name}"
    on.click={ask_to_forget(battery.name, last)}
  >
    "Forget flights"
  </button>
}

action ask_to_forget(name: Text, last: PastFlight) {
  skip if running

  if await dialog.confirm(
    "Forget battery {name}'s flights?",
    detail: "They'll no longer count toward any battery's estimates. Do this if a reading was mistyped.",
    accept: "Forget them",
    is_destructive: true,
  ) {
    store.forget_flights(last)
  }
}

view BatteryForm(battery: Battery, on.close) {
  var draft = battery
  live is_name_free = edits.can_name_battery(store.plan, battery.id, @draft.name)

  fn save() {
    if not @is_name_free { return }
    if store.save_battery(battery, Battery { ..@draft, name: @draft.name.trim() }) { on.close() }
  }

  <dialog.Dialog aria-label="Battery" on.close={on.close()}>
    <h2>
      if battery.name.is_empty() { "New battery" } else { "Battery {battery.name}" }
    </h2>
    <form on.submit={save()}>
      <div class="entries">
        <NameEntry name={edit @draft.name} is_free={@is_name_free}/>
        <Entry label="Full to empty in" unit="min" accepts={:minutes}>
          <input required inputmode="numeric" value={edit @draft.minutes}/>
        </Entry>
        <Entry label="Charge now" unit="%" accepts={:percent}>
          <input required inputmode="numeric" value={edit @draft.charge}/>
        </Entry>
      </div>
      <p class="hint">
        "Give the flying time that you really get with the camera on, and not the one on the box. "
        "The first flights rest on it."
      </p>
      <footer>
        <button class="primary" disabled={not @is_name_free}>"Save"</button>
        <button type="button" on.click={on.close()}>"Cancel"</button>
      </footer>
    </form>
  </dialog.Dialog>
}
