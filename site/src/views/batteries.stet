// The plan's list of batteries, and the form for one of them.
import icons { Icon }
import widgets/dialog
import ../rules/edits
import ../rules/plan { Battery }
import ../store
import ./entry { Entry, NameEntry, RowButtons }

pub view BatteryList(batteries: [Battery]) {
  var editing: Battery? = none

  fn fill_all() {
    store.change_plan(plan => for edit battery in plan.batteries { battery.charge = 100 })
  }

  if batteries.is_empty() { <p class="hint">"There are no batteries yet."</p> }
  <ul class="plan-rows">
    for battery in batteries {
      <li class="plan-row">
        <div>
          <b>"Battery {battery.name}"</b>
          <small>"{battery.minutes} min from full · {battery.charge}% now"</small>
        </div>
        <RowButtons
          name="battery {battery.name}"
          on.edit={@editing = battery}
          on.remove={store.remove_battery(battery)}
        />
      </li>
    }
  </ul>
  <div class="heading">
    <button on.click={@editing = store.new_battery()}>
      <Icon name={icons.plus}/>"Add a battery"
    </button>
    if batteries.any(battery => battery.charge < 100) {
      <button class="ghost" on.click={fill_all()}>"They're all full"</button>
    }
  </div>
  if @editing is some(battery) {
    <BatteryForm key={battery.id} battery={battery} on.close={@editing = none}/>
  }
}

view BatteryForm(battery: Battery, on.close) {
  var draft = battery
  live is_name_free = edits.can_name_battery(store.plan, battery.id, @draft.name)

  fn save() {
    if not @is_name_free { return }
    if store.save_battery(battery, Battery { ..@draft, name: @draft.name.trim() }) { on.close() }
  }

  <dialog.Dialog aria-label="Battery" on.close={on.close()}>
    <h2>
      if battery.name.is_empty() { "New battery" } else { "Battery {battery.name}" }
    </h2>
    <form on.submit={save()}>
      <div class="entries">
        <NameEntry name={edit @draft.name} is_free={@is_name_free}/>
        <Entry label="Full to empty in" unit="min">
          <input required inputmode="numeric" value={edit @draft.minutes}/>
        </Entry>
        <Entry label="Charge now" unit="%">
          <input required inputmode="numeric" value={edit @draft.charge}/>
        </Entry>
      </div>
      <p class="hint">
        "Give the flying time that you really get with the camera on, and not the one on the box. "
        "The first flights rest on it."
      </p>
      <footer>
        <button class="primary" disabled={not @is_name_free}>"Save"</button>
        <button type="button" on.click={on.close()}>"Cancel"</button>
      </footer>
    </form>
  </dialog.Dialog>
}
