// What's kept in the browser, and is the same in every tab.
import storage
import widgets/toasts
import ./logbook
import ./rules/edits
import ./rules/example
import ./rules/ground
import ./rules/plan { Battery, Field, PastFlight, Plan }
import ./rules/refusal { Refusal }
import ./rules/rejection { Choice }
import ./rules/saved { Saved }

live slot =
  storage.slot("flight-day", Saved(example.farm), on.outside_change: logbook.start_afresh())

pub live plan = @slot.value.plan
pub live outing = @slot.value.outing
pub live is_unreadable = @slot.is_unreadable

pub fn change(step: pure fn(edit Saved)) { @slot.change(step) }

// If the step is refused, this saves nothing, tells the pilot why, and returns none.
pub fn attempt<R: Owned>(step: pure fn(edit Saved) -> R fails Refusal) -> ignorable R? {
  @slot.change(step) catch refusal {
    toasts.show(refusal.notice, kind: :error)
    return none
  }
}

pub fn change_plan(alter: pure fn(edit Plan)) { @slot.change(it => it.change_plan(alter)) }

// Ids are random, so that neither another tab nor an undone removal can bring in the same one.
pub fn new_id() -> Int { Random.below(1 << 48) }

// A field that lies just east of the others.
pub fn new_field() -> Field {
  corners = @plan.fields.flat_map(field => ground.corners(field))
  east_edge = corners.map(corner => corner.east.to_int_clamped(0, 4500)).max() else 0
  Field {
    id: new_id(),
    name: "",
    length: 400,
    width: 300,
    heading: 0,
    east: east_edge + 200,
    north: 0,
  }
}

pub fn new_battery() -> Battery {
  Battery { id: new_id(), name: "", minutes: @plan.batteries.last()?.minutes else 20, charge: 100 }
}

// Here and below, `shown` is what the form opened with, which has no name if it's new. Returns
// false if nothing was saved.
pub fn save_field(shown: Field, entered: Field) -> Bool {
  if shown.name.is_empty() { return try_edit(plan => edits.add_field(edit plan, entered)) }
  try_edit(plan => edits.change_field(edit plan, shown, entered))
}

pub fn save_battery(shown: Battery, entered: Battery) -> Bool {
  if shown.name.is_empty() {
    return try_edit(plan => edits.add_battery(edit plan, entered))
  }

  try_edit(plan => edits.change_battery(edit plan, shown, entered))
}

fn try_edit(alter: pure fn(edit Plan) fails Refusal) -> ignorable Bool {
  attempt(it => it.change_plan(alter)) is not none
}

pub action remove_field(field: Field) {
  overlap if running

  position = @plan.fields.find_where(it => it.id == field.id)
  change_plan(plan => plan.fields.retain(it => it.id != field.id))
  if await toasts.show_with_button("Removed {field.name}.", "Put it back") {
    try_edit(plan => edits.add_field(edit plan, field, position: position))
  }
}

pub action remove_battery(battery: Battery) {
  overlap if running

  position = @plan.batteries.find_where(it => it.id == battery.id)
  change_plan(plan => edits.remove_battery(edit plan, battery.id))
  if await toasts.show_with_button("Removed battery {battery.name}.", "Put it back") {
    try_edit(plan => edits.add_battery(edit plan, battery, position: position))
  }
}

pub fn forget_flights(shown: PastFlight) { attempt(it => it.forget_flights(shown)) }

pub fn start_over(shown: [Field]) { attempt(it => it.start_over(shown)) }

pub fn reject_in_plan(choice: Choice) { attempt(it => it.reject_in_plan(choice)) }
