// What a real day leaves behind in the plan, for the day after it.
import ./day { Day }
import ./plan { Battery, Earlier, Field, Plan }

// A farm that has been finished starts a new survey. A battery that was set aside leaves the plan.
pub fn carry_over(today: Day, midnight: Int, edit plan: Plan) {
  is_finished = today.open_fields().is_empty()
  for edit field in plan.fields {
    field.earlier = if is_finished { none } else { coverage_of(today, field) }
  }

  plan.batteries = plan.batteries.filter_map(battery => after_use(today, midnight, battery))
}

fn coverage_of(today: Day, field: Field) -> Earlier? {
  position = today.plan.fields.find_where(it => it.id == field.id) else return field.earlier
  layout = today.plan.fields[position].layout(today.plan.gear.spacing)
  Earlier { covered: today.covered[position], layout }
}

fn after_use(today: Day, midnight: Int, battery: Battery) -> Battery? {
  position = today.plan.batteries.find_where(it => it.id == battery.id) else return battery
  pack = today.packs[position]
  if pack.place == :set_aside { return none }
  Battery { ..battery, charge: pack.charge, cool_at: midnight + pack.cool_at }
}
