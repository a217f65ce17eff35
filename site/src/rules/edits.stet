// The pilot's changes to the plan's fields and batteries.
import unicode
import ./plan { Battery, Field, Plan }
import ./refusal { Refusal }
import ./rejection { Choice }

// Two names that look alike would let the pilot pick up the wrong battery, or fly the wrong field.
pub fn can_name_field(plan: Plan, id: Int, name: Str) -> Bool {
  not name.is_blank() and plan.fields.all(it => it.id == id or not are_alike(it.name, name))
}

pub fn can_name_battery(plan: Plan, id: Int, name: Str) -> Bool {
  not name.is_blank() and plan.batteries.all(it => it.id == id or not are_alike(it.name, name))
}

fn are_alike(a: Str, b: Str) -> Bool { unicode.name_key(a) == unicode.name_key(b) }

// Adds a new field at the end, or puts a removed one back at `position`.
pub fn add_field(edit plan: Plan, field: Field, position: Size? = none) {
  if plan.fields.any(it => it.id == field.id) { fail Refusal.stale_edit }
  if not can_name_field(plan, field.id, field.name) { fail Refusal.name_taken }
  plan.fields.insert(min(position else plan.fields.size, plan.fields.size), field)
}

pub fn add_battery(edit plan: Plan, battery: Battery, position: Size? = none) {
  if plan.batteries.any(it => it.id == battery.id) { fail Refusal.stale_edit }
  if not can_name_battery(plan, battery.id, battery.name) { fail Refusal.name_taken }
  at = min(position else plan.batteries.size, plan.batteries.size)
  plan.batteries.insert(at, with_cooling_of_namesakes(battery, plan.departed))
}

// A battery that has the name of one that left may well be that one.
fn with_cooling_of_namesakes(battery: Battery, departed: [Battery]) -> Battery {
  claim result == Battery { ..battery, cool_at: result.cool_at, landed_at: result.landed_at }
  claim result.is_as_warm_as(battery)
  claim every gone in departed {
    unicode.name_key(gone.name) != unicode.name_key(battery.name) or result.is_as_warm_as(gone)
  }

  var cool_at = battery.cool_at, landed_at = battery.landed_at
  for gone in departed {
    if not are_alike(gone.name, battery.name) { continue }
    cool_at = max(cool_at, gone.cool_at)
    landed_at = max(landed_at, gone.landed_at)
  }

  Battery { ..battery, cool_at, landed_at }
}

pub fn remove_battery(edit plan: Plan, id: Int) {
  plan.departed += plan.batteries.filter(it => it.id == id)
  plan.batteries.retain(it => it.id != id)
}

// Here and below, `shown` is what the pilot began from. If it has changed since, the rest of what
// was entered is out of date too.
pub fn change_field(edit plan: Plan, shown: Field, entered: Field) {
  claim succeeds
    == ((old plan.fields).has(shown) and can_name_field(old plan, shown.id, entered.name))

  at = plan.fields.find(shown) else fail Refusal.stale_edit
  if not can_name_field(plan, shown.id, entered.name) { fail Refusal.name_taken }
  plan.fields[at] = Field { ..entered, id: shown.id, earlier: shown.earlier }
}

pub fn change_battery(edit plan: Plan, shown: Battery, entered: Battery) {
  claim succeeds
    == ((old plan.batteries).has(shown) and can_name_battery(old plan, shown.id, entered.name))

  at = plan.batteries.find(shown) else fail Refusal.stale_edit
  if not can_name_battery(plan, shown.id, entered.name) { fail Refusal.name_taken }
  changed = Battery {
    ..shown,
    name: entered.name,
    minutes: entered.minutes,
    charge: entered.charge,
  }

  plan.batteries[at] = if changed.name == shown.name {
    changed
  } else {
    with_cooling_of_namesakes(changed, plan.departed)
  }
}

// Another tab may have flown or rejected strips since the pilot was asked about the `shown` fields.
pub fn start_over(edit plan: Plan, shown: [Field]) {
  // The harm: it forgets coverage that the pilot hadn't been shown.
  claim every at, field in old plan.fields {
    plan.fields[at] == field
      or any seen in shown { seen.id == field.id and seen.earlier == field.earlier }
  }

  claim if succeeds {
    every field in plan.fields { field.earlier is none }
  }

  is_as_shown = plan.fields.all(field => {
    field.earlier is none
      or shown.any(seen => seen.id == field.id and seen.earlier == field.earlier)
  })

  if not is_as_shown { fail Refusal.stale_forgetting }
  for edit field in plan.fields { field.earlier = none }
}

pub fn reject(edit plan: Plan, choice: Choice) {
  at = plan.fields.find_where(it => it.id == choice.field_id) else fail Refusal.stale_rejection
  if plan.strips(at) != choice.shown { fail Refusal.stale_rejection }

  strips = choice.shown.after_rejecting(choice.first, choice.end)
  plan.fields[at].earlier = plan.fields[at].earlier_from(strips, plan.gear.spacing)
}

// Only flying covers a strip, and only time cools a battery. So whatever else is changed, a field
// that stays in the plan has its coverage or none, and a battery has its times, or later ones if
// it's renamed.
pub spec fn keeps_what_was_flown(before: Plan, after: Plan) -> Bool {
  (every field in after.fields {
    field.earlier is none
      or (every was in before.fields { was.id != field.id })
      or any was in before.fields { was.id == field.id and was.earlier == field.earlier }
  })
    and every battery in after.batteries {
      (every was in before.batteries { was.id != battery.id }) or any was in before.batteries {
        was.id == battery.id
          and battery.is_as_warm_as(was)
          and (was.name != battery.name or was.is_as_warm_as(battery))
      }
    }
}

// A field or a battery that's added or renamed doesn't share its name with another.
pub spec fn adds_no_namesake(before: Plan, after: Plan) -> Bool {
  (every field in after.fields {
    (any was in before.fields { was.id == field.id and was.name == field.name })
      or every other in after.fields {
        other.id == field.id or unicode.name_key(other.name) != unicode.name_key(field.name)
      }
  })
    and every battery in after.batteries {
      (any was in before.batteries { was.id == battery.id and was.name == battery.name })
        or every other in after.batteries {
          other.id == battery.id or unicode.name_key(other.name) != unicode.name_key(battery.name)
        }
    }
}

pub spec fn is_remembered(battery: Battery, plan: Plan) -> Bool {
  any gone in plan.departed { gone.name == battery.name and gone.is_as_warm_as(battery) }
}

// A battery that leaves the plan is remembered from then on.
pub spec fn forgets_no_battery(before: Plan, after: Plan) -> Bool {
  (every gone in before.departed { is_remembered(gone, after) }) and every was in before.batteries {
    (any battery in after.batteries { battery.id == was.id }) or is_remembered(was, after)
  }
}

// The harm: a battery isn't cooled by entering it again. One that's added or renamed is as warm as
// each that left under its name.
pub spec fn keeps_namesakes_warm(before: Plan, after: Plan) -> Bool {
  every battery in after.batteries {
    (any was in before.batteries { was.id == battery.id and was.name == battery.name })
      or every gone in after.departed {
        unicode.name_key(gone.name) != unicode.name_key(battery.name) or battery.is_as_warm_as(gone)
      }
  }
}
