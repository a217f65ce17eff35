// The pilot's changes to the plan's fields and batteries.
import ./plan { Plan }

// Only flying covers a strip, and only time cools a battery. So whatever else is changed, a field
// that stays in the plan has its coverage or none, and a battery has its times.
pub spec fn keeps_what_was_flown(before: Plan, after: Plan) -> Bool {
  (every field in after.fields {
    field.earlier is none
      or (every was in before.fields { was.id != field.id })
      or any was in before.fields { was.id == field.id and was.earlier == field.earlier }
  })
    and every battery in after.batteries {
      (every was in before.batteries { was.id != battery.id }) or any was in before.batteries {
        was.id == battery.id
          and was.cool_at == battery.cool_at
          and was.landed_at == battery.landed_at
      }
    }
}
