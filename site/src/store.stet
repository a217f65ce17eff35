// What's kept in the browser, and is the same in every tab.
import json { Json }
import storage
import ./rules/example
import ./rules/plan { Plan }

data Saved { plan: Plan }
Saved is Json

live slot = storage.slot("flight-day", Saved { plan: example.farm })

pub live plan = @slot.value.plan

pub fn change_plan(change: pure fn(edit Plan)) { @slot.change(saved => change(edit saved.plan)) }
