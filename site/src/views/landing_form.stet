// What the pilot reports after a landing, and the checks that go with it.
import ../logbook
import ../rules/coverage
import ../rules/day { Day }
import ../rules/flight { Launch, Report }
import ../rules/plan { Percent }
import ../words
import ./checklist { Checklist }
import ./entry { Entry }

// A rehearsal fills in what would have happened. A real day leaves it blank, since only the pilot
// knows which strips were flown in full.
pub view LandingForm(today: Day, launch: Launch, finished_so_far: Size) {
  var finished: Size? = if logbook.is_rehearsal { finished_so_far } else { none }
  var charge: Percent? = if logbook.is_rehearsal {
    launch.rated_charge_after(finished_so_far)
  } else {
    none
  }

  var has_typed_charge = false
  var did_hover = false
  var is_checked = false
  live starting_charge = launch.sortie.limits.charge
  live report = if @finished is some(strips)
      and @charge is some(left)
      and left <= @starting_charge {
    some(Report { finished: strips, charge_left: left, is_typical: not @did_hover })
  } else {
    none
  }

  fn submit() {
    if @is_checked and @report is some(it) { logbook.land(it) }
  }

  <form on.submit={submit()}>
    <div class="entries has-long-choices">
      <label>
        "Last strip flown in full"
        <select autofocus value={edit @finished}>
          <option value="">"Choose…"</option>
          <StripOptions launch={launch}/>
        </select>
      </label>
      <Entry label="Charge left" unit="%" accepts={:percent}>
        <input inputmode="numeric" value={edit @charge} on.input={@has_typed_charge = true}/>
      </Entry>
    </div>
    rule = words.whole_number(0, @starting_charge)
    if @charge is none and @has_typed_charge {
      <p class="danger" role="alert">{rule}</p>
    } else if @charge is some(left) and left > @starting_charge {
      <p class="danger" role="alert">
        <span>"It took off with only {@starting_charge}%."</span> " {rule}"
      </p>
    } else if @charge is some(left) and left < today.plan.gear.reserve {
      <p class="danger" role="alert">"That's into the {today.plan.gear.reserve}% reserve."</p>
    } else if logbook.is_rehearsal {
      <p class="hint">"Try a lower charge or an earlier strip, and watch the plan change."</p>
    }
    if @finished is some(strips) {
      <p class="callout outcome">{outcome(today, launch, strips)}</p>
    }
    <label>
      <input type="checkbox" checked={edit @did_hover}/>
      "It hovered or made a detour, so don't learn from it"
    </label>
    <Checklist
      title="After landing"
      checks={landing_checks(today, launch)}
      on.change={@is_checked = value}
    />
    <button class="primary big" disabled={not @is_checked or @report is none}>
      "Record the landing"
    </button>
  </form>
}

pub view StripOptions(launch: Launch) {
  <option value={launch.sortie.count}>"Strip {launch.sortie.end()} (all of them)"</option>
  for count in reverse 1..launch.sortie.count {
    <option value={count}>"Strip {launch.first() + count}"</option>
  }
  <option value={0}>"None"</option>
}

// Tries the landing on a copy of the day, so that this can't differ from what recording it does.
fn outcome(take today: Day, launch: Launch, finished: Size) -> Text {
  today.land(Report { finished, charge_left: 0, is_typical: false }) catch _ { return "" }
  name = launch.sortie.course.field.name
  strips = today.strips(launch.field)
  resume = strips.run_starts().first() else return "That finishes {name}."
  if strips.covered().is_empty() { return "{name} will start again at strip 1." }

  next = "{name} will resume at strip {resume + 1}."
  if coverage.unjoined_strip(today) is some(strip) {
    "{words.unjoined(strip)} {next}"
  } else {
    next
  }
}

fn landing_checks(today: Day, launch: Launch) -> List<Text> {
  [
    "Motors stopped, and the aircraft is off",
    "Battery {today.plan.batteries[launch.battery].name} is out, and in the shade",
    "The photos are on the card",
  ]
}
