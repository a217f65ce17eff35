// The flight on offer, why it's that long, and the checks to make before it takes off.
import icons { Icon }
import ../logbook
import ../rules/advice
import ../rules/coverage
import ../rules/day { Day }
import ../rules/flight { Launch }
import ../rules/pace { Pace, rated_drain }
import ../rules/sortie { Limits, Sortie }
import ../rules/strips { between }
import ../words
import ./checklist { Checklist }

// `on.pick` hears which other flight the pilot would rather make.
pub view LaunchCard(today: Day, launch: Launch, on.pick: Launch?) {
  sortie = launch.sortie
  battery = today.plan.batteries[launch.battery]

  <header>
    <p class="eyebrow">"Flight {today.flights.size + 1} · take battery {battery.name}"</p>
    <h2>{words.mission(launch)}</h2>
  </header>
  if resume_note(today, launch) is some(note) { <p class="callout resume">{note}</p> }
  <BudgetBar sortie={sortie}/>
  <p class="estimate">
    "{words.duration(sortie.route.duration())} in the air, home by {words.home_by(launch)}. "
    {revision_note(today, launch)}
  </p>
  <Alternatives today={today} launch={launch} on.pick={on.pick(value)}/>

  // The checks start over if what they're about changes.
  checks = launch_checks(battery.name, launch)

  <LaunchChecks key={checks.join("\n")} checks={checks} on.launch={logbook.launch(launch)}/>
}

fn resume_note(today: Day, launch: Launch) -> Text? {
  strips = today.strips(launch.field)
  if not strips.is_begun() { return none }

  flown = between(launch.first(), launch.sortie.end())
  again = flown.filter(strip => strips.is_gap(strip))
  overlap = flown.filter(strip => strips.is_covered(strip))
  var notes = List<Text>()
  if again.is_empty() {
    notes.push("Resume at strip {launch.first() + 1}, as the overlap.")
  } else {
    notes.push("Flown again: {words.named_strips(again)}.")
    if not overlap.is_empty() { notes.push("Overlap: {words.named_strips(overlap)}.") }
  }

  if flown.has(strips.coverage.reached) {
    notes.push(new_ground_note(today, launch.field, strips.coverage.reached))
  }

  notes.join(" ")
}

fn new_ground_note(today: Day, field: Size, strip: Size) -> Text {
  if coverage.marks(today, field)[strip] == :interrupted {
    "Strip {strip + 1} wasn't finished, so it's flown again in full."
  } else {
    "New ground begins at strip {strip + 1}."
  }
}

// Says how the charge that was really used has changed this flight.
fn revision_note(today: Day, launch: Launch) -> Text {
  limits = launch.sortie.limits
  if limits.pace.drain == rated_drain { return "" }

  as_rated = Limits { ..limits, pace: Pace { ..limits.pace, drain: rated_drain } }
  rated_count = today.sortie_from(launch.field, launch.first(), as_rated)?.count else 0
  revision = "Revised for {words.drain(limits.pace.drain)}"
  if rated_count == launch.sortie.count { return "{revision}." }
  "{revision}: {words.strips(launch.sortie.count)} in place of {rated_count}."
}

view BudgetBar(sortie: Sortie) {
  budget = sortie.budget
  spare = sortie.limits.charge - budget.used() - budget.reserve
  parts = [
    ("Out", budget.out), ("Strips", budget.strips), ("Home", budget.home),
    ("Reserve", budget.reserve), ("Spare", spare),
  ]

  <div class="budget">
    <div class="cell" aria-hidden="true">
      for (name, share) in parts key name { <span data-part={name} style.width="{share}%"></span> }
    </div>
    <ul class="legend" aria-label="Where the charge goes">
      for (name, share) in parts key name { <li data-part={name}>"{name} {share}%"</li> }
    </ul>
  </div>
}

view Alternatives(today: Day, launch: Launch, on.pick: Launch?) {
  <div class="entries has-long-choices">
    <label>
      "Field"
      <select
        value={launch.field}
        on.change={on.pick(advice.best_of(today, advice.offers(today, value)))}
      >
        for field in today.open_fields() {
          <option value={field} disabled={advice.offers(today, field).is_empty()}>
            {today.plan.fields[field].name}
          </option>
        }
      </select>
    </label>
    <label>
      "Battery"
      <select value={launch.battery} on.change={on.pick(today.offer(launch.field, value))}>
        for other in advice.offers(today, launch.field) key other.battery {
          <option value={other.battery}>
            "{today.plan.batteries[other.battery].name} · {words.strips(other.sortie.count)}"
          </option>
        }
      </select>
    </label>
  </div>
}

fn launch_checks(battery_name: Str, launch: Launch) -> List<Text> {
  course = launch.sortie.course
  start = words.compass(course.starting_side())
  [
    "Battery {battery_name} is locked in, and reads {launch.sortie.limits.charge}%",
    "Mission loaded: {words.mission(launch)}, from the {start} end",
    "Propellers sound, lens clean, room on the card",
    "Home point set. Wind as entered: {words.wind(course.air.wind)}",
    "The pad and the sky are clear",
  ]
}

view LaunchChecks(checks: [Text], on.launch) {
  var is_done = false

  <Checklist title="Before launch" checks={checks} on.change={@is_done = value}/>
  <button class="primary big" disabled={not @is_done} on.click={on.launch()}>
    <Icon name={icons.plane_takeoff}/>"Launch"
  </button>
}
