// The first screen, where the pilot enters the plan and sees how the day would go.
import icons { Icon }
import widgets/tabs
import ../logbook
import ../rules/advice { Hold }
import ../rules/coverage
import ../rules/day { Day }
import ../rules/forecast { Forecast }
import ../rules/plan { Field, Plan }
import ../store
import ../words
import ./batteries { BatteryList }
import ./fields { FieldList }
import ./plan_map { PlanMap }
import ./settings { GearFields, WeatherFields }
import ./timeline { Timeline }

pub view Planning() {
  var moved: Field? = none
  live fields = store.plan.fields.map(field => {
    if @moved is some(held) and held.id == field.id { held } else { field }
  })

  live plan = Plan { ..store.plan, fields: @fields }
  live future = forecast.forecast(Day(@plan, @plan.weather.light.start()))

  <div class="intro">
    <h1>"Plan the day"</h1>
    <p class="muted">
      "Enter your fields, batteries and weather. The guide works out every flight, and revises them "
      "each time you land."
    </p>
  </div>
  <div class="workspace">
    <div class="stage">
      <PlanMap today={@future.day} moved={edit @moved}/>
      <Timeline today={@future.day}/>
    </div>
    <div class="side">
      <section class="panel padded" aria-label="Forecast">
        <Outlook future={@future}/>
        <StartButtons is_disabled={@plan.fields.is_empty() or @plan.batteries.is_empty()}/>
      </section>
      <PlanTabs plan={@plan}/>
    </div>
  </div>
}

view StartButtons(is_disabled: Bool) {
  <div class="entries">
    <button class="primary big" disabled={is_disabled} on.click={logbook.begin_rehearsal()}>
      <Icon name={icons.play}/>"Rehearse it"
    </button>
    <button class="big" disabled={is_disabled} on.click={logbook.begin_real_day()}>
      <Icon name={icons.sun}/>"Start the day"
    </button>
  </div>
  <p class="hint">"A rehearsal runs on a fast clock. The real day follows this device's."</p>
}

table Tab   | label: Str {
  fields    | "Fields"
  batteries | "Batteries"
  weather   | "Weather"
  gear      | "Gear"
}

view PlanTabs(plan: Plan) {
  var selected = Tab.fields

  <section class="panel padded" aria-label="The plan">
    <tabs.Tabs
      id="plan"
      aria-label="Parts of the plan"
      items={Tab.all}
      selected={@selected}
      on.select={@selected = value}
    >
      view label(tab) { {tab.label} }
    </tabs.Tabs>
    <tabs.Panel id="plan" class="stack">
      match @selected {
        :fields => <FieldList plan={plan}/>
        :batteries => <BatteryList plan={plan}/>
        :weather => <WeatherFields
          weather={plan.weather}
          gear={plan.gear}
          on.change={store.change_plan(it => it.weather = value)}
        />
        :gear => <GearFields gear={plan.gear}/>
      }
    </tabs.Panel>
  </section>
}

view Outlook(future: Forecast) {
  tally = coverage.farm_tally(future.day)

  <dl class="figures">
    <div><dt>"Flights"</dt><dd>"{future.day.flights.size}"</dd></div>
    <div><dt>"Covered"</dt><dd>{words.hectares(tally.hectares)}</dd></div>
    <div>
      <dt>"Last landing"</dt>
      <dd>
        if future.day.flights.last() is some(last) { {words.clock(last.landed_at)} } else { "–" }
      </dd>
    </div>
  </dl>
  <Verdict future={future} way_out="forget that battery's flights, under Batteries"/>
}

// `way_out` says how a mistyped reading is taken back from this screen.
pub view Verdict(future: Forecast, way_out: Str) {
  <p class="verdict" class.is-short={future.ending != :finished}>{verdict(future)}</p>
  if advice.is_held_back_by_drain(future.day) {
    <p class="callout way-out">
      "The drain that was learned leaves strips out of reach. If a reading was mistyped, {way_out}."
    </p>
  }
}

fn verdict(future: Forecast) -> Text {
  tally = coverage.farm_tally(future.day)
  if tally.strips == 0 { return "Add a field to see its flights." }
  if tally.is_complete() and future.day.flights.is_empty() {
    return "The survey is complete. To fly it all again, start it over, under Fields."
  }

  if future.day.packs.is_empty() { return "Add a battery to see the flights." }
  if tally.is_complete() { return "Every strip fits in the light." }
  "{tally.strips - tally.covered} of {words.strips(tally.strips)} won't be flown. {cause(future.ending)}"
}

table cause(ending: Hold) -> Str {
  :too_windy    => "The wind is too strong for this aircraft."
  :out_of_reach => "Even a full battery can't reach them and come home."
  :too_dark     => "The light runs out first."
  else          => "No battery will be ready while there's light."
}
