// The end of the day: what was covered, and where to pick up what wasn't.
import icons { Icon }
import locale
import extra/zoomable { Zoomable }
import widgets/dialog
import ../logbook
import ../rules/coverage
import ../rules/day { Day }
import ../rules/outing { Outing }
import ../rules/rejection { Choice }
import ../words
import ./farm_map { CoverageKey, FarmMap }
import ./flight_log { FlightLog }
import ./frame
import ./reject_button { DayRejectButton }
import ./strip_diagram { StripDiagram }
import ./timeline { Timeline }

pub view Summary(outing: Outing) {
  today = outing.day

  <div class="heading">
    <div class="intro">
      <h1>"Coverage"</h1>
      <p class="muted">
        match outing.timing {
          :rehearsal => "A rehearsal. Nothing was really flown."
          :real(midnight) => "{locale.moment_date(midnight + 12h, :long)}"
        }
      </p>
    </div>
    <div class="tools">
      <button class="ghost" on.click={logbook.reopen()}>
        <Icon name={icons.undo_2}/>"Back to flying"
      </button>
      <DayRejectButton today={today} on.choose={ask_to_reject(outing, value)}/>
      <button class="ghost" on.click={Window.print()}><Icon name={icons.printer}/>"Print"</button>
      if outing.is_rehearsal() {
        // This is where "End the day" was, so it would hear the second half of a double click.
        <button class="primary" on.click={if event.click_count < 2 { logbook.close(outing) }}>
          "Back to the plan"
        </button>
      } else {
        <button class="primary" on.click={ask_to_close(outing)}>"Plan the next day"</button>
      }
    </div>
  </div>
  <div class="workspace">
    <div class="stage">
      <div class="panel map-panel">
        <Zoomable label="Coverage map">
          <FarmMap
            today={today}
            frame={frame.around(today.plan.fields)}
            label="The strips that were covered"
          >
            ""
          </FarmMap>
        </Zoomable>
        <CoverageKey/>
      </div>
      <Timeline today={today}/>
    </div>
    <div class="side">
      <Totals today={today}/>
      <section class="panel padded" aria-label="Strips of each field">
        for position, field in today.plan.fields { <StripDiagram today={today} field={position}/> }
        <p class="hint">
          "Each numbered bar is a flight, under the strips that it finished. Slanted stripes show "
          "where it broke off. A strip that's banded black and white is rejected."
        </p>
      </section>
    </div>
  </div>
  <FlightLog today={today}/>
}

action ask_to_reject(shown: Outing, choice: Choice) {
  skip if running

  if await reject_button.confirm(shown.day.plan, choice) {
    logbook.confirm_rejection(choice, shown)
  }
}

action ask_to_close(shown: Outing) {
  skip if running

  detail = "Today's log will be cleared, so print it first if you need it. The survey stays in "
    + "the plan until you start it over, and a battery that you set aside is taken off the list. "
    + "What the other batteries' flights have shown still counts toward the estimates."
  if await dialog.confirm("Plan the next day?", detail: detail, accept: "Clear and plan") {
    logbook.close(shown)
  }
}

view Totals(today: Day) {
  tally = coverage.farm_tally(today)
  air_time = today.flights.sum(flown => flown.landed_at - flown.launch.at)

  <section class="panel padded" aria-label="Totals">
    <dl class="figures">
      <div><dt>"Covered"</dt><dd>{words.hectares(tally.hectares)}</dd></div>
      <div><dt>"Flights"</dt><dd>"{today.flights.size}"</dd></div>
      <div><dt>"In the air"</dt><dd>{words.duration(air_time)}</dd></div>
    </dl>
    <p class="verdict" class.is-short={not tally.is_complete()}>
      if tally.is_complete() {
        "Every strip is covered."
      } else {
        "Still to fly: {tally.strips - tally.covered} of {words.strips(tally.strips)}."
      }
    </p>
  </section>
}
