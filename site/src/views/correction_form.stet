// The form for correcting the last strip of a flight in the log.
import widgets/dialog
import ../logbook
import ../rules/correction { Correction }
import ../rules/coverage { Effect }
import ../rules/day { Day }
import ../rules/flight { Flight }
import ../words
import ./landing_form { StripOptions }

// `shown` is the flight as it was when the form opened, since another tab may change it.
pub view CorrectionForm(today: Day, position: Size, shown: Flight, on.close) {
  var finished = shown.report.finished
  live fix = Correction { position, shown, finished: @finished }

  fn save() {
    logbook.correct(@fix)
    on.close()
  }

  <dialog.Dialog aria-label="Flight correction" on.close={on.close()}>
    <h2>"Which strips did flight {position + 1} finish?"</h2>
    <form on.submit={save()}>
      <p class="hint">"It was launched on {words.mission(shown.launch)}."</p>
      <label>
        "Last strip flown in full"
        <select autofocus value={edit @finished}><StripOptions launch={shown.launch}/></select>
      </label>
      if coverage.effect_of(copy today, @fix) is some(effect) {
        <p class="callout outcome" role="status">{describe(effect)}</p>
      }
      <footer>
        <button class="primary">"Save"</button>
        <button type="button" on.click={on.close()}>"Cancel"</button>
      </footer>
    </form>
  </dialog.Dialog>
}

fn describe(effect: Effect) -> Text {
  var notes = List<Text>()
  for (heading, strips) in [
    ("Newly covered", effect.gained),
    ("No longer covered", effect.lost),
    ("Rejected after this flight, so still not covered", effect.still_rejected),
  ] {
    if not strips.is_empty() { notes.push("{heading}: {words.named_strips(strips)}.") }
  }

  notes += effect.unjoined.map(words.unjoined)
  if notes.is_empty() { "The coverage stays as it is." } else { notes.join(" ") }
}
