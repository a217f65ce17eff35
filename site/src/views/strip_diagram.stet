// One field's strips in a row, over a bar for each flight, so that the overlaps line up.
import ../rules/coverage
import ../rules/day { Day }
import ../rules/flight { Flight }
import ../words

pub view StripDiagram(today: Day, field: Size) {
  tally = coverage.field_tally(today, field)

  <div class="diagram">
    <div class="heading">
      <h2>{today.plan.fields[field].name}</h2>
      <span class="hint standing">{standing(today, field)}</span>
    </div>
    if not tally.is_complete() {
      <p class="hint left">{words.strips_left(today.strips(field))}</p>
    }
    <div class="cells" class.is-fine={tally.strips > 80} aria-hidden="true">
      for strip, mark in coverage.marks(today, field) key strip {
        <span data-mark={mark.name} data-tip="Strip {strip + 1}"></span>
      }
    </div>
    for index, flown in today.flights key index {
      if flown.launch.field == field {
        <Pass number={index + 1} flown={flown} strips={tally.strips}/>
      }
    }
  </div>
}

fn standing(today: Day, field: Size) -> Text {
  tally = coverage.field_tally(today, field)
  resume =
    today.strips(field).run_starts().first() else return "Complete, {words.strips(tally.strips)}"
  if tally.covered == 0 { return "None of {words.strips(tally.strips)}" }
  "{tally.covered} of {tally.strips}. Resume at strip {resume + 1}"
}

view Pass(number: Int, flown: Flight, strips: Int) {
  share = 100.0 / F64(strips)
  description = "Flight {number}: {words.finished(flown)}"

  <div class="pass" role="img" aria-label={description} data-tip={description}>
    <span style.width="{F64(flown.launch.first()) * share}%"></span>
    <span class="finished" style.width="{F64(flown.report.finished) * share}%">"{number}"</span>
    if flown.is_cut_short() { <span class="broken-off" style.width="{share}%"></span> }
  </div>
}
