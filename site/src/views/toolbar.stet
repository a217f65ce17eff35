// The clock, the progress so far, and what the pilot can do at any point in the day.
import icons { Icon }
import widgets/dialog
import ../logbook
import ../rules/coverage
import ../rules/day { Day }
import ../rules/outing { Outing }
import ../words
import ./reject_button { DayRejectButton }
import ./settings { WeatherFields }

// The outing as it was when the weather form opened, for as long as that's open.
var weather_shown: Outing? = none

pub view Toolbar(today: Day) {
  tally = coverage.farm_tally(today)

  <div class="heading">
    <div class="intro">
      <h1>
        if logbook.is_rehearsal { "Rehearsal" } else { "Flight day" } " "
        <time>{words.clock(today.now)}</time>
      </h1>
      <p class="muted progress">
        "{tally.covered} of {words.strips(tally.strips)} covered · "
        "light until {words.clock(today.plan.weather.light.end())}"
      </p>
    </div>
    <div class="tools">
      <button class="ghost" disabled={not logbook.can_undo} on.click={logbook.undo_step()}>
        <Icon name={icons.undo_2}/>"Undo"
      </button>
      <button class="ghost" on.click={@weather_shown = logbook.snapshot()}>
        <Icon name={icons.wind}/>"Weather"
      </button>
      <DayRejectButton today={today} on.choose={logbook.reject(value)}/>
      if logbook.is_rehearsal {
        <button class="ghost" on.click={logbook.play_out()}>
          <Icon name={icons.fast_forward}/>"Play out the rest"
        </button>
      }
      <button disabled={today.airborne is not none} on.click={logbook.end()}>
        <Icon name={icons.flag}/>"End the day"
      </button>
    </div>
  </div>
}

pub view WeatherDialog() {
  if @weather_shown is some(shown) {
    <WeatherForm shown={shown} on.close={@weather_shown = none}/>
  }
}

view WeatherForm(shown: Outing, on.close) {
  var draft = shown.day.plan.weather

  fn save() {
    logbook.set_weather(@draft, shown)
    on.close()
  }

  <dialog.Dialog aria-label="The weather now" on.close={on.close()}>
    <h2>"The weather now"</h2>
    <form on.submit={save()}>
      <WeatherFields weather={@draft} gear={shown.day.plan.gear} on.change={@draft = value}/>
      <footer>
        <button class="primary">"Save"</button>
        <button type="button" on.click={on.close()}>"Cancel"</button>
      </footer>
    </form>
  </dialog.Dialog>
}
