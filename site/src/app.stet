// A field guide for a day of crop survey flights.
import icons { Icon }
import site
import widgets/dialog
import widgets/toasts
import widgets/tooltips
import ./logbook
import ./rules/saved { Saved }
import ./store
import ./views/flying { Flying }
import ./views/planning { Planning }
import ./views/rack { ReadingDialog }
import ./views/summary { Summary }
import ./views/toolbar { WeatherDialog }

// A field may have no signal, so the browser keeps a copy of the page.
const config = site.Config {
  offline: site.Offline { routes: ["", "index.html"], files: ["icon.svg"] },
}

// A step goes by the clock as it is, and not by its last tick, which may be from before a phone
// slept.
claim before Saved.record(_, _, clock, _) {
  Clock.now returned clock.moment and Window.utc_offset_minutes returned clock.utc_offset_minutes
}

claim before Saved.begin_real_day(_, _, clock) {
  Clock.now returned clock.moment and Window.utc_offset_minutes returned clock.utc_offset_minutes
}

claim before Saved.undo(_, _, clock) { Clock.now returned clock.moment }

view Page() {
  // Each screen opens at its top, wherever the last one was left.
  task scroll_to_top {
    restart on store.outing?.is_over

    Window.scroll_to("masthead")
  }

  <header id="masthead" class="masthead">
    <span class="title"><Icon name={icons.drone}/>"Survey Flight Day"</span>
    if store.outing is some(outing) and outing.is_rehearsal() and not outing.is_over {
      <button class="small" on.click={logbook.close(outing)}>"Stop rehearsing"</button>
    }
  </header>
  <main>
    if store.is_unreadable {
      <p class="alert warning" role="alert">
        "What this browser had saved couldn't be read, so this is the example farm. If you were "
        "flying, treat every battery as warm."
      </p>
    }
    if store.outing is some(outing) and outing.is_over {
      <Summary outing={outing}/>
    } else if logbook.today is some(today) and logbook.this_minute is some(this_minute) {
      <Flying today={today} this_minute={this_minute}/>
    } else {
      <Planning/>
    }
  </main>

  // These outlast their screen, so that if another tab puts the day away, Save can say so.
  <WeatherDialog/>
  <ReadingDialog/>
  <dialog.ConfirmDialog/>
  <toasts.ToastList/>
  <tooltips.Tooltips/>
}
