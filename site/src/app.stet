// A field guide for a day of crop survey flights.
import icons { Icon }
import widgets/dialog
import widgets/toasts
import widgets/tooltips
import ./logbook
import ./store
import ./views/flying { Flying }
import ./views/planning { Planning }
import ./views/summary { Summary }

view Page() {
  <header class="masthead">
    <span class="title"><Icon name={icons.drone}/>"Survey Flight Day"</span>
    if logbook.is_rehearsal {
      <button class="small" on.click={logbook.close()}>"Stop rehearsing"</button>
    }
  </header>
  <main>
    if store.outing is some(outing) and outing.is_over {
      <Summary outing={outing}/>
    } else if logbook.today is some(today) and logbook.this_minute is some(this_minute) {
      <Flying today={today} this_minute={this_minute}/>
    } else {
      <Planning/>
    }
  </main>
  <dialog.ConfirmDialog/>
  <toasts.ToastList/>
  <tooltips.Tooltips/>
}
