// A field guide for a day of crop survey flights.
import icons { Icon }
import widgets/toasts
import widgets/tooltips
import ./logbook
import ./views/flying { Flying }
import ./views/planning { Planning }

view Page() {
  <header class="masthead">
    <span class="title"><Icon name={icons.drone}/>"Survey Flight Day"</span>
  </header>
  <main>
    if logbook.today is some(today) and logbook.this_minute is some(this_minute) {
      <Flying today={today} this_minute={this_minute}/>
    } else {
      <Planning/>
    }
  </main>
  <toasts.ToastList/>
  <tooltips.Tooltips/>
}
