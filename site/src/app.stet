// A field guide for a day of crop survey flights.
import icons { Icon }
import widgets/toasts
import widgets/tooltips
import ./views/planning { Planning }

view Page() {
  <header class="masthead">
    <span class="title"><Icon name={icons.drone}/>"Survey Flight Day"</span>
  </header>
  <main>
    <Planning/>
  </main>
  <toasts.ToastList/>
  <tooltips.Tooltips/>
}
