// Why no flight is recommended just now, and what the pilot can do about it.
import icons { Icon }
import ../logbook
import ../rules/advice { Hold }
import ../rules/day { Day }
import ../rules/flight { Launch }
import ../rules/route
import ../words

// `next` is the first flight of the forecast.
pub view HoldCard(today: Day, hold: Hold, has_chores: Bool, next: Launch?, on.pick: Launch?) {
  <OnTheGround title={title(hold)} reason={detail(today, hold, next)}/>
  if next is some(launch) { <p class="hint">"Coming up: {words.mission(launch)}."</p> }
  if not has_chores
      and logbook.is_rehearsal
      and next is not none
      and advice.next_change(today) is some(time) {
    <button class="big" on.click={logbook.skip_to(time)}>
      <Icon name={icons.fast_forward}/>"Skip to {words.clock(time)}"
    </button>
  }
  if hold is :finished | :out_of_reach | :too_dark {
    <button class="primary big" on.click={logbook.end()}>"See the coverage"</button>
  }
  if advice.short_flight(today) is some(hop) {
    <button class="ghost" on.click={on.pick(hop)}>"Make a short flight now"</button>
  }
}

pub view OnTheGround(title: Str, reason: Str) {
  <header>
    <p class="eyebrow">"On the ground"</p>
    <h2>{title}</h2>
  </header>
  <p class="reason">{reason}</p>
}

table title(hold: Hold) -> Str {
  :finished     => "Every strip is covered"
  :too_windy    => "Too windy to fly"
  :out_of_reach => "The rest is out of reach"
  :too_dark     => "Not enough light"
  :too_early    => "Waiting for the light"
  :no_battery   => "No battery is ready"
}

fn detail(today: Day, hold: Hold, next: Launch?) -> Text {
  (gear, weather) = (today.plan.gear, today.plan.weather)
  match hold {
    :finished if today.flights.is_empty() => "The survey was complete before this day began."
    :finished => "That was the last flight. Let the batteries cool before you charge them."
    :too_windy => {
      limit = route.wind_limit(gear.airspeed)
      "The wind is {weather.wind.speed} m/s, and the limit is {limit}. Enter it again when it drops."
    }
    :out_of_reach => "Even a full battery can't add a strip and come home with its reserve."
    :too_dark if today.now >= 24 * 3600 =>
      "This day was begun on an earlier date. End it, and plan the next."
    :too_dark =>
      "No flight would be home by {words.clock(weather.light.end())}, when the light ends."
    :too_early | :no_battery => {
      launch = next else return "No battery will be ready while there's light."
      name = today.plan.batteries[launch.battery].name
      "The next flight should be at about {words.clock(launch.at)}, on battery {name}."
    }
  }
}
