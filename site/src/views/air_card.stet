// A flight in the air: how far it should have got, and then the form for its landing.
import icons { Icon }
import ../logbook
import ../rules/day { Day }
import ../rules/flight { Launch }
import ../rules/route { Waypoint }
import ../words
import ./landing_form { LandingForm }

// A rehearsal flies at a hundred times the real speed.
const rehearsal_tick = 40ms
const seconds_per_tick = 4

pub view AirCard(today: Day, launch: Launch) {
  var has_landed = false
  live path = launch.sortie.course.waypoints(launch.sortie.count)
  live expected = route.progress(@path, today.now - launch.at)
  live time_left = launch.due_at() - today.now
  live is_down = @has_landed or (logbook.is_rehearsal and @time_left <= 0)

  task rehearse {
    run while logbook.is_rehearsal and not @is_down

    loop {
      await sleep(rehearsal_tick)
      logbook.let_pass(min(seconds_per_tick, @time_left))
    }
  }

  <header>
    <p class="eyebrow">
      "Flight {today.flights.size + 1} · battery {today.plan.batteries[launch.battery].name} · "
      if @is_down { "landed" } else { "in the air" }
    </p>
    <h2>{words.mission(launch)}</h2>
  </header>
  if @is_down {
    <LandingForm today={today} launch={launch} finished_so_far={@expected.finished}/>
    if not logbook.is_rehearsal or @time_left > 0 {
      <button class="ghost" on.click={@has_landed = false}>"It's still flying"</button>
    }
  } else {
    <Progress today={today} launch={launch} expected={@expected} time_left={@time_left}/>
    <button class="big" class.primary={not logbook.is_rehearsal} on.click={@has_landed = true}>
      <Icon name={icons.plane_landing}/>
      if logbook.is_rehearsal { "Land early" } else { "It has landed" }
    </button>
    if logbook.is_rehearsal {
      <button class="ghost" on.click={logbook.let_pass(@time_left)}>"Skip to the landing"</button>
    }
  }
}

view Progress(today: Day, launch: Launch, expected: Waypoint, time_left: Int) {
  duration = launch.sortie.route.duration()

  <dl class="figures">
    <div><dt>"Should be"</dt><dd>{phase(launch, expected)}</dd></div>
    <div><dt>"Home by"</dt><dd>{words.home_by(launch)}</dd></div>
  </dl>
  <progress
    aria-label="Time flown"
    max={duration}
    value={min(duration - time_left, duration)}
  ></progress>
  if time_left < 0 {
    <p class="alert danger" role="alert">
      "It's overdue, and may be using its reserve. Bring it home."
    </p>
  }
  if today.turn_back_charge(launch) is some(charge) {
    if today.plan.weather.wind != launch.sortie.course.air.wind {
      <p class="alert warning" role="alert">
        "The wind has changed since the launch, so these times are off, and it may not finish."
      </p>
    }
    <p class="callout">"From the worst point, it needs {charge}% to come home with its reserve."</p>
  } else {
    <p class="alert danger" role="alert">"The wind is now over the limit. Bring it home."</p>
  }
}

fn phase(launch: Launch, expected: Waypoint) -> Text {
  if expected.at < launch.sortie.route.out { return "Flying out" }
  if expected.finished == launch.sortie.count { return "Coming home" }
  "On strip {launch.first() + expected.finished + 1}"
}
