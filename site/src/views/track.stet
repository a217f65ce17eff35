// A flight's path on the map.
import ../rules/flight { Launch }
import ../rules/plan { Seconds }
import ../rules/route
import ./frame { Frame }

// Once the flight has begun, the aircraft is drawn where it should be by `now`.
pub view Track(launch: Launch, frame: Frame, now: Seconds) {
  live path = launch.sortie.course.waypoints(launch.sortie.count)
  live start = launch.sortie.course.starting_point()

  <polyline class="casing" points={frame.outline(@path.map(waypoint => waypoint.point))}/>
  <polyline class="path" points={frame.outline(@path.map(waypoint => waypoint.point))}/>
  if now > launch.at {
    here = route.progress(@path, now - launch.at).point
    behind =
      @path.filter(waypoint => launch.at + waypoint.at <= now).map(waypoint => waypoint.point)
    <polyline class="flown" points={frame.outline(behind + [here])}/>
    <g class="aircraft" transform="translate({frame.x(here)} {frame.y(here)})">
      <path d="M-7 -7L7 7M7 -7L-7 7"/>
      for x in [-7, 7] {
        for y in [-7, 7] { <circle cx={x} cy={y} r="4.5"/> }
      }
    </g>
  } else {
    <g class="start" transform="translate({frame.x(@start)} {frame.y(@start)})">
      <rect x="-28" y="-10" width="56" height="20" rx="10"/>
      <text>"Strip {launch.first() + 1}"</text>
    </g>
  }
}
