// A flight's path on the map.
import ../rules/flight { Launch }
import ./frame { Frame }

pub view Track(launch: Launch, frame: Frame) {
  live path = launch.sortie.course.waypoints(launch.sortie.count)
  live start = launch.sortie.course.starting_point()

  <polyline class="casing" points={frame.outline(@path.map(waypoint => waypoint.point))}/>
  <polyline class="path" points={frame.outline(@path.map(waypoint => waypoint.point))}/>
  <g class="start" transform="translate({frame.x(@start)} {frame.y(@start)})">
    <rect x="-28" y="-10" width="56" height="20" rx="10"/>
    <text>"Strip {launch.first() + 1}"</text>
  </g>
}
