// How long it takes to fly out to a run of strips, along them, and home again, in the wind.
import ./ground { Point, pad }
import ./plan { Airspeed, Bearing, Field, Seconds, Spacing, Wind }

const climb_time = 30
const descent_time = 45
const turn_time = 5

// Air that the aircraft can fly in. It always makes headway, whichever way it points.
pub data Air { airspeed: Airspeed, wind: Wind } where wind.speed <= wind_limit(airspeed)

pub fn wind_limit(airspeed: Airspeed) -> Int { airspeed * 2 / 3 }

pub fn flyable_air(airspeed: Airspeed, wind: Wind) -> Air? {
  if wind.speed <= wind_limit(airspeed) { Air { airspeed, wind } } else { none }
}

type LegTime = Int where 0 <= it <= 100_000

// The aircraft turns into the crosswind to hold its track, and that slows it down too.
fn Air.leg_time(self, from: Point, to: Point) -> LegTime {
  distance = from.distance_to(to)
  if distance < 0.001 { return 0 }

  track = (to.east - from.east).atan2(to.north - from.north)
  off_the_nose = F64(@wind.from).to_radians() - track
  headwind = F64(@wind.speed) * off_the_nose.cos()
  crosswind = F64(@wind.speed) * off_the_nose.sin()
  ground_speed = (F64(@airspeed * @airspeed) - crosswind * crosswind).sqrt() - headwind

  // Without the allowance, rounding in the trigonometry could add a second to an exact answer.
  seconds = (distance / ground_speed - 0.000_000_001).ceil()
  seconds.to_int(0, 100_000) else panic("the limits on a plan keep every leg under a day")
}

// Strips that are flown back and forth from `first` on, starting at the end nearer the pad.
pub data Course { field: Field, spacing: Spacing, first: Size, air: Air }

// `out` includes the climb, and `home` the descent.
pub data Route { out: Seconds, strips: Seconds, home: Seconds }

pub fn Route.duration(self) -> Seconds { @out + @strips + @home }

fn Course.starts_at_back(self) -> Bool {
  (back, front) = ground.strip_ends(@field, @spacing, @first)
  pad.distance_to(back) <= pad.distance_to(front) + 0.001
}

// Which way the starting end lies from the middle of the field.
pub fn Course.starting_side(self) -> Bearing {
  if @starts_at_back() { (@field.heading + 180) % 360 } else { @field.heading }
}

pub fn Course.starting_point(self) -> Point { @pass(0).0 }

// Where the course's nth strip is entered and left, counting from 0.
fn Course.pass(self, nth: Int) -> (Point, Point) {
  (back, front) = ground.strip_ends(@field, @spacing, @first + nth)
  if @starts_at_back() == (nth % 2 == 0) { (back, front) } else { (front, back) }
}

// The whole flight, if it turns for home after `count` strips.
pub fn Course.route(self, count: Size) -> Route {
  claim result.out >= climb_time and result.strips >= 0 and result.home >= descent_time
  claim if count > 0 { @has_every_leg(result, count) }

  (entry, exit) = @pass(0)
  (next_entry, _) = @pass(1)
  last_point = if count == 0 { entry } else { @pass(count - 1).1 }

  // Every other strip is alike, and so is every turn.
  there = (count + 1) / 2 * @air.leg_time(entry, exit)
  back = count / 2 * @air.leg_time(exit, entry)
  turns = max(count - 1, 0) * (turn_time + @air.leg_time(exit, next_entry))
  Route {
    out: climb_time + @air.leg_time(pad, entry),
    strips: there + back + turns,
    home: @air.leg_time(last_point, pad) + descent_time,
  }
}

// A route allows for the climb and the leg from the pad, for each strip and each turn, and for the
// leg back to the pad from where its last strip ends, and the descent. The strips go there and
// back, so an odd number of them ends on the far side. The seconds are the ones that README.md
// gives.
pub spec fn Course.has_every_leg(self, route: Route, count: Size) -> Bool {
  (start, first_end) = @near_and_far(@first)
  (last_near, last_far) = @near_and_far(@first + count - 1)
  (there, back) = (@air.leg_time(start, first_end), @air.leg_time(first_end, start))
  turn = 5 + @air.leg_time(first_end, @near_and_far(@first + 1).1)
  route.out == 30 + @air.leg_time(pad, start)
    and route.strips == (count - count / 2) * there + count / 2 * back + (count - 1) * turn
    and route.home == @air.leg_time(if count % 2 == 1 { last_far } else { last_near }, pad) + 45
}

// A strip's end on the side where the course starts, and its other end.
fn Course.near_and_far(self, strip: Int) -> (Point, Point) {
  (back, front) = ground.strip_ends(@field, @spacing, strip)
  if @starts_at_back() { (back, front) } else { (front, back) }
}

// A point on the way, the time after launch that it's reached, and the strips finished by then.
pub data Waypoint { point: Point, at: Seconds, finished: Size }

// The same flight as `route`, a leg at a time, for drawing it and following its progress.
pub fn Course.waypoints(self, count: Size) -> List<Waypoint> {
  var last = Waypoint { point: pad, at: climb_time, finished: 0 }
  var path: List<Waypoint> = [Waypoint { ..last, at: 0 }, last]
  for nth in 0..count {
    (entry, exit) = @pass(nth)
    entered_at = last.at + @air.leg_time(last.point, entry) + (if nth > 0 { turn_time } else { 0 })
    last = Waypoint { point: exit, at: entered_at + @air.leg_time(entry, exit), finished: nth + 1 }
    path.extend([Waypoint { point: entry, at: entered_at, finished: nth }, last])
  }

  overhead = Waypoint { point: pad, at: last.at + @air.leg_time(last.point, pad), finished: count }
  path + [overhead, Waypoint { ..overhead, at: overhead.at + descent_time }]
}

// No point between two waypoints is further from home, in time, than both of them.
pub fn Course.longest_way_home(self, count: Size) -> Seconds {
  descent_time + (@waypoints(count).map(it => @air.leg_time(it.point, pad)).max() else 0)
}

// Where the aircraft should be, some time after its launch.
pub fn progress(path: [Waypoint], elapsed: Seconds) -> Waypoint {
  next = path.find_where(waypoint => waypoint.at > elapsed) else return path[path.size - 1]
  if next == 0 { return path[0] }

  (from, to) = (path[next - 1], path[next])
  fraction = F64(elapsed - from.at) / F64(to.at - from.at)
  Waypoint { point: from.point.toward(to.point, fraction), at: elapsed, finished: from.finished }
}
