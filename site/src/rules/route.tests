import ./plan { Bearing }

// Its ten strips are 600 m long and run north. The first starts 300 m due north of the pad.
const paddock = Field {
  id: 1,
  name: "Paddock",
  length: 600,
  width: 400,
  heading: 0,
  east: 180,
  north: 600,
}

fn course(wind: Wind, first: Size = 0) -> Course {
  Course { field: paddock, spacing: 40, first, air: Air { airspeed: 10, wind } }
}

const calm = Wind { speed: 0, from: 0 }

test "one strip ends at the far side, so the trip home is longer than the trip out" {
  expect course(calm).route(1) == Route { out: 30 + 30, strips: 60, home: 90 + 45 }
}

test "a second strip adds a turn, and ends at the near side" {
  expect course(calm).route(2) == Route { out: 60, strips: 60 + 5 + 4 + 60, home: 31 + 45 }
}

test "a tailwind on the way out is a headwind on the way home" {
  southerly = Wind { speed: 5, from: 180 }
  expect course(southerly).route(1) == Route { out: 30 + 20, strips: 40, home: 180 + 45 }
}

test "a crosswind of 6 m/s slows 10 m/s to 8, both ways" {
  westerly = Wind { speed: 6, from: 270 }
  expect course(westerly).route(1) == Route { out: 30 + 38, strips: 75, home: 113 + 45 }
}

test "a field that's turned round is still entered at its nearer end" {
  turned = Course { ..course(calm, first: 9), field: Field { ..paddock, heading: 180 } }
  expect turned.route(1) == course(calm).route(1)
  expect turned.starting_side() == 180 and course(calm).starting_side() == 180
}

test "the wind may be up to two thirds of the airspeed" {
  expect flyable_air(12, Wind { speed: 8, from: 0 }) is not none
  expect flyable_air(12, Wind { speed: 9, from: 0 }) is none
}

test "the longest leg, in the worst wind, has a time" (from: Bearing) {
  field = Field { ..paddock, length: 3000, width: 3000, east: 5000, north: 5000, heading: 45 }
  air = Air { airspeed: 3, wind: Wind { speed: 2, from } }

  // The strip ends 8,701 m from the pad, and the ground speed is from 1 to 5 m/s.
  home = Course { field, spacing: 5, first: 599, air }.route(1).home
  expect 1741 <= home - descent_time <= 8701
}

test "a leg takes as long as drifting with the air does" (air: Air, east: i8, north: i8) {
  to = Point { east: F64(east) * 20.0, north: F64(north) * 20.0 }

  // After some time, the aircraft can be anywhere in a circle that the wind has carried along.
  // A billionth of a second allows for rounding.
  angle = F64(air.wind.from).to_radians()
  var seconds = 0
  loop {
    time = F64(seconds) + 0.000_000_001
    drift = F64(air.wind.speed) * time
    center = Point { east: -drift * angle.sin(), north: -drift * angle.cos() }
    if center.distance_to(to) <= F64(air.airspeed) * time { break }
    seconds += 1
  }

  expect air.leg_time(pad, to) == seconds
}

test "a leg that takes a millionth of a second over is rounded up" {
  air = Air { airspeed: 4, wind: Wind { speed: 2, from: 27 } }
  expect air.leg_time(pad, Point { east: -220.0, north: -320.0 }) == 66
}

test "the estimate is the time along the path that's drawn" (any_course: Course, extra: u8) {
  strips = any_course.field.strip_count(any_course.spacing)
  flown = Course { ..any_course, first: any_course.first % strips }
  count = 1 + extra % (strips - flown.first)
  path = flown.waypoints(count)
  expect path.last()?.point == pad
  expect path.last()?.at == flown.route(count).duration()
}

test "a strip is finished only at its far end" {
  path = course(calm).waypoints(2)
  expect [-5, 119, 120, 188, 189, 9999].map(at => progress(path, at).finished) == [0, 0, 1, 1, 2, 2]
  expect progress(path, 90).point.distance_to(Point { east: 0.0, north: 600.0 }) < 0.001
}

test "the longest way home may be from the middle of a flight" {
  expect course(calm).longest_way_home(2) == 91 + 45
}

test "no moment of a flight is further from home than its longest way" (
  any_course: Course,
  extra: u8,
) {
  strips = any_course.field.strip_count(any_course.spacing)
  flown = Course { ..any_course, first: any_course.first % strips }
  count = 1 + extra % min(strips - flown.first, 8)
  (path, duration) = (flown.waypoints(count), flown.route(count).duration())
  longest = flown.longest_way_home(count)
  for part in 0..=50 {
    here = progress(path, duration * part / 50).point
    expect flown.air.leg_time(here, pad) + 45 <= longest
  }
}
