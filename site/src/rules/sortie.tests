import ./plan { Field, Wind }
import ./route { Air }
import ./strips { Coverage }

// Strips of 60 seconds, with 9 for each turn. On a twenty-minute battery, 1% is 12 seconds.
const course = Course {
  field: Field {
    id: 1,
    name: "Paddock",
    length: 600,
    width: 400,
    heading: 0,
    east: 180,
    north: 600,
  },
  spacing: 40,
  first: 0,
  air: Air { airspeed: 10, wind: Wind { speed: 0, from: 0 } },
}

const unflown = Strips { count: 10 }

fn limits(charge: Percent, light_left: Seconds = 9999) -> Limits {
  Limits { charge, reserve: 20, pace: Pace { minutes: 20, drain: 100 }, light_left }
}

test "a flight may use all but the reserve" {
  // Two strips take 60 seconds out, 129 over the field and 76 home.
  expect longest(course, unflown, limits(43))?.count == 2
  expect longest(course, unflown, limits(43))?.budget
    == Budget { out: 5, strips: 11, home: 7, reserve: 20 }
}

test "a strip isn't offered if only the trip home is too much" {
  // One strip takes 5% out and 5% over the field, and then 12% to come home from its far end.
  expect longest(course, unflown, limits(42))?.count == 1
  expect longest(course, unflown, limits(41)) is none
}

test "a flight has to be home before the light goes" {
  expect longest(course, unflown, limits(100, light_left: 265))?.count == 2
  expect longest(course, unflown, limits(100, light_left: 264))?.count == 1
  expect longest(course, unflown, limits(100, light_left: 254)) is none
}

test "a flight stops at the edge of the field" {
  expect longest(
    Course { ..course, first: 7 },
    Strips { count: 10, coverage: Coverage { reached: 8 } },
    limits(100),
  )?.count == 3
}

test "a flight that would only be the overlap isn't offered" {
  expect longest(course, Strips { count: 10, coverage: Coverage { reached: 1 } }, limits(42))
    is none
}
