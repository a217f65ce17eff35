// How many strips a battery can fly, and still come home with its reserve, in the light.
import json { Json }
import ./pace { Pace }
import ./plan { Percent, Reserve, Seconds }
import ./route { Course, Route }

// What a flight has to fit into.
pub data Limits { charge: Percent, reserve: Reserve, pace: Pace, light_left: Seconds }

// Each part of a flight's estimate, in percent of the battery.
pub data Budget { out: Int, strips: Int, home: Int, reserve: Reserve }

pub fn Budget.used(self) -> Int { @out + @strips + @home }

fn Limits.budget(self, route: Route) -> Budget {
  claim result.out == share(route.out, self)
  claim result.strips == share(route.strips, self)
  claim result.home == share(route.home, self)

  Budget {
    out: @pace.cost(route.out),
    strips: @pace.cost(route.strips),
    home: @pace.cost(route.home),
    reserve: @reserve,
  }
}

fn Limits.allow(self, route: Route) -> Bool {
  claim result == fits(route, self)
  claim if result { is_safe(route, self) }

  @budget(route).used() + @reserve <= @charge and route.duration() <= @light_left
}

// The whole route fits in the charge above the reserve, and ends before the light does. This is
// worked out from the seconds, so that it doesn't rest on `budget`.
pub spec fn is_safe(route: Route, limits: Limits) -> Bool {
  time = route.out + route.strips + route.home
  time * limits.pace.drain <= (limits.charge - limits.reserve) * limits.pace.minutes * 60
    and time <= limits.light_left
}

// The same, with each part's charge rounded up to a whole percent, as the pilot is shown it.
pub spec fn fits(route: Route, limits: Limits) -> Bool {
  parts = share(route.out, limits) + share(route.strips, limits) + share(route.home, limits)
  parts + limits.reserve <= limits.charge
    and route.out + route.strips + route.home <= limits.light_left
}

spec fn share(time: Int, limits: Limits) -> Int {
  (time * limits.pace.drain + limits.pace.minutes * 60 - 1) / (limits.pace.minutes * 60)
}

// A flight of `count` strips that can be offered. Only `longest` makes one.
pub type Sortie {
  pub readonly course: Course,
  pub readonly count: Size,
  pub readonly limits: Limits,
  pub readonly route: Route,
  pub readonly budget: Budget,
}
  claim 1 <= @count <= @course.field.strip_count(@course.spacing) - @course.first
  claim @route.out > 0 and @route.strips >= 0 and @route.home > 0
  claim @budget.reserve == @limits.reserve
    and @budget.out + @budget.strips + @budget.home + @budget.reserve <= @limits.charge
  claim is_safe(@route, @limits)

pub Sortie is Json

// The strip after its last one.
pub fn Sortie.end(self) -> Int { @course.first + @count }

// Adds strips for as long as the flight could still turn for home after each of them. Returns none
// if that comes to fewer than `least`.
pub fn longest(course: Course, least: Size, limits: Limits) -> Sortie? {
  require least >= 1
  spec left = course.field.strip_count(course.spacing) - course.first
  claim if result is some(sortie) {
    sortie.course == course
      and sortie.limits == limits
      and sortie.count >= least
      and sortie.route == course.route(sortie.count)
      and course.has_every_leg(sortie.route, sortie.count)
      and (sortie.count == left or not fits(course.route(sortie.count + 1), limits))
  }

  claim if result is some(sortie) { sortie.budget == limits.budget(sortie.route) }

  // The harm: whichever strip the pilot turns back after, the aircraft isn't left short.
  claim if result is some(sortie) {
    every count in 1..=sortie.count { is_safe(course.route(count), limits) }
  }

  claim if result is none {
    left < least or any count in 1..=least { not fits(course.route(count), limits) }
  }

  strips_left = course.field.strip_count(course.spacing) - course.first
  var count: Size = 0
  while count < strips_left and limits.allow(course.route(count + 1)) { count += 1 }
  if count < least { return none }

  route = course.route(count)
  Sortie { course, count, limits, route, budget: limits.budget(route) }
}
