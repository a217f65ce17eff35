// How many strips a battery can fly, and still come home with its reserve, in the light.
import json { Json }
import ./pace { Pace }
import ./plan { Percent, Reserve, Seconds }
import ./route { Course, Route }
import ./strips { Strips }

// What a flight has to fit into.
pub data Limits { charge: Percent, reserve: Reserve, pace: Pace, light_left: Seconds }

// Each part of a flight's estimate, in percent of the battery.
pub data Budget { out: Int, strips: Int, home: Int, reserve: Reserve }

pub fn Budget.used(self) -> Int { @out + @strips + @home }

fn Limits.budget(self, route: Route) -> Budget {
  claim result.out == share(route.out, self)
  claim result.strips == share(route.strips, self)
  claim result.home == share(route.home, self)

  Budget {
    out: @pace.cost(route.out),
    strips: @pace.cost(route.strips),
    home: @pace.cost(route.home),
    reserve: @reserve,
  }
}

fn Limits.allow(self, route: Route) -> Bool {
  claim result == fits(route, self)
  claim if result { is_safe(route, self) }

  @budget(route).used() + @reserve <= @charge and route.duration() <= @light_left
}

// The whole route fits in the charge above the reserve, and ends before the light does. This is
// worked out from the seconds, so that it doesn't rest on `budget`.
pub spec fn is_safe(route: Route, limits: Limits) -> Bool {
  time = route.out + route.strips + route.home
  time * limits.pace.drain <= (limits.charge - limits.reserve) * limits.pace.minutes * 60
    and time <= limits.light_left
}

// The same, with each part's charge rounded up to a whole percent, as the pilot is shown it.
pub spec fn fits(route: Route, limits: Limits) -> Bool {
  parts = share(route.out, limits) + share(route.strips, limits) + share(route.home, limits)
  parts + limits.reserve <= limits.charge
    and route.out + route.strips + route.home <= limits.light_left
}

spec fn share(time: Int, limits: Limits) -> Int {
  (time * limits.pace.drain + limits.pace.minutes * 60 - 1) / (limits.pace.minutes * 60)
}

// A flight of `count` strips that can be offered. Only `longest` makes one.
pub type Sortie {
  pub readonly course: Course,
  pub readonly count: Size,
  pub readonly limits: Limits,
  pub readonly route: Route,
  pub readonly budget: Budget,
}
  claim 1 <= @count <= @course.field.strip_count(@course.spacing) - @course.first
  claim @route.out > 0 and @route.strips >= 0 and @route.home > 0
  claim @budget.reserve == @limits.reserve
    and @budget.out + @budget.strips + @budget.home + @budget.reserve <= @limits.charge
  claim is_safe(@route, @limits)

pub Sortie is Json

// The strip after its last one.
pub fn Sortie.end(self) -> Int { @course.first + @count }

// How far along its run a flight could go, while it could still turn for home after each strip.
fn most_that_fit(course: Course, strips: Strips, limits: Limits) -> Size {
  claim every strip in course.first..course.first + result { strips.is_in_a_run(strip) }
  claim every count in 1..=result {
    fits(course.route(count), limits) and is_safe(course.route(count), limits)
  }

  claim not (strips.is_in_a_run(course.first + result) and fits(course.route(result + 1), limits))

  var count: Size = 0
  while strips.is_in_a_run(course.first + count) and limits.allow(course.route(count + 1)) {
    count += 1
  }

  count
}

// Of the flights that fit, none of more than `count` strips would cover any more.
pub spec fn gains_nothing_after(
  course: Course,
  strips: Strips,
  limits: Limits,
  count: Size,
) -> Bool {
  most = most_that_fit(course, strips, limits)
  count <= most and every last in course.first + count..course.first + most {
    not strips.is_worth_finishing(last)
  }
}

// It stays within its run, and flies no further than the strips that it covers need.
pub spec fn Sortie.adds_to_its_run(self, strips: Strips) -> Bool {
  (every strip in @course.first..@end() { strips.is_in_a_run(strip) })
    and strips.is_worth_finishing(@course.first + @count - 1)
}

// It also covers as many new strips as fit.
pub spec fn Sortie.covers_what_fits(self, strips: Strips) -> Bool {
  @adds_to_its_run(strips) and gains_nothing_after(@course, strips, @limits, @count)
}

// It begins on the field's first strip, if that's uncovered, or else on just one covered strip
// before an uncovered one. This doesn't go by runs, so that a slip in what a run is would show.
pub spec fn Sortie.overlaps_by_one(self, strips: Strips) -> Bool {
  first = @course.first
  if strips.is_covered(first) {
    @count > 1 and not strips.is_covered(first + 1)
  } else {
    first == 0
  }
}

// Ends on the last strip that fits and is worth finishing. Returns none if there's no such strip.
pub fn longest(course: Course, strips: Strips, limits: Limits) -> Sortie? {
  require strips.count == course.field.strip_count(course.spacing)
  claim if result is some(sortie) {
    identical(sortie.course, course)
      and sortie.limits == limits
      and sortie.route == course.route(sortie.count)
      and course.has_every_leg(sortie.route, sortie.count)
      and sortie.covers_what_fits(strips)
  }

  claim if result is none { gains_nothing_after(course, strips, limits, 0) }
  claim if result is some(sortie) { sortie.budget == limits.budget(sortie.route) }

  // The harm: whichever strip the pilot turns back after, the aircraft isn't left short.
  claim if result is some(sortie) {
    every count in 1..=sortie.count { is_safe(course.route(count), limits) }
  }

  var count = most_that_fit(course, strips, limits)
  while count > 0 and not strips.is_worth_finishing(course.first + count - 1) { count -= 1 }
  if count == 0 { return none }

  route = course.route(count)
  Sortie { course, count, limits, route, budget: limits.budget(route) }
}
