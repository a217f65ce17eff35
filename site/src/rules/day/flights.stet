// Taking off and landing.
part of day

// Takes off on a flight that the pilot was shown. The offer is worked out again, since time has
// passed, and it has to be for the same strips.
pub fn Day.launch(edit self, shown: Launch) {
  claim if succeeds { @airborne is some(launch) and (old self).is_sound(launch) }
  claim if succeeds { @airborne is some(launch) and launch.is_same_mission(shown) }
  claim succeeds
    == (old @offer(shown.field, shown.battery) is some(launch) and launch.is_same_mission(shown))
  claim if fails { identical(self, old self) }

  fresh = @offer(shown.field, shown.battery) else fail Refusal.not_offered
  if fresh.first() != shown.first() or fresh.sortie.count != shown.sortie.count {
    fail Refusal.not_offered
  }

  @packs[fresh.battery].place = :aircraft
  @airborne = fresh
}

// The charge that it takes to come home from the worst point of a flight, and keep the reserve, in
// the wind as it is now. There's no figure for a wind that's over the limit.
pub fn Day.turn_back_charge(self, launch: Launch) -> Int? {
  claim (result is none) == (@plan.weather.wind.speed * 3 > @plan.gear.airspeed * 2)

  air = try route.flyable_air(@plan.gear.airspeed, @plan.weather.wind)
  (course, limits) = (Course { ..launch.sortie.course, air }, launch.sortie.limits)
  limits.reserve + limits.pace.cost(course.longest_way_home(launch.sortie.count))
}

pub fn Day.land(edit self, report: Report) {
  claim if succeeds {
    old @airborne is some(launch)
      and @flights == old @flights + [Flight { launch, landed_at: @now, report }]
      and @packs[launch.battery].charge == report.charge_left
      and @packs[launch.battery].place == :shelf
      and @packs[launch.battery].cool_at
        == max((old @packs)[launch.battery].cool_at, @now + @plan.gear.cooling_minutes * 60)
      and every battery, pack in old @packs { battery == launch.battery or @packs[battery] == pack }
  }

  // A finished strip is covered, unless the next one already was and this flight didn't finish it.
  claim if succeeds and old @airborne is some(launch) {
    end = launch.first() + report.finished
    every field, _ in @plan.fields {
      before = (old self).strips(field)
      every strip in 0..before.count {
        is_finished = field == launch.field and launch.first() <= strip < end
        @strips(field).is_covered(strip)
          == (before.is_covered(strip)
            or (is_finished and not (strip + 1 == end and before.is_covered(end))))
      }
    }
  }

  claim succeeds
    == (old @airborne is some(launch)
      and report.finished <= launch.sortie.count
      and report.charge_left <= launch.sortie.limits.charge)
  claim if fails { identical(self, old self) }

  launch = @airborne else fail Refusal.not_flying
  if report.finished > launch.sortie.count or report.charge_left > launch.sortie.limits.charge {
    fail Refusal.impossible_report
  }

  flown = Flight { launch, landed_at: @now, report }
  strips = @strips(launch.field).after_flying(launch.first(), flown.end())
  cool_at = max(@packs[launch.battery].cool_at, @now + @plan.gear.cooling_time())
  @packs[launch.battery] = Pack { charge: report.charge_left, place: :shelf, cool_at }
  set_coverage(edit @reached, edit @gaps, launch.field, strips.coverage)
  @flights.push(flown)
  @airborne = none
}
