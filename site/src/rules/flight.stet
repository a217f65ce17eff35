// A flight, from the offer to what the pilot reports after it lands.
import ./pace { Sample }
import ./plan { Percent, Seconds }
import ./sortie { Sortie }

// `field` and `battery` are positions in the plan.
pub data Launch { field: Size, battery: Size, at: Seconds, sortie: Sortie }

pub fn Launch.first(self) -> Size { @sortie.course.first }

// The same strips of the same field, on the same battery.
pub spec fn Launch.is_same_mission(self, other: Launch) -> Bool {
  @field == other.field
    and @battery == other.battery
    and @sortie.course.first == other.sortie.course.first
    and @sortie.count == other.sortie.count
}

pub fn Launch.due_at(self) -> Seconds { @at + @sortie.route.duration() }

// The charge that it takes to come home from the worst point of the flight, and keep the reserve.
pub fn Launch.turn_back_charge(self) -> Int {
  limits = @sortie.limits
  limits.reserve + limits.pace.cost(@sortie.course.longest_way_home(@sortie.count))
}

// What a battery that's exactly as rated would have left, if it came home after `finished` strips.
pub fn Launch.rated_charge_after(self, finished: Size) -> Percent {
  used = @sortie.course.route(finished).duration() * 100 / (@sortie.limits.pace.minutes * 60)
  max(@sortie.limits.charge - used, 0)
}

// `finished` is how many strips were flown from end to end. A flight that hovered or made a detour
// isn't typical, and is left out of the estimates.
pub data Report { finished: Size, charge_left: Percent, is_typical: Bool }

pub data Flight { launch: Launch, landed_at: Seconds, report: Report }
  where report.finished <= launch.sortie.count and report.charge_left <= launch.sortie.limits.charge

// The strip after the last one that it flew in full.
pub fn Flight.end(self) -> Int { @launch.first() + @report.finished }

pub fn Flight.finished_strip(self, field: Int, strip: Int) -> Bool {
  @launch.field == field and @launch.first() <= strip < @launch.first() + @report.finished
}

pub fn Flight.is_cut_short(self) -> Bool { @report.finished < @launch.sortie.count }

pub fn Flight.used(self) -> Percent { @launch.sortie.limits.charge - @report.charge_left }

// What the flight says about its battery, if anything. It gets no credit for a strip that it left
// unfinished, so an early landing errs toward a heavier drain.
pub fn Flight.sample(self) -> Sample? {
  limits = @launch.sortie.limits
  sample = Sample {
    battery: @launch.battery,
    minutes: limits.pace.minutes,
    time: @launch.sortie.course.route(max(@report.finished, 1)).duration(),
    used: @used(),
  }

  // If it finished nothing, the unfinished strip may be most of what it flew, and leaving that out
  // could ground a sound battery. So it counts only if even the whole strip can't explain the use.
  is_explained = @report.finished == 0 and sample.used <= limits.pace.cost(sample.time)
  if @report.is_typical and sample.is_telling() and not is_explained { sample } else { none }
}
