// A flight, from the offer to what the pilot reports after it lands.
import ./pace { Drain, Sample }
import ./pack { Pack }
import ./plan { Percent, Seconds }
import ./sortie { Sortie }

// `field` and `battery` are positions in the plan.
pub data Launch { field: Size, battery: Size, at: Seconds, sortie: Sortie }

pub fn Launch.first(self) -> Size { @sortie.course.first }

// The same strips of the same field, on the same battery.
pub spec fn Launch.is_same_mission(self, other: Launch) -> Bool {
  @field == other.field
    and @battery == other.battery
    and @sortie.course.first == other.sortie.course.first
    and @sortie.count == other.sortie.count
}

pub fn Launch.due_at(self) -> Seconds { @at + @sortie.route.duration() }

// What a battery that's exactly as rated would have left, if it came home after `finished` strips.
pub fn Launch.rated_charge_after(self, finished: Size) -> Percent {
  used = @sortie.course.route(finished).duration() * 100 / (@sortie.limits.pace.minutes * 60)
  max(@sortie.limits.charge - used, 0)
}

// `finished` is how many strips were flown from end to end. A flight that hovered or made a detour
// isn't typical, and is left out of the estimates.
pub data Report { finished: Size, charge_left: Percent, is_typical: Bool }

pub data Flight { launch: Launch, landed_at: Seconds, report: Report }
  where report.finished <= launch.sortie.count and report.charge_left <= launch.sortie.limits.charge

// The strip after the last one that it flew in full.
pub fn Flight.end(self) -> Int { @launch.first() + @report.finished }

pub fn Flight.finished_strip(self, field: Int, strip: Int) -> Bool {
  @launch.field == field and @launch.first() <= strip < @launch.first() + @report.finished
}

pub fn Flight.is_cut_short(self) -> Bool { @report.finished < @launch.sortie.count }

pub fn Flight.used(self) -> Percent {
  claim result + @report.charge_left == @launch.sortie.limits.charge

  @launch.sortie.limits.charge - @report.charge_left
}

// The time for the strips that it finished, or for the first if there were none, with the trips.
pub spec fn Flight.credited_time(self) -> Int {
  route = @launch.sortie.course.route(if @report.finished == 0 { 1 } else { @report.finished })
  route.out + route.strips + route.home
}

// A flight counts toward the drain unless it hovered, or was a hop that both used and was rated at
// under 10%, or finished no strip and used no more than one would take.
pub spec fn Flight.counts(self) -> Bool {
  assumed = @launch.sortie.limits.pace
  is_hop = @used() < 10 and @credited_time() < assumed.minutes * 6
  is_within_a_strip = (@used() - 1) * assumed.minutes * 60 < @credited_time() * assumed.drain
  @report.is_typical and not is_hop and not (@report.finished == 0 and is_within_a_strip)
}

// A flight has a sample just when it counts, and the sample has the flight's own figures.
spec fn Flight.says(self, said: Sample?) -> Bool {
  sample = said else return not @counts()
  @counts()
    and sample.battery == @launch.battery
    and sample.minutes == @launch.sortie.limits.pace.minutes
    and sample.time == @credited_time()
    and sample.used == @used()
}

// What the flight says about its battery, if anything. It gets no credit for a strip that it left
// unfinished, so an early landing errs toward a heavier drain.
pub fn Flight.sample(self) -> Sample? {
  claim @says(result)

  limits = @launch.sortie.limits
  sample = Sample {
    battery: @launch.battery,
    minutes: limits.pace.minutes,
    time: @launch.sortie.course.route(max(@report.finished, 1)).duration(),
    used: @used(),
  }

  // If it finished nothing, the unfinished strip may be most of what it flew, and leaving that out
  // could ground a sound battery. So it counts only if even the whole strip can't explain the use.
  is_explained = @report.finished == 0 and sample.used <= limits.pace.cost(sample.time)
  if @report.is_typical and sample.is_telling() and not is_explained { sample } else { none }
}

// This is a loop because the prover can't follow `map` or `filter_map` over flights.
pub fn what_each_says(flights: [Flight]) -> List<Sample?> {
  claim result.size == flights.size and every at, flown in flights { flown.says(result[at]) }

  var said = List<Sample?>()
  for flown in flights { said.push(flown.sample()) }
  said
}

// The drain to expect of a battery, after the `earlier` days and then these flights.
pub fn drain_after(earlier: [Sample], flights: [Flight], packs: [Pack], battery: Size) -> Drain {
  claim pace.is_learned_from(
    result,
    pace.counting_for(battery, earlier, packs),
    pace.counting_for(battery, what_each_says(flights).filter_map(it => it), packs),
    battery,
  )
  claim heeds_last(flights, battery, result)
  claim if not has_counted(flights, battery) and pace.last_of(earlier, battery) is some(own) {
    own.is_heeded_by(result)
  }

  claim if every flown in flights { not flown.counts() } { result >= 100 }

  said = what_each_says(flights)
  samples = said.filter_map(it => it)
  prove every at in 0..flights.size {
    if is_last_counted(flights, battery, at) { pace.last_of(samples, battery) == said[at] }
  } by {
    pace.last_sample_is_kept(said, battery, at)
  }

  prove if not has_counted(flights, battery) { pace.last_of(samples, battery) is none }
  prove if every flown in flights { not flown.counts() } { samples.is_empty() }
  pace.learned_drain(
    pace.counting_for(battery, earlier, packs),
    pace.counting_for(battery, samples, packs),
    battery,
  )
}

// However many flights there have been, the drain is no more hopeful than what the battery used on
// the last of its own that counts.
pub spec fn heeds_last(flights: [Flight], battery: Size, drain: Int) -> Bool {
  every at, flown in flights {
    if is_last_counted(flights, battery, at) {
      drain * flown.credited_time() >= flown.used() * flown.launch.sortie.limits.pace.minutes * 60
    }
  }
}

spec fn is_last_counted(flights: [Flight], battery: Size, at: Int) -> Bool {
  0 <= at < flights.size
    and flights[at].launch.battery == battery
    and flights[at].counts()
    and every later in at + 1..flights.size {
      flights[later].launch.battery != battery or not flights[later].counts()
    }
}

pub spec fn has_counted(flights: [Flight], battery: Size) -> Bool {
  any flown in flights { flown.launch.battery == battery and flown.counts() }
}
