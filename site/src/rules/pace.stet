// How fast a battery empties, and what the flights so far have shown about that.
import ./pack { Pack }
import ./plan { Minutes, Percent, Seconds }

// A drain is the charge that's really used, as a percentage of what the battery's rating predicts.
pub const rated_drain = 100

// One good flight, or one mistyped reading, can't make the estimates more hopeful than this.
pub const lowest_drain = 90

pub const flights_to_average = 3

// Charge is read in whole percents, so a hop that uses less than this says little.
const least_telling_use = 10

pub type Drain = Int where it >= lowest_drain
pub data Pace { minutes: Minutes, drain: Drain }

// The charge that some time in the air takes, rounded up to a whole percent.
pub fn Pace.cost(self, time: Seconds) -> Int {
  require time >= 0
  claim result * @minutes * 60 >= time * @drain
  claim (result - 1) * @minutes * 60 < time * @drain

  (time * @drain + @minutes * 60 - 1) / (@minutes * 60)
}

// What one flight used, for a route that was expected to take `time`.
pub data Sample { battery: Size, minutes: Minutes, time: Seconds, used: Percent } where time > 0

pub fn Sample.drain(self) -> Int {
  claim result * @time >= @used * @minutes * 60
  claim (result - 1) * @time < @used * @minutes * 60

  (@used * @minutes * 60 + @time - 1) / @time
}

pub spec fn Sample.is_heeded_by(self, drain: Int) -> Bool { drain * @time >= @used * @minutes * 60 }

pub fn Sample.is_telling(self) -> Bool {
  @used >= least_telling_use or @time * 100 >= least_telling_use * @minutes * 60
}

pub fn last_of(samples: [Sample], battery: Size) -> Sample? {
  samples.last_where(it => it.battery == battery)
}

// A battery that's set aside is damaged, so its flights say nothing about the others.
pub fn counting_for(battery: Size, samples: [Sample], packs: [Pack]) -> List<Sample> {
  claim last_of(result, battery) == last_of(samples, battery)

  samples.filter(it => it.battery == battery or packs[it.battery].place != :set_aside)
}

// The heavier of the battery's own last flight, and the average of the latest flights on any
// battery. The first follows a tired battery, and the second the conditions. Those may have been
// kinder on `earlier` days, so it takes one of `todays` flights to go below the rating.
pub fn learned_drain(earlier: [Sample], todays: [Sample], battery: Size) -> Drain {
  claim if earlier.is_empty() and todays.is_empty() { result == rated_drain }
  claim is_learned_from(result, earlier, todays, battery)
  claim if todays.is_empty() { result >= rated_drain }
  claim if last_of(todays, battery) is some(own) { own.is_heeded_by(result) }
  claim if last_of(todays, battery) is none and last_of(earlier, battery) is some(own) {
    own.is_heeded_by(result)
  }

  samples = earlier + todays
  if samples.is_empty() { return rated_drain }

  latest = samples[max(samples.size - flights_to_average, 0)..]
  average = latest.sum(sample => max(sample.drain(), lowest_drain)).ceil_div(latest.size)
  own = last_of(samples, battery)?.drain() else 0
  max(max(own, average), if todays.is_empty() { rated_drain } else { lowest_drain })
}

// The drain is the least one that's no lighter than the battery's own last flight, the average of
// the last three on any battery, and 90% of the rating, or all of it before today's first flight.
pub spec fn is_learned_from(
  drain: Int,
  earlier: [Sample],
  todays: [Sample],
  battery: Size,
) -> Bool {
  is_heavy_enough(drain, earlier, todays, battery)
    and not is_heavy_enough(drain - 1, earlier, todays, battery)
}

spec fn is_heavy_enough(drain: Int, earlier: [Sample], todays: [Sample], battery: Size) -> Bool {
  samples = earlier + todays
  latest = samples[max(samples.size - 3, 0)..]
  drain >= (if todays.is_empty() { 100 } else { 90 })
    and drain * latest.size >= latest.sum(sample => max(sample.drain(), 90))
    and if samples.last_where(sample => sample.battery == battery) is some(own) {
      drain * own.time >= own.used * own.minutes * 60
    }
}

// Flying the same route again on the same battery is never estimated at less than it just took.
pub proof fn experience_is_never_ignored(
  earlier: [Sample],
  todays: [Sample],
  last: Sample,
  pace: Pace,
) {
  require (earlier + todays).last_where(sample => sample.battery == last.battery) == last
  require pace.minutes == last.minutes
    and pace.drain == learned_drain(earlier, todays, last.battery)
  claim pace.cost(last.time) >= last.used
}

// Leaving out the flights that say nothing doesn't change which sample is a battery's last.
pub proof fn last_sample_is_kept(said: [Sample?], battery: Size, at: Int) {
  require 0 <= at < said.size and said[at]?.battery == battery
  require every later in at + 1..said.size { said[later]?.battery != battery }
  claim last_of(said.filter_map(it => it), battery) == said[at]

  before = said[..said.size - 1]
  if at < before.size { last_sample_is_kept(before, battery, at) }
}
