// A `Coverage` for each of a day's fields, by its position in the plan.
import json { Json }
import ./strips { Coverage }

// It isn't simply a list of them, because this is how days are saved, and a tab that's still on an
// older release has to read it. The oldest days have no `gaps`.
pub type FarmCoverage { reached: List<Size>, gaps: Map<Size, Set<Size>> = Map() }
  claim every field, count in @reached {
    if @gaps.get(field) is some(strips) { strips.all(strip => strip < count) }
  }

pub FarmCoverage is Json { reached as "covered", gaps as "rejected" }

pub fn FarmCoverage.new(fields: [Coverage]) -> FarmCoverage {
  claim result.size() == fields.size and every at, covered in fields { result.of(at) == covered }

  FarmCoverage {
    reached: fields.map(covered => covered.reached),
    gaps: Map.of(strips.between(0, fields.size), at => (at, fields[at].gaps)),
  }
}

pub fn FarmCoverage.size(self) -> Size { @reached.size }

// The same as `of(field).reached`, without a copy of the gaps.
pub fn FarmCoverage.reached_in(self, field: Size) -> Size { @reached[field] }

pub fn FarmCoverage.of(self, field: Size) -> Coverage {
  require field < @size()
  claim never panics

  Coverage { reached: @reached[field], gaps: @gaps.get(field) else Set() }
}

pub fn FarmCoverage.set(edit self, field: Size, covered: Coverage) {
  @reached[field] = covered.reached
  @gaps[field] = covered.gaps
}
