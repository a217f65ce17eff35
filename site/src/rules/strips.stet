// Which of a field's strips are covered, and how the gaps between them are flown.
import json { Json }

// No strip has been flown beyond the first `reached`. The `gaps` are those among them that aren't
// covered now, because of a rejection or a correction. The page draws them all as rejected.
pub data Coverage { reached: Size, gaps: Set<Size> = Set() }
  where gaps.all(strip => strip < reached)

pub Coverage is Json { reached as "covered", gaps as "rejected" }

// A plan and a day keep just the coverage, and add the count when they're asked about a field.
pub data Strips { count: Size, coverage: Coverage = Coverage { reached: 0 } }
  where coverage.reached <= count

pub fn Strips.is_covered(self, strip: Int) -> Bool {
  0 <= strip < @coverage.reached and not @coverage.gaps.has(strip)
}

pub fn Strips.is_gap(self, strip: Size) -> Bool { @coverage.gaps.has(strip) }

pub fn Strips.is_left(self, strip: Int) -> Bool { 0 <= strip < @count and not @is_covered(strip) }

pub fn Strips.is_begun(self) -> Bool { @coverage.reached > 0 }

pub fn Strips.is_complete(self) -> Bool {
  claim result == every strip in 0..@count { @is_covered(strip) }

  prove @coverage.gaps.is_empty() or @is_left(@coverage.gaps.key_at(0))
  @coverage.reached == @count and @coverage.gaps.is_empty()
}

pub fn Strips.covered(self) -> List<Size> {
  claim result.size <= @count and (result.size == @count) == @is_complete()

  between(0, @count).filter(it => @is_covered(it))
}

pub fn Strips.left(self) -> List<Size> { between(0, @count).filter(it => @is_left(it)) }

// Here and below, `end` is the strip after the last.
pub fn between(first: Size, end: Size) -> List<Size> {
  require first <= end
  claim result == range_list(first, end)

  List.filled_by(end - first, nth => first + nth)
}

// A run is an unbroken stretch of these.
pub fn Strips.is_in_a_run(self, strip: Int) -> Bool {
  0 <= strip < @count and (@is_left(strip - 1) or @is_left(strip) or @is_left(strip + 1))
}

pub fn Strips.starts_a_run(self, strip: Size) -> Bool {
  @is_in_a_run(strip) and not @is_in_a_run(strip - 1)
}

pub fn Strips.run_starts(self) -> List<Size> {
  between(0, @count).filter(strip => @starts_a_run(strip))
}

// Whether a flight that has come this far along a run covers more by finishing this strip.
pub fn Strips.is_worth_finishing(self, strip: Int) -> Bool {
  if @is_covered(strip) { @is_left(strip - 1) } else { not @is_covered(strip + 1) }
}

// Whether one flight over these strips would cover this one. Its last strip doesn't join up with a
// covered one beyond it.
pub fn Strips.is_gained(self, strip: Int, first: Size, end: Size) -> Bool {
  first <= strip < end and @is_left(strip) and (strip + 1 < end or not @is_covered(end))
}

// A longer flight along a run covers all that a shorter one does, and one strip longer covers more
// just when that strip is worth finishing.
pub proof fn going_on_gains_just_what_is_worth_finishing(strips: Strips, first: Size, next: Size) {
  require strips.starts_a_run(first) and first <= next < strips.count
  claim every strip in first..next {
    if strips.is_gained(strip, first, next) { strips.is_gained(strip, first, next + 1) }
  }

  claim strips.is_worth_finishing(next) == any strip in first..=next {
    strips.is_gained(strip, first, next + 1) and not strips.is_gained(strip, first, next)
  }
}

pub fn Strips.gain(self, first: Size, end: Size) -> Size {
  between(first, end).count(strip => @is_gained(strip, first, end))
}

pub fn Strips.after_flying(self, first: Size, end: Size) -> Strips {
  require first <= @coverage.reached and end <= @count
  claim result.count == @count and result.coverage.reached == max(@coverage.reached, end)
  claim every strip in 0..@count {
    result.is_covered(strip) == (@is_covered(strip) or @is_gained(strip, first, end))
  }

  gaps = @coverage.gaps.filter(strip => not @is_gained(strip, first, end))
  Strips { count: @count, coverage: Coverage { reached: max(@coverage.reached, end), gaps } }
}

pub fn Strips.after_rejecting(self, first: Size, end: Size) -> Strips {
  require first <= end
  claim result.count == @count and result.coverage.reached == @coverage.reached
  claim every strip in 0..@count {
    result.is_covered(strip) == (@is_covered(strip) and not (first <= strip < end))
  }

  var gaps = @coverage.gaps
  for strip in first..end {
    invariant every it in gaps { it < @coverage.reached }
    invariant every it in 0..@coverage.reached {
      gaps.has(it) == (@is_gap(it) or first <= it < strip)
    }

    if @is_covered(strip) { gaps.add(strip) }
  }

  Strips { count: @count, coverage: Coverage { ..@coverage, gaps } }
}
