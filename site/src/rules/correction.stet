// The pilot's word that a flight's last strip isn't the one that was reported.
import ./flight { Flight, Report }
import ./rejection { Rejection, flights_before_last }
import ./strips { Coverage, Strips }

// The flight at `position` in the day's log, which was as `shown`, really `finished` this many.
pub data Correction { position: Size, shown: Flight, finished: Size }
  where finished <= shown.launch.sortie.count

pub fn Correction.flight(self) -> Flight {
  Flight { ..@shown, report: Report { ..@shown.report, finished: @finished } }
}

// The flight gets its new last strip, and nothing else in the log changes.
pub spec fn Correction.turns(self, before: [Flight], after: [Flight]) -> Bool {
  before.get(@position) == @shown and after.size == before.size and every at, flown in after {
    was = before[at]
    finished = if at == @position { @finished } else { was.report.finished }
    flown.launch == was.launch
      and flown.landed_at == was.landed_at
      and flown.report == Report { ..was.report, finished }
  }
}

// What the flight's field comes to, given the `photos` that it has once the log is corrected. A
// strip has to join the next if that's covered, so this works down from the highest.
pub fn Correction.strips_after(self, before: Strips, photos: Photos) -> Strips {
  claim result.count == before.count and result.coverage.reached == photos.reach()
  claim every strip in 0..result.coverage.reached {
    neighbor = if result.is_covered(strip + 1) { strip + 1 } else { strip }
    result.is_covered(strip) == (@may_cover(before, strip) and photos.show_both(strip, neighbor))
  }

  reached = photos.reach()
  var gaps = Set<Size>()
  for strip in reverse 0..reached {
    invariant every it in gaps { strip <= it < reached }
    invariant every done in strip..reached {
      neighbor = if done + 1 < reached and not gaps.has(done + 1) { done + 1 } else { done }
      gaps.has(done) != (@may_cover(before, done) and photos.show_both(done, neighbor))
    }

    is_next_covered = strip + 1 < reached and not gaps.has(strip + 1)
    has_photos = photos.show_both(strip, if is_next_covered { strip + 1 } else { strip })
    if not (has_photos and @may_cover(before, strip)) { gaps.add(strip) }
  }

  Strips { count: before.count, coverage: Coverage { reached, gaps } }
}

// A strip that didn't join up stays uncovered when the next one is rejected, and a correction
// elsewhere doesn't change that.
fn Correction.may_cover(self, before: Strips, strip: Size) -> Bool {
  before.is_covered(strip)
    or before.is_covered(strip + 1)
    or @shown.end() - 1 <= strip < @shown.launch.first() + @finished
}

// All that a day has on record about a field's strips.
pub data Photos { field: Size, earlier: Strips, flights: [Flight], rejections: [Rejection] }

// The strip after the highest that was ever finished.
fn Photos.reach(self) -> Size {
  claim result >= @earlier.coverage.reached and every flown in @flights {
    if flown.launch.field == @field and flown.report.finished > 0 { result >= flown.end() }
  }

  claim result == @earlier.coverage.reached
    or any flown in @flights { flown.finished_strip(@field, result - 1) }

  var reached = @earlier.coverage.reached
  for flown in @flights {
    if flown.launch.field == @field and flown.report.finished > 0 {
      reached = max(reached, flown.end())
    }
  }

  reached
}

// Whether some flight has good photos of both strips.
pub fn Photos.show_both(self, a: Size, b: Size) -> Bool {
  claim result == any number in 0..=@flights.size { @are_good(number, a) and @are_good(number, b) }

  for number in 0..=@flights.size {
    if @are_good(number, a) and @are_good(number, b) { return true }
  }

  false
}

// Whether the flight with this number finished a strip, which hasn't been rejected since. The
// earlier days count as flight 0.
fn Photos.are_good(self, number: Size, strip: Size) -> Bool {
  is_finished = if number == 0 {
    @earlier.is_covered(strip)
  } else {
    @flights[number - 1].finished_strip(@field, strip)
  }

  is_finished
    and not (flights_before_last(@rejections, @field, strip) is some(last) and last >= number)
}
