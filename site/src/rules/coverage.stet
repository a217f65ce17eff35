// What the diagrams and the totals say about the strips.
import ./correction { Correction }
import ./day { Day }
import ./rejection { flights_before_last }
import ./strips { Strips }

pub type Mark = unflown | interrupted | rejected | covered | overlapped | planned

// A mark for each of a field's strips.
pub fn marks(today: Day, field: Size) -> List<Mark> {
  spec now = today.strips(field)
  claim result.size == now.count and every strip, mark in result {
    (mark is :covered | :overlapped) == now.is_covered(strip)
      and (mark == :rejected) == now.is_gap(strip)
  }

  (earlier, strips) = (today.plan.strips(field), today.strips(field))
  List.filled_by(strips.count, strip => {
    if strips.is_gap(strip) { return :rejected }
    if not strips.is_covered(strip) { return unflown_mark(today, field, strip) }
    if passes(today, earlier, field, strip) > 1 { :overlapped } else { :covered }
  })
}

// The same for a day that's only a forecast. What the earlier days left is marked as they left it.
pub fn planned_marks(future: Day, field: Size) -> List<Mark> {
  spec begun = future.plan.strips(field)
  claim result.size == begun.count and every strip, mark in result {
    (mark == :covered) == begun.is_covered(strip) and if begun.is_gap(strip) { mark == :rejected }
  }

  (earlier, forecast) = (future.plan.strips(field), marks(future, field))
  List.filled_by(earlier.count, strip => {
    if earlier.is_covered(strip) { return :covered }
    if earlier.is_gap(strip) { return :rejected }
    if forecast[strip] == :covered { :planned } else { forecast[strip] }
  })
}

// How many flights have finished a strip since it was last rejected. The `earlier` days count as
// one.
fn passes(today: Day, earlier: Strips, field: Size, strip: Size) -> Int {
  since = flights_before_last(today.rejections, field, strip)
  earlier_passes = if since is none and earlier.is_covered(strip) { 1 } else { 0 }
  earlier_passes + today.flights[(since else 0)..].count(it => it.finished_strip(field, strip))
}

fn unflown_mark(today: Day, field: Size, strip: Size) -> Mark {
  was_broken_off = today.flights.any(flown => {
    flown.launch.field == field and flown.is_cut_short() and flown.end() == strip
  })

  if was_broken_off { :interrupted } else { :unflown }
}

// The strip that the last flight finished but left uncovered, since it didn't finish the next.
pub fn unjoined_strip(today: Day) -> Size? {
  flown = try today.flights.last()
  if flown.report.finished == 0 { return none }

  (field, last) = (flown.launch.field, flown.end() - 1)
  is_rejected_since = flights_before_last(today.rejections, field, last) == today.flights.size
  if is_rejected_since or today.strips(field).is_covered(last) { none } else { last }
}

// What a correction does to its field. The last two have the strips that it adds or uncovers and
// that aren't covered, though they were flown in full.
pub data Effect {
  gained: List<Size>,
  lost: List<Size>,
  unjoined: List<Size>,
  still_rejected: List<Size>,
}

// Tries it on a copy of the day, so that this can't differ from what recording it does.
pub fn effect_of(take today: Day, fix: Correction) -> Effect? {
  field = fix.shown.launch.field
  before = today.strips(field)
  today.correct(fix) catch _ { return none }

  (earlier, after) = (today.plan.strips(field), today.strips(field))
  lost = after.left().filter(strip => before.is_covered(strip))
  added = after.left().filter(strip => fix.shown.end() <= strip < fix.flight().end())
  Effect {
    gained: after.covered().filter(strip => before.is_left(strip)),
    lost,
    unjoined: after.left().filter(strip => {
      (lost.has(strip) or added.has(strip)) and passes(today, earlier, field, strip) > 0
    }),
    still_rejected: added.filter(strip => passes(today, earlier, field, strip) == 0),
  }
}

pub data Tally { covered: Int, strips: Int, hectares: F64 }

pub fn Tally.is_complete(self) -> Bool { @covered == @strips }

pub fn field_tally(today: Day, field: Size) -> Tally {
  claim result.covered == today.strips(field).covered().size
  claim result.strips == today.plan.strip_count(field)

  (covered, strips) = (today.strips(field).covered().size, today.plan.strip_count(field))
  hectares = today.plan.fields[field].hectares() * F64(covered) / F64(strips)
  Tally { covered, strips, hectares }
}

pub fn farm_tally(today: Day) -> Tally {
  claim result.covered
    == range_list(0, today.plan.fields.size).sum(field => field_tally(today, field).covered)

  // The harm: the pilot isn't told that every strip is covered, and sent home, with one left.
  claim result.is_complete() == today.is_all_covered()

  fields = List.filled_by(today.plan.fields.size, field => field_tally(today, field))
  Tally {
    covered: fields.sum(tally => tally.covered),
    strips: fields.sum(tally => tally.strips),
    hectares: fields.sum(tally => tally.hectares),
  }
}
