// What the diagrams and the totals say about the strips.
import ./day { Day }

pub type Mark = unflown | interrupted | covered | overlapped

pub fn mark(today: Day, field: Size, strip: Size) -> Mark {
  spec is_finished_today = any flown in today.flights { flown.finished_strip(field, strip) }
  claim (result is :covered | :overlapped)
    == (is_finished_today or strip < today.plan.covered_earlier(field))

  if strip < today.covered[field] {
    earlier_passes = if strip < today.plan.covered_earlier(field) { 1 } else { 0 }
    passes = earlier_passes + today.flights.count(flown => flown.finished_strip(field, strip))
    return if passes > 1 { :overlapped } else { :covered }
  }

  was_broken_off = today.flights.any(flown => {
    flown.launch.field == field and flown.is_cut_short() and flown.end() == strip
  })

  if was_broken_off { :interrupted } else { :unflown }
}

pub data Tally { covered: Int, strips: Int, hectares: F64 }

pub fn Tally.is_complete(self) -> Bool { @covered == @strips }

pub fn field_tally(today: Day, field: Size) -> Tally {
  claim result.covered == today.covered[field] and result.strips == today.plan.strip_count(field)

  (covered, strips) = (today.covered[field], today.plan.strip_count(field))
  hectares = today.plan.fields[field].hectares() * F64(covered) / F64(strips)
  Tally { covered, strips, hectares }
}

pub fn farm_tally(today: Day) -> Tally {
  claim result.covered == today.covered.sum()

  // The harm: the pilot isn't told that every strip is covered, and sent home, with one left.
  claim result.is_complete() == today.is_all_covered()

  fields = List.filled_by(today.covered.size, field => field_tally(today, field))
  Tally {
    covered: fields.sum(tally => tally.covered),
    strips: fields.sum(tally => tally.strips),
    hectares: fields.sum(tally => tally.hectares),
  }
}
