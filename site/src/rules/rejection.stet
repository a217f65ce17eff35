// The pilot's word that the photos of some strips are bad.
import ./strips { Strips }

pub type Fault = backward | outside_the_field | none_covered

// A range of a field's strips, which were as `shown` when it was chosen. Only `choose` makes one.
pub type Choice {
  pub readonly field_id: Int,
  pub readonly shown: Strips,
  pub readonly first: Size,
  pub readonly end: Size,
}
  claim @first < @end <= @shown.count

// `first` and `last` are as the pilot numbers them, from 1.
pub fn choose(field_id: Int, shown: Strips, first: Int, last: Int) -> Choice {
  claim succeeds
    == (1 <= first <= last <= shown.count
      and any strip in first - 1..last { shown.is_covered(strip) })
  claim if succeeds {
    result.field_id == field_id
      and result.shown == shown
      and result.first == first - 1
      and result.end == last
  }

  if first > last { fail Fault.backward }
  if first < 1 or last > shown.count { fail Fault.outside_the_field }
  for strip in first - 1..last {
    if shown.is_covered(strip) {
      return Choice { field_id, shown, first: first - 1, end: last }
    }
  }

  fail Fault.none_covered
}

// The strips that stop being covered.
pub fn Choice.lost(self) -> List<Size> {
  strips.between(@first, @end).filter(strip => @shown.is_covered(strip))
}

// The covered strips in the range stop being covered, and no other strip changes.
pub spec fn Choice.turns(self, before: Strips, after: Strips) -> Bool {
  before == @shown
    and after.count == before.count
    and after.coverage.reached == before.coverage.reached
    and every strip in 0..before.count {
      after.is_covered(strip) == (before.is_covered(strip) and not (@first <= strip < @end))
    }
}

// A range that was rejected during a day, once `flights_before` flights had landed.
pub data Rejection { field: Size, first: Size, end: Size, flights_before: Size }

// How many of the day's flights had landed when a strip was last rejected, if it has been today.
pub fn flights_before_last(rejections: [Rejection], field: Int, strip: Int) -> Size? {
  rejections.last_where(it => it.field == field and it.first <= strip < it.end)?.flights_before
}
