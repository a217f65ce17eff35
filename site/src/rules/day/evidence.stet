// What the coverage rests on, and the two steps that revise it: a rejection and a correction.
part of day

// One of the day's flights finished both strips, or the `earlier` days left both covered, and
// neither has been rejected since.
fn were_flown_together(
  earlier: Strips,
  flights: [Flight],
  rejections: [Rejection],
  field: Size,
  a: Int,
  b: Int,
) -> Bool {
  claim never panics
  claim terminates

  since_a = rejection.flights_before_last(rejections, field, a)
  since_b = rejection.flights_before_last(rejections, field, b)
  since = min(max(since_a else 0, since_b else 0), flights.size)
  (since_a is none and since_b is none and earlier.is_covered(a) and earlier.is_covered(b))
    or flights[since..].any(it => it.finished_strip(field, a) and it.finished_strip(field, b))
}

// A correction works that out in its own way.
proof fn photos_show_what_was_flown_together(photos: Photos, a: Size, b: Size) {
  require every it in photos.rejections { it.flights_before <= photos.flights.size }
  claim photos.show_both(a, b)
    == were_flown_together(photos.earlier, photos.flights, photos.rejections, photos.field, a, b)
}

// Another tab may have changed the field's strips since the pilot was shown them.
pub fn Day.reject(edit self, choice: Choice) {
  claim succeeds
    == (@airborne is none
      and @plan.fields.find_where(it => it.id == choice.field_id) is some(at)
      and (old self).strips(at) == choice.shown)
  claim if succeeds { @has_rejected(choice, old self) }
  claim if fails { identical(self, old self) }

  // The log, the readings, the cooling and so the drain all stay as they were.
  claim identical(self, Day { ..old self, reached: @reached, gaps: @gaps, rejections: @rejections })

  if @airborne is not none { fail Refusal.in_the_air }
  field = @plan.fields.find_where(it => it.id == choice.field_id) else fail Refusal.stale_rejection
  if @strips(field) != choice.shown { fail Refusal.stale_rejection }

  (first, end) = (choice.first, choice.end)
  set_coverage(edit @reached, edit @gaps, field, choice.shown.after_rejecting(first, end).coverage)
  @rejections.push(Rejection { field, first, end, flights_before: @flights.size })
}

// The chosen strips stop being covered, no others change, and the day has a record of it.
pub spec fn Day.has_rejected(self, choice: Choice, before: Day) -> Bool {
  field = before.plan.fields.find_where(it => it.id == choice.field_id) else return false
  noted = Rejection { field, first: choice.first, end: choice.end, flights_before: @flights.size }
  @plan == before.plan
    and @rejections == before.rejections + [noted]
    and choice.turns(before.strips(field), @strips(field))
    and every other, _ in @plan.fields { other == field or @strips(other) == before.strips(other) }
}

// Another tab may have changed the flight since the pilot was shown it.
pub fn Day.correct(edit self, fix: Correction) {
  claim succeeds == (@airborne is none and (old @flights).get(fix.position) == fix.shown)
  claim if succeeds { @has_corrected(fix, old self) }
  claim if fails or fix.finished == fix.shown.report.finished { identical(self, old self) }

  // The readings, the cooling and the rejections all stay as they were.
  claim identical(self, Day { ..old self, flights: @flights, reached: @reached, gaps: @gaps })

  // The harm: the pilot goes home without a strip that was only said to be flown.
  claim if succeeds {
    field = fix.shown.launch.field
    every strip in fix.shown.launch.first() + fix.finished..fix.shown.end() {
      if @strips(field).is_covered(strip) {
        @plan.strips(field).is_covered(strip) or any at, flown in old @flights {
          at != fix.position and flown.finished_strip(field, strip)
        }
      }
    }
  }

  if @airborne is not none { fail Refusal.in_the_air }
  if @flights.get(fix.position) != fix.shown { fail Refusal.stale_correction }
  if fix.finished == fix.shown.report.finished { return }

  field = fix.shown.launch.field
  before = @strips(field)
  @flights[fix.position] = fix.flight()
  photos = Photos {
    field,
    earlier: @plan.strips(field),
    flights: @flights,
    rejections: @rejections,
  }

  strips = fix.strips_after(before, photos)
  prove every a in 0..strips.count {
    photos.show_both(a, a)
        == were_flown_together(photos.earlier, @flights, @rejections, field, a, a)
      and photos.show_both(a, a + 1)
        == were_flown_together(photos.earlier, @flights, @rejections, field, a, a + 1)
  } by {
    photos_show_what_was_flown_together(photos, a, a)
    photos_show_what_was_flown_together(photos, a, a + 1)
  }

  set_coverage(edit @reached, edit @gaps, field, strips.coverage)
}

// The log has the correction, and no other field changes. A strip that was covered, or is added to
// the flight, is covered just if it has good photos that join any covered strip after it. The same
// goes for the flight's old last strip if it gets longer, and for one just below a covered strip,
// which may have been waiting to join up. No other becomes covered.
pub spec fn Day.has_corrected(self, fix: Correction, before: Day) -> Bool {
  (field, first) = (fix.shown.launch.field, fix.shown.launch.first())
  if not fix.turns(before.flights, @flights) or @packs != before.packs { return false }
  if fix.finished == fix.shown.report.finished {
    return every at, _ in @plan.fields { @strips(at) == before.strips(at) }
  }

  (earlier, was, now) = (@plan.strips(field), before.strips(field), @strips(field))
  (every other, _ in @plan.fields { other == field or @strips(other) == before.strips(other) })
    and every strip in 0..now.count {
      is_at_stake = was.is_covered(strip)
        or was.is_covered(strip + 1)
        or fix.shown.report.finished - 1 <= strip - first < fix.finished
      neighbor = if now.is_covered(strip + 1) { strip + 1 } else { strip }
      now.is_covered(strip)
        == (is_at_stake
          and were_flown_together(earlier, @flights, @rejections, field, strip, neighbor))
    }
}
