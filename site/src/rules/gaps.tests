// Flies, rejects and corrects over several days, and compares the coverage and every offer with a
// notebook that's kept by the pilot's own rules.
import json
import ./advice
import ./correction { Correction }
import ./flight { Report }
import ./helpers { paddock }
import ./pilot { Pilot, all_day }
import ./plan { Field, Plan }
import ./rejection { Choice }
import ./route { Air, Course }
import ./saved { Saved }
import ./strips { Strips }

type Which = Int where 0 <= it <= 1

// A flight that's cut short finishes `strips` of them, and any other finishes all.
data Trip { field: Which, charge: u8, is_cut_short: Bool, strips: u8 }
data Range { field: Which, first: u8, more: u8 }

// A correction makes the flight `strips` long, or else one strip shorter than it was.
data Fix { flight: u8, is_one_less: Bool, strips: u8 }
type Edit = nothing | reject(Range) | rehearse(Range, Trip) | start_over

type Move =
  | fly(Trip)
  | reject_and_fly(Range, Trip)
  | reject(Range)
  | correct(Fix)
  | fly_and_correct(Trip, Fix, Fix)
  | undo
  | next_day(Edit)

// `passes` has the flights that finished the strip, and `photos` those since it was last rejected,
// which was before the flight `good_from`.
data Noted {
  is_covered: Bool = false,
  is_rejected: Bool = false,
  passes: List<Int> = [],
  photos: List<Int> = [],
  good_from: Int = 0,
}

const blank: List<List<Noted>> = [List.filled(20, Noted {}), List.filled(9, Noted {})]

// The notebook has a note for each strip of each field.
data Trial { pilot: Pilot<List<List<Noted>>> }

// The ids differ from the positions, so that a slip between the two would show.
const farm = Plan {
  ..all_day,
  fields: [paddock, Field { ..paddock, id: 0, name: "Orchard", width: 360, east: -200 }],
}

fn is_uncovered(notes: [Noted], strip: Int) -> Bool {
  0 <= strip < notes.size and not notes[strip].is_covered
}

// Each run's first strip and its last.
fn runs(notes: [Noted]) -> List<(Size, Size)> {
  var found = List<(Size, Size)>()
  for strip in 0..notes.size {
    if not [strip - 1, strip, strip + 1].any(it => is_uncovered(notes, it)) { continue }
    if found.last()?.1 == strip - 1 {
      found[found.size - 1].1 = strip
    } else {
      found.push((strip, strip))
    }
  }

  found
}

fn after_flight(before: [Noted], first: Size, count: Size, flight: Int) -> List<Noted> {
  var notes: List<Noted> = before
  for strip in first..first + count {
    notes[strip].passes.push(flight)
    notes[strip].photos.push(flight)
    is_next_covered = before.get(strip + 1)?.is_covered else false
    if not is_next_covered or strip + 1 < first + count {
      notes[strip].is_covered = true
      notes[strip].is_rejected = false
    }
  }

  notes
}

// The flight was said to stop before the strip `said`, and really stopped before `end`.
fn after_correction(before: [Noted], said: Size, end: Size, flight: Int) -> List<Noted> {
  var notes: List<Noted> = before
  for strip in min(said, end)..said {
    notes[strip].passes.retain(it => it != flight)
    notes[strip].photos.retain(it => it != flight)
  }

  for strip in min(said, end)..end {
    notes[strip].passes.push(flight)
    if flight >= notes[strip].good_from { notes[strip].photos.push(flight) }
  }

  for strip in reverse 0..notes.size {
    (photos, next) = (copy notes[strip].photos, copy notes.get(strip + 1) else Noted {})
    joins = not next.is_covered or photos.any(it => next.photos.has(it))
    was_held_back = before.get(strip + 1)?.is_covered == true or said - 1 <= strip < end
    is_covered = not photos.is_empty() and joins and (before[strip].is_covered or was_held_back)
    notes[strip].is_covered = is_covered
    notes[strip].is_rejected = not is_covered and notes[strip..].any(it => not it.passes.is_empty())
  }

  notes
}

fn newly_covered(notes: [Noted], first: Size, count: Size) -> Int {
  after_flight(notes, first, count, 0).count(it => it.is_covered) - notes.count(it => it.is_covered)
}

// The first strip and the count. No flight here counts toward the drain, so 1% is 12 seconds.
fn expected_offer(notes: [Noted], field: Which, charge: Int) -> (Size, Size)? {
  air = Air { airspeed: 10, wind: farm.weather.wind }
  for (first, last) in runs(notes) {
    course = Course { field: farm.fields[field], spacing: 40, first, air }
    var best: Size = 0
    for count in 1..=last - first + 1 {
      route = course.route(count)
      if [route.out, route.strips, route.home].sum(it => it.ceil_div(12)) + 20 > charge { break }
      if newly_covered(notes, first, count) > newly_covered(notes, first, best) { best = count }
    }

    if best > 0 { return (first, best) }
  }

  none
}

// What the notebook calls the flight at a position in today's log.
fn Trial.flight(self, position: Size) -> Int { @pilot.day * 100 + position }

fn Trial.fly(edit self, trip: Trip) {
  charge = 100 - trip.charge % 64
  @pilot.wait(15m)
  @pilot.give_reading(0, charge)
  (today, notes) = (@pilot.today(), copy @pilot.notes[trip.field])
  offered = today.offer(trip.field, 0)
  expect offered.map(it => (it.first(), it.sortie.count))
    == expected_offer(notes, trip.field, charge)

  launch = offered else return
  (first, count) = (launch.first(), launch.sortie.count)
  expect today.strips(trip.field).gain(first, first + count) == newly_covered(notes, first, count)

  finished = if trip.is_cut_short { trip.strips % count } else { count }
  @pilot.record(:launch(launch))
  @pilot.record(:land(Report { finished, charge_left: 20, is_typical: false }))
  @pilot.notes[trip.field] = after_flight(notes, first, finished, @flight(today.flights.size))
}

fn Trial.correct(edit self, fix: Fix) {
  before = @pilot.today()
  if before.flights.is_empty() { return }

  position = fix.flight % before.flights.size
  shown = before.flights[position]
  said = shown.report.finished
  finished = if fix.is_one_less {
    max(said - 1, 0)
  } else {
    fix.strips % (shown.launch.sortie.count + 1)
  }

  @pilot.record(:correct(Correction { position, shown, finished }))

  var log = before.flights
  log[position].report.finished = finished
  expect @pilot.today().flights == log and @pilot.today().packs == before.packs

  if finished == said { return }
  (field, first) = (shown.launch.field, shown.launch.first())
  @pilot.notes[field] =
    after_correction(@pilot.notes[field], first + said, first + finished, @flight(position))
}

// The range may be backward, or run off either side of the field.
fn numbers(range: Range) -> (Int, Int) {
  first = Int(range.first) % (blank[range.field].size + 1)
  (first, first + [0, 1, 2, 0, 5, -1][range.more % 6])
}

fn Trial.choose(self, range: Range, shown: Strips) -> Choice? {
  ((first, last), notes) = (numbers(range), @pilot.notes[range.field])
  is_fair = 1 <= first <= last <= notes.size and notes[first - 1..last].any(it => it.is_covered)
  choice = rejection.choose(farm.fields[range.field].id, shown, first, last) catch _ {
    expect not is_fair
    return none
  }

  expect is_fair
  choice
}

fn Trial.strike_out(edit self, range: Range) {
  (first, last) = numbers(range)
  good_from = @flight(@pilot.saved.outing?.day.flights.size else 0)
  for strip in first - 1..last {
    was = copy @pilot.notes[range.field][strip]
    is_rejected = was.is_covered or was.is_rejected
    @pilot.notes[range.field][strip] = Noted { is_rejected, passes: was.passes, good_from }
  }
}

fn Trial.reject(edit self, range: Range) {
  before = @pilot.today()
  @pilot.record(:reject(@choose(range, before.strips(range.field)) else return))
  @strike_out(range)
  expect @pilot.today().flights == before.flights and @pilot.today().packs == before.packs
}

fn Trial.change_plan(edit self, change: Edit) {
  match change {
    :nothing => {}
    :reject(range) => {
      @pilot.saved.reject_in_plan(@choose(range, @pilot.saved.plan.strips(range.field)) else return)
      @strike_out(range)
    }
    :rehearse(range, trip) => {
      real = copy @pilot.notes
      @pilot.begin_rehearsal()
      @make(:reject_and_fly(range, trip))
      @pilot.put_away()
      @pilot.notes = real
    }
    :start_over => {
      @pilot.saved.change_plan(plan => for edit field in plan.fields { field.earlier = none })
      @pilot.notes = blank
    }
  }
}

fn Trial.make(edit self, move: Move) {
  match move {
    :fly(trip) => @fly(trip)
    :reject_and_fly(range, trip) => {
      @make(:reject(range))
      @fly(Trip { ..trip, field: range.field })
    }
    :reject(range) => @reject(range)
    :correct(fix) => @correct(fix)
    :fly_and_correct(trip, first, second) => {
      for step in [Move.fly(trip), :correct(first), :correct(second)] { @make(step) }
    }
    :undo => @pilot.undo_to_the_ground()
    :next_day(change) => {
      @pilot.end_day()

      // Of an earlier day's strips, only those that it covered count.
      for edit notes in @pilot.notes {
        for edit noted in notes {
          if not noted.is_covered { noted.photos.clear() }
        }
      }

      @change_plan(change)
      @pilot.begin_day()
    }
  }

  @check()
}

fn Trial.check(self) {
  for field, notes in @pilot.notes {
    strips = @pilot.today().strips(field)
    for strip, noted in notes {
      expect strips.is_covered(strip) == noted.is_covered
      expect strips.is_gap(strip) == noted.is_rejected

      // The harm: a covered strip has no good photos, or they don't join its neighbor's.
      if not strips.is_covered(strip) { continue }
      expect not noted.photos.is_empty()
      if strips.is_covered(strip + 1) {
        expect noted.photos.any(it => notes[strip + 1].photos.has(it))
      }
    }
  }

  expect (advice.advise(@pilot.today()).step == :hold(:finished))
    == @pilot.notes.all(notes => notes.all(it => it.is_covered))
}

test "whatever is flown, rejected, corrected or undone, coverage and offers agree with a notebook" (
  moves: [Move; 40],
) {
  set_time_limit(120s)
  var trial = Trial { pilot: pilot.start(farm, blank) }
  for move in moves {
    trial.make(move)
    expect json.try_decode<Saved>(json.encode(trial.pilot.saved)) == trial.pilot.saved
  }
}
