// A day that's under way, and the clock that it goes by.
import json { Json }
import ./day { Day, Refusal }
import ./plan { Seconds }

// A real day counts its seconds from `midnight`. A rehearsal's clock moves only when it's told to.
pub type Timing = rehearsal | real(midnight: Moment)

// `last_step` names what was recorded last, for Undo to say what it took back.
pub data Outing { day: Day, timing: Timing, last_step: Text = "", is_over: Bool = false }
pub Outing is Json

pub fn Outing.is_rehearsal(self) -> Bool { @timing == :rehearsal }

// `lead` is how far a rehearsal has run on since the day was last saved.
pub fn Outing.time(self, wall_clock: Moment, lead: Seconds) -> Seconds {
  match @timing {
    :rehearsal => @day.now + lead
    :real(midnight) => wall_clock.seconds() - midnight.seconds()
  }
}

pub fn Outing.day_at(self, time: Seconds) -> Day {
  var later = @day
  later.advance_to(time)
  later
}

// Undo. A rehearsal goes back in time as well, since nothing was really flown.
pub fn Outing.go_back_to(edit self, earlier: Outing, wall_clock: Moment) {
  if earlier.timing != @timing { fail Refusal.another_day }
  if @is_rehearsal() {
    @day = earlier.day
  } else {
    @day.advance_to(@time(wall_clock, 0))
    @day.rewind(earlier.day)
  }

  @last_step = earlier.last_step
}
