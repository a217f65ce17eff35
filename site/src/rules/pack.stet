// Where one of the plan's batteries is during the day, and how it's doing.
import ./plan { Gear, Percent, Seconds }

pub type Place = shelf | aircraft | charger(since: Seconds) | set_aside

// `charge` is the pilot's last reading, and never a guess. It's 0 if the battery may have flown
// since.
pub data Pack { charge: Percent, place: Place, cool_at: Seconds }

pub fn Pack.is_charging(self) -> Bool { @place is :charger(_) }

// Whether it's on the shelf and has cooled.
pub fn Pack.is_rested(self, now: Seconds) -> Bool { @place == :shelf and @cool_at <= now }

// When it should be full, if it's on charge.
pub fn Pack.full_at(self, gear: Gear) -> Seconds? { @charged_at(gear, 100) }

// When it should first read `level`, if it's on charge.
pub fn Pack.charged_at(self, gear: Gear, level: Percent) -> Seconds? {
  :charger(since) = @place else return none
  since + ((level - @charge) * gear.charging_time()).ceil_div(100)
}

// What it should read by now, if the charger fills it at an even rate.
pub fn Pack.likely_charge(self, gear: Gear, now: Seconds) -> Percent {
  :charger(since) = @place else return @charge
  min(@charge + max(now - since, 0) * 100 / gear.charging_time(), 100)
}

// A battery that turns out to be warmer than was thought has been in the aircraft since. So its
// reading is out of date, and it can't have stayed on the charger.
pub fn Pack.keep_warm_until(edit self, time: Seconds) {
  if time <= @cool_at { return }
  @cool_at = time
  if @place != :aircraft { @charge = 0 }
  if @place is :charger(since) and since < @cool_at { @place = :shelf }
}

// Undo has put it back as it was, from how it's been `lately`. But if it has flown in between, it's
// warmer, off the charger and counted as empty.
pub spec fn Pack.is_no_cooler_copy_of(self, was: Pack, lately: Pack) -> Bool {
  has_flown = was.place != :aircraft and (lately.place == :aircraft or @cool_at > was.cool_at)
  is_too_warm = was.place is :charger(since) and since < @cool_at
  @charge == (if has_flown { 0 } else { was.charge })
    and @cool_at >= was.cool_at
    and @place == (if is_too_warm { :shelf } else { was.place })
}
