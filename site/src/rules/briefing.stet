// What the page advises and forecasts during a day. Both go by the time of day, so they're withheld
// while the device's clock has slipped.
import ./advice { Advice, Pick }
import ./day { Day }
import ./device_clock { Slip }
import ./forecast { Forecast }

// A flight that's in the air still has to be landed, so it keeps its advice.
pub fn advise(today: Day, slip: Slip?, pick: Pick?) -> Advice? {
  claim (result is none) == (slip is not none and today.airborne is none)

  // The harm: the pilot is told to take off by a clock that can't be trusted.
  claim if slip is not none and result is some(advised) { advised.step is not :fly(_) }

  if slip is not none and today.airborne is none { return none }
  advice.advise(today, pick: pick)
}

pub fn look_ahead(today: Day, slip: Slip?) -> Forecast? {
  if slip is none { forecast.forecast(today) } else { none }
}
