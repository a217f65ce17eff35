// What the pilot is told when a number is refused.
import ./plan {
  Airspeed, Bays, Bearing, Minutes, Offset, Percent, Reserve, Side, Spacing, WindSpeed,
}

pub table Accepted | low: Int | high: Int {
  percent          | 0        | 100
  bearing          | 0        | 359
  side             | 10       | 3000
  offset           | -5000    | 5000
  spacing          | 5        | 200
  airspeed         | 3        | 30
  wind_speed       | 0        | 40
  reserve          | 5        | 60
  minutes          | 1        | 240
  bays             | 0        | 12
}

spec fn Accepted.has(self, number: Int) -> Bool { @low <= number <= @high }

// The pilot is told just the numbers that the plan takes.
pub proof fn agrees_with_the_plan(number: Int) {
  claim Accepted.percent.has(number) == (Percent.of(number) is not none)
  claim Accepted.bearing.has(number) == (Bearing.of(number) is not none)
  claim Accepted.side.has(number) == (Side.of(number) is not none)
  claim Accepted.offset.has(number) == (Offset.of(number) is not none)
  claim Accepted.spacing.has(number) == (Spacing.of(number) is not none)
  claim Accepted.airspeed.has(number) == (Airspeed.of(number) is not none)
  claim Accepted.wind_speed.has(number) == (WindSpeed.of(number) is not none)
  claim Accepted.reserve.has(number) == (Reserve.of(number) is not none)
  claim Accepted.minutes.has(number) == (Minutes.of(number) is not none)
  claim Accepted.bays.has(number) == (Bays.of(number) is not none)
}
