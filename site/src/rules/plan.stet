// What the pilot enters before the day begins.
import format { Flat }
import json { Json }
import ./strips { Coverage, Strips }

// A length of time, or a time of day counted from midnight.
pub type Seconds = Int

pub type Percent = Int where 0 <= it <= 100, "A charge is from 0 to 100%."
pub type Bearing = Int where 0 <= it <= 359, "A bearing is from 0 to 359°."
pub type Side = Int where 10 <= it <= 3000, "A field's side is from 10 to 3,000 m."
pub type Offset = Int where -5000 <= it <= 5000, "A field is within 5,000 m of the pad."
pub type Spacing = Int where 5 <= it <= 200, "Strips are from 5 to 200 m apart."
pub type Airspeed = Int where 3 <= it <= 30, "The airspeed is from 3 to 30 m/s."
pub type WindSpeed = Int where 0 <= it <= 40, "The wind is from 0 to 40 m/s."
pub type Reserve = Int where 5 <= it <= 60, "The reserve is from 5 to 60%."
pub type Minutes = Int where 1 <= it <= 240, "That has to be from 1 to 240 minutes."
pub type Bays = Int where 0 <= it <= 12, "A charger has from 0 to 12 bays."
pub type MinuteOfDay = Int where 0 <= it < 24 * 60

// A rectangle whose strips run along its length, at the bearing `heading`. Its middle is `east` and
// `north` meters from the pad.
pub data Field {
  key id: Int,
  name: Text,
  length: Side,
  width: Side,
  heading: Bearing,
  east: Offset,
  north: Offset,
  earlier: Earlier? = none,
}

// All that decides where a field's strips lie in it.
pub data Layout { length: Side, width: Side, heading: Bearing, strips: Size }

// A field's coverage after the earlier days, and how its strips were laid out then.
pub data Earlier { coverage: Flat<Coverage>, layout: Layout }
  where coverage.value.reached <= layout.strips

pub Earlier is Json

// `minutes` is how long the pilot expects it to fly, from full to empty. Its last flight on an
// earlier day was over by `landed_at`, and the cooling time that was set then ran until `cool_at`.
// Both are in seconds since 1970.
pub data Battery {
  key id: Int,
  name: Text,
  minutes: Minutes,
  charge: Percent,
  cool_at: Int = 0,
  landed_at: Int = 0,
}

pub data Gear {
  airspeed: Airspeed,
  spacing: Spacing,
  reserve: Reserve,
  cooling_minutes: Minutes,
  charging_minutes: Minutes,
  bays: Bays,
}

pub data Wind { speed: WindSpeed, from: Bearing }
pub data Light { from: MinuteOfDay, until: MinuteOfDay } where from < until
pub data Weather { wind: Wind, light: Light }

// A flight of an earlier day that counts toward the drain. It has no drain of its own, since it's
// measured against whatever its battery's flying time is now.
pub data PastFlight { battery_id: Int, time: Seconds, used: Percent } where time > 0

// The fields are flown in the order that they're listed, and the past flights are oldest first.
// `departed` has each battery that has left the plan, which may still be warm.
pub data Plan {
  fields: List<Field>,
  batteries: List<Battery>,
  gear: Gear,
  weather: Weather,
  past_flights: List<PastFlight> = [],
  departed: List<Battery> = [],
}

pub Plan is Json

// The strips share the width evenly, so they're never further apart than `spacing`.
pub fn Field.strip_count(self, spacing: Spacing) -> Size {
  claim result * spacing >= @width and (result - 1) * spacing < @width

  (@width + spacing - 1) / spacing
}

pub fn Field.layout(self, spacing: Spacing) -> Layout {
  claim result.length == @length and result.width == @width and result.heading == @heading
  claim result.strips == @strip_count(spacing)

  Layout { length: @length, width: @width, heading: @heading, strips: @strip_count(spacing) }
}

// Strips that have since been laid out differently aren't the ones that were flown.
pub fn Field.strips(self, spacing: Spacing) -> Strips {
  spec layout = Layout {
    length: @length,
    width: @width,
    heading: @heading,
    strips: @strip_count(spacing),
  }

  claim result.count == layout.strips
  claim if @earlier is some(it) and it.layout == layout {
    result.coverage == it.coverage.value
  } else {
    result.coverage.reached == 0
  }

  count = @strip_count(spacing)
  if @earlier is some(it) and it.layout == @layout(spacing) {
    return Strips { count, coverage: it.coverage.value }
  }

  Strips { count }
}

// What the plan keeps of a field's strips, which `Field.strips` gives back.
pub fn Field.earlier_from(self, strips: Strips, spacing: Spacing) -> Earlier {
  Earlier { coverage: Flat(strips.coverage), layout: @layout(spacing) }
}

pub fn Field.hectares(self) -> F64 { F64(@length * @width) / 10_000.0 }

// A longer cooling time applies to a battery that has already landed, and a shorter one doesn't.
pub fn Battery.warm_until(self, gear: Gear) -> Int {
  max(@cool_at, @landed_at + gear.cooling_time())
}

// Whatever the cooling time is set to, it's cool no sooner than the other.
pub spec fn Battery.is_as_warm_as(self, other: Battery) -> Bool {
  @cool_at >= other.cool_at and @landed_at >= other.landed_at
}

pub fn Gear.cooling_time(self) -> Seconds { @cooling_minutes * 60 }

pub fn Gear.charging_time(self) -> Seconds { @charging_minutes * 60 }

pub fn Light.start(self) -> Seconds { @from * 60 }

pub fn Light.end(self) -> Seconds { @until * 60 }

pub fn Plan.strip_count(self, field: Size) -> Size { @fields[field].strip_count(@gear.spacing) }

pub fn Plan.strips(self, field: Size) -> Strips { @fields[field].strips(@gear.spacing) }
