// How times, strips and the like are written on the page.
import ./rules/flight { Flight, Launch }
import ./rules/pace { rated_drain }
import ./rules/plan { Bearing, Seconds, Wind }
import ./rules/strips { Strips }

pub fn clock(time: Seconds) -> Text {
  minute = time.floor_div(60).floor_mod(24 * 60)
  "{(minute / 60).zero_pad(2)}:{(minute % 60).zero_pad(2)}"
}

// Rounded up, so that a wait is never shown as shorter than it is.
pub fn duration(time: Seconds) -> Text {
  minutes = time.ceil_div(60)
  if minutes < 60 { "{minutes} min" } else { "{minutes / 60} h {minutes % 60} min" }
}

// Rounded up too, so that the aircraft isn't still out at the time that's shown.
pub fn home_by(launch: Launch) -> Text { clock(launch.due_at().ceil_div(60) * 60) }

// The rules count strips from 0, and the pilot counts them from 1.
pub fn strip_range(first: Int, count: Int) -> Text {
  if count == 1 { "{first + 1}" } else { "{first + 1}–{first + count}" }
}

// Strips that are in order, as in "5–7, 12–20".
pub fn strip_list(listed: [Size]) -> Text {
  var ranges = List<Text>(), start = 0
  for at, strip in listed {
    if listed.get(at + 1) == strip + 1 { continue }
    ranges.push(strip_range(listed[start], at + 1 - start))
    start = at + 1
  }

  if ranges.is_empty() { "none" } else { ranges.join(", ") }
}

pub fn named_strips(listed: [Size]) -> Text {
  "{if listed.size == 1 { "strip" } else { "strips" }} {strip_list(listed)}"
}

pub fn strips_left(field: Strips) -> Text { "Strips left: {strip_list(field.left())}" }

pub fn unjoined(strip: Size) -> Text {
  "Strip {strip + 1} was flown in full but isn't covered: its photos join up only if the same "
    + "flight finishes strip {strip + 2}."
}

pub fn mission(launch: Launch) -> Text {
  noun = if launch.sortie.count == 1 { "strip" } else { "strips" }
  "{launch.sortie.course.field.name}, {noun} {strip_range(launch.first(), launch.sortie.count)}"
}

// The strips that a flight finished.
pub fn finished(flown: Flight) -> Text {
  count = flown.report.finished
  range = if count == 0 { "none" } else { strip_range(flown.launch.first(), count) }
  if flown.is_cut_short() { "{range}, landed early" } else { range }
}

pub fn strips(count: Int) -> Text { count.with_noun("strip", "strips") }

pub fn drain(percent: Int) -> Text {
  extra = percent - rated_drain
  if extra == 0 { return "the same drain as rated" }
  "{extra.abs()}% {if extra > 0 { "more" } else { "less" }} drain than rated"
}

pub fn whole_number(low: Int, high: Int) -> Text {
  "It has to be a whole number from {low.with_commas()} to {high.with_commas()}."
}

pub fn hectares(area: F64) -> Text { "{area.to_fixed(1)} ha" }

pub fn compass(bearing: Bearing) -> Text {
  ["N", "NE", "E", "SE", "S", "SW", "W", "NW"][(bearing + 22) / 45 % 8]
}

pub fn wind(blowing: Wind) -> Text {
  if blowing.speed == 0 { "calm" } else { "{blowing.speed} m/s from {compass(blowing.from)}" }
}

expect [0, 9 * 3600 + 5 * 60 + 59, 25 * 3600].map(clock) == ["00:00", "09:05", "01:00"]
expect [0, 1, 3540, 3541].map(duration) == ["0 min", "1 min", "59 min", "1 h 0 min"]
expect (strip_range(0, 1), strip_range(10, 3)) == ("1", "11–13")
expect (strip_list([]), strip_list([0, 2, 3, 4, 6])) == ("none", "1, 3–5, 7")
expect (compass(22), compass(23), compass(250), compass(338)) == ("N", "NE", "W", "N")

expect [99, 100, 140].map(drain)
  == ["1% less drain than rated", "the same drain as rated", "40% more drain than rated"]
