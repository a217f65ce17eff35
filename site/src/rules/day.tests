import ./helpers { begun_farm, fly, has_covered_first, nine_o_clock, small_farm }
import ./plan { Bearing, Wind }

// The first and the last strip on offer, as the pilot numbers them.
fn Day.offered_strips(self, battery: Size) -> (Int, Int)? {
  launch = try @offer(0, battery)
  (launch.first() + 1, launch.sortie.end())
}

test "the next flight begins on the last strip of the one before" {
  var today = Day(small_farm, nine_o_clock)

  // Twelve strips take 5% out, 69% over the field and 9% home, which is 3% too much.
  expect today.offered_strips(0) == (1, 11)
  fly(edit today, 0, 11, 25)
  expect has_covered_first(today, 11) and today.offered_strips(1) == (11, 20)
}

test "the charge for turning back is that for the worst point of the whole flight" {
  var today = Day(small_farm, nine_o_clock)
  fly(edit today, 0, 11, 25)

  // The far end of strip 20 is 1,178 m out, so it's 118 + 45 seconds from home, which is 13% at
  // the first flight's drain of 95. That of strip 11, where the flight begins, is only 12%.
  expect today.turn_back_charge(today.offer(0, 1) else panic("no offer")) == 20 + 13
}

test "whatever wind is entered in mid-flight, the charge for turning back gets home in it" (
  speed: u8,
  from: Bearing,
) {
  var today = Day(small_farm, nine_o_clock)
  launch = today.offer(0, 0) else panic("no offer")
  today.launch(launch)
  wind = Wind { speed: speed % 7, from }
  today.set_weather(Weather { ..small_farm.weather, wind })

  charge = today.turn_back_charge(launch) else panic("the wind is within the limit")
  course = Course { ..launch.sortie.course, air: route.Air { airspeed: 10, wind } }
  for count in 0..=launch.sortie.count { expect (charge - 20) * 12 >= course.route(count).home }
}

test "a strip that was interrupted isn't covered, and is flown again" {
  var today = Day(small_farm, nine_o_clock)
  fly(edit today, 0, 4, 66)

  // From strip 4, eleven strips would take 6% out, 64% over the field and 13% home.
  expect has_covered_first(today, 4) and today.offered_strips(1) == (4, 13)
}

test "a flight that's interrupted on its overlap leaves the coverage as it was" {
  var today = Day(small_farm, nine_o_clock)
  fly(edit today, 0, 4, 66)
  fly(edit today, 1, 0, 92)
  expect has_covered_first(today, 4) and today.strips(0).run_starts() == [3]
}

test "a flight takes the lowest run, from its first strip, and stays within it" {
  (reached, rejected, offered) = each<(Size, List<Size>, (Int, Int))>(
    (11, [5, 6, 7], (4, 8)),
    (11, [3, 6], (2, 7)),
    (11, [3, 7], (2, 4)),
    (11, [1], (1, 2)),
    (11, [8], (7, 9)),
    (11, [9], (8, 17)),
    (20, [20], (19, 20)),
  )

  expect Day(begun_farm(reached, rejected), nine_o_clock).offered_strips(0) == offered
}

test "a flight goes no further than the strips that it covers need" {
  var today = Day(begun_farm(11, [5, 6, 7]), nine_o_clock)

  // Strips 4 to 7 would fit, but 7 wouldn't join up with 8.
  today.take_reading(0, 60)
  expect today.offered_strips(0) == (4, 6)
}

test "a battery that can add nothing to a run is offered the next" {
  var today = Day(begun_farm(11, [5]), nine_o_clock)
  today.take_reading(0, 55)
  today.take_reading(1, 54)
  expect today.offered_strips(0) == (4, 6) and today.offered_strips(1) == (11, 12)
}

test "a flight that's interrupted on the far side of a gap leaves the gap's last strip uncovered" {
  var today = Day(begun_farm(11, [5, 6, 7]), nine_o_clock)
  fly(edit today, 0, 4, 65)
  expect today.strips(0).covered() == [0, 1, 2, 3, 4, 5, 7, 8, 9, 10]
  expect today.offered_strips(1) == (6, 8)
}

test "a heavy flight shortens the next one" {
  var today = Day(small_farm, nine_o_clock)

  // Four strips are 404 seconds, which are rated at 34%.
  fly(edit today, 0, 4, 50)
  expect today.pace(1).drain == 149 and today.offered_strips(1) == (4, 9)
}

test "a heavy flight late in the day shortens the next one too" {
  var today = Day(small_farm, nine_o_clock)
  for battery in [0, 1, 0, 1, 0] {
    // The first four flights are lighter than rated.
    fly(edit today, battery, 2, if today.flights.size < 4 { 80 } else { 50 })
    today.take_reading(battery, 100)
    today.advance_to(today.now + 900)
  }

  // Strips 5 and 6 took 64 seconds out, 129 over the field and 82 home, which are rated at 23%.
  // The other battery goes by the average of that flight's 219 and two of 90.
  expect [0, 1].map(battery => today.offer(0, battery)?.sortie.limits.pace.drain) == [219, 133]
}

test "a flight that finished no strip counts only if it used more than a whole one takes" {
  // Out, along the first strip and home is 255 seconds, which is rated at 22%.
  for (used, drain) in [(5, 100), (22, 100), (34, 160)] {
    var today = Day(small_farm, nine_o_clock)
    fly(edit today, 0, 0, 100 - used)
    expect today.pace(0).drain == drain
  }
}

test "a flight that wasn't typical doesn't change the estimates" {
  var today = Day(small_farm, nine_o_clock)
  today.launch(today.offer(0, 0) else panic("no offer"))
  today.land(Report { finished: 4, charge_left: 30, is_typical: false })
  expect today.pace(0).drain == 100
}

test "nothing is offered that would only fly the overlap, or for a finished field" {
  var today = Day(small_farm, nine_o_clock)
  fly(edit today, 0, 11, 25)
  expect today.sortie(0, Limits { ..today.limits(1), charge: 45 }) is none
  expect today.sortie(0, Limits { ..today.limits(1), charge: 47 })?.count == 2
  fly(edit today, 1, 10, 25)
  expect today.sortie(0, Limits { ..today.limits(1), charge: 100 }) is none
}

test "nothing is offered before the light, in too much wind, or on a warm battery" {
  expect Day(small_farm, nine_o_clock - 1).offer(0, 0) is none

  var today = Day(small_farm, nine_o_clock)
  fly(edit today, 0, 1, 80)
  expect today.offer(0, 0) is none and today.offer(0, 1) is not none
  today.set_weather(Weather { ..small_farm.weather, wind: Wind { speed: 7, from: 0 } })
  expect today.offer(0, 1) is none
}

test "an offer that the light has overtaken can't be launched" {
  var today = Day(small_farm, 15 * 3600 - 1000)
  shown = today.offer(0, 0) else panic("no offer")
  today.advance_to(today.now + 200)
  expect today.launch(shown) fails Refusal.not_offered
}

test "a flight can't be launched or landed twice, or report the impossible" {
  var today = Day(small_farm, nine_o_clock)
  shown = today.offer(0, 0) else panic("no offer")
  report = Report { finished: 11, charge_left: 25, is_typical: true }
  today.launch(shown)
  expect today.launch(shown) fails Refusal.not_offered
  expect today.land(Report { ..report, finished: 12 }) fails Refusal.impossible_report
  today.land(report)
  expect today.land(report) fails Refusal.not_flying
}

test "a saved day reads back, unless it claims a strip that nobody flew" {
  var today = Day(small_farm, nine_o_clock)
  fly(edit today, 0, 4, 66)
  saved = json.encode(today)
  expect json.try_decode<Day>(saved) == today
  expect json.try_decode<Day>(saved.replace(`"covered":[4]`, `"covered":[5]`)) is none
}

test "a battery goes on charge only once it has cooled" {
  var today = Day(small_farm, nine_o_clock)
  today.launch(today.offer(0, 0) else panic("no offer"))
  expect today.put_on_charge(0) fails Refusal.not_on_shelf
  today.advance_to(nine_o_clock + 600)
  today.land(Report { finished: 4, charge_left: 60, is_typical: true })
  today.advance_to(nine_o_clock + 600 + 899)
  expect today.put_on_charge(0) fails Refusal.still_warm
  today.advance_to(nine_o_clock + 600 + 900)
  today.put_on_charge(0)
  expect today.put_on_charge(1) fails Refusal.no_free_bay
}

test "a new reading, or being set aside, doesn't cool a battery" {
  var today = Day(small_farm, nine_o_clock)
  fly(edit today, 0, 4, 60)
  today.take_reading(0, 55)
  today.set_aside(0)
  today.take_reading(0, 55)
  expect today.put_on_charge(0) fails Refusal.still_warm
}

test "a battery fills at an even rate, and flies on what it reads afterward" {
  var today = Day(small_farm, nine_o_clock)
  today.take_reading(0, 40)
  today.put_on_charge(0)
  expect today.packs[0].full_at(small_farm.gear) == nine_o_clock + 30 * 60
  today.advance_to(nine_o_clock + 15 * 60)
  expect today.packs[0].likely_charge(small_farm.gear, today.now) == 70
  expect today.offer(0, 0) is none
  today.take_reading(0, 43)
  expect today.offered_strips(0) == (1, 2)
  expect today.charges == [Charge { battery: 0, from: nine_o_clock, until: today.now }]
}

test "a battery that's set aside neither flies nor charges" {
  var today = Day(small_farm, nine_o_clock)
  today.take_reading(0, 90)
  today.set_aside(0)
  expect today.offer(0, 0) is none
  expect today.put_on_charge(0) fails Refusal.not_on_shelf
}

test "going back past a flight leaves its battery warm, unread and off the charger" {
  var today = Day(small_farm, nine_o_clock)
  today.take_reading(0, 40)
  today.put_on_charge(0)
  while_charging = copy today
  today.advance_to(nine_o_clock + 1800)
  today.take_reading(0, 100)
  fly(edit today, 0, 4, 66)

  today.rewind(while_charging)
  expect today.flights == [] and has_covered_first(today, 0) and today.now == nine_o_clock + 2400
  expect today.packs[0] == Pack { charge: 0, place: :shelf, cool_at: today.now + 900 }
  expect today.packs[1] == while_charging.packs[1]
}

test "going back past an unplugging, or a change of weather, restores the day as it was" {
  var today = Day(small_farm, nine_o_clock)
  today.put_on_charge(0)
  today.launch(today.offer(0, 1) else panic("no offer"))
  before = copy today
  today.take_reading(0, 100)
  today.set_weather(Weather { ..small_farm.weather, wind: Wind { speed: 7, from: 0 } })
  today.rewind(before)
  expect today == before
  expect today.rewind(Day(Plan { ..small_farm, fields: [] }, 0)) fails Refusal.another_day
}
