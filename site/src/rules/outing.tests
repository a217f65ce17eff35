import ./helpers { in_utc, nine_o_clock, small_farm }

const midnight = Moment.from_seconds(1_800_000_000)

fn at(time: Duration) -> DeviceClock { in_utc(midnight + time) }

fn real_day() -> Outing {
  Outing { day: Day(small_farm, nine_o_clock), timing: :real(midnight) }
}

fn Outing.launch_at(edit self, time: Duration) -> Outing {
  @record(:launch(@day.offer(0, 0) else panic("no offer")), at(time))
}

const landing = Deed.land(Report { finished: 4, charge_left: 66, is_typical: true })

test "a real day can't be skipped through, or played out" {
  var outing = real_day()
  deed = each(Deed.skip_to(12 * 3600), :play_out)
  expect outing.record(deed, at(9h)) fails Refusal.not_a_rehearsal
  expect outing == real_day()
}

test "a landing that's undone and entered again cools from the second entry" {
  var outing = real_day()
  _ = outing.launch_at(9h)
  in_the_air = outing.record(landing, at(9h + 10m))
  outing.go_back_to(in_the_air, at(9h + 12m))
  expect outing.day.airborne is not none and outing.last_step == "the launch"

  _ = outing.record(landing, at(9h + 13m))
  expect outing.record(:put_on_charge(0), at(9h + 28m - 1s)) fails Refusal.still_warm
  _ = outing.record(:put_on_charge(0), at(9h + 28m))
}

test "setting the device's clock back, and then undoing a flight, doesn't cool its battery" {
  var outing = real_day()
  on_the_ground = outing.launch_at(9h)
  in_the_air = outing.record(landing, at(9h + 10m))
  for earlier in [in_the_air, on_the_ground] { outing.go_back_to(earlier, at(8h)) }
  expect outing.day.flights == [] and outing.day.packs[0].cool_at == nine_o_clock + 25 * 60
}

test "Undo can't bring in another day" {
  var outing = real_day()
  rehearsal = Outing { ..outing, timing: :rehearsal }
  expect outing.go_back_to(rehearsal, at(9h)) fails Refusal.another_day
}
