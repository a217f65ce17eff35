// Ten minutes on a twenty-minute battery is rated at 50%.
fn half_flight(battery: Size, used: Percent) -> Sample {
  Sample { battery, minutes: 20, time: 600, used }
}

test "a cost is rounded up" {
  expect Pace { minutes: 20, drain: 100 }.cost(600) == 50
  expect Pace { minutes: 20, drain: 100 }.cost(601) == 51
  expect Pace { minutes: 20, drain: 120 }.cost(600) == 60
}

test "a battery that hasn't flown goes by the others" {
  expect learned_drain([], [], 0) == 100
  expect learned_drain([], [half_flight(0, 60), half_flight(1, 50)], 2) == 110
}

test "a tired battery keeps its own drain, after the average has forgotten it" {
  samples = [half_flight(0, 70), half_flight(1, 50), half_flight(2, 50), half_flight(1, 50)]
  expect learned_drain([], samples, 0) == 140
  expect learned_drain([], samples, 1) == 100
}

test "a good battery is marked down when the latest flights are heavy" {
  expect learned_drain([], [half_flight(0, 50), half_flight(1, 65)], 0) == 115
}

test "a reading that's too good to be true gains only a little" {
  expect learned_drain([], [half_flight(0, 48)], 0) == 96
  expect learned_drain([], [half_flight(0, 0)], 0) == 90
  expect learned_drain([], [half_flight(0, 70), half_flight(1, 0)], 2) == 115
}

test "a hop says nothing, unless the battery sagged" {
  hop = Sample { battery: 0, minutes: 20, time: 100, used: 9 }
  expect not hop.is_telling()
  expect Sample { ..hop, used: 10 }.is_telling() and Sample { ..hop, time: 120 }.is_telling()
}
