import ./helpers { fly, nine_o_clock, paddock, small_farm }
import ./plan { Field, Plan }

test "strips are marked by what was flown over them" {
  var today = Day(Plan { ..small_farm, fields: [paddock, paddock] }, nine_o_clock)
  fly(edit today, 0, 2, 78)
  fly(edit today, 1, 2, 78)
  expect marks(today, 0)[..5] == [:covered, :overlapped, :covered, :interrupted, :unflown]
  expect [0, 3].map(strip => marks(today, 1)[strip]) == [:unflown, :unflown]
}

test "an overlap is counted once" {
  var today =
    Day(Plan { ..small_farm, fields: [paddock, Field { ..paddock, width: 81 }] }, nine_o_clock)
  fly(edit today, 0, 3, 72)
  fly(edit today, 1, 3, 72)
  expect farm_tally(today) == Tally { covered: 5, strips: 23, hectares: 12.0 }
}
