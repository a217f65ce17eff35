import ./helpers { begun_farm, fly, nine_o_clock, paddock, reject, small_farm }
import ./plan { Field, Plan }

test "strips are marked by what was flown over them" {
  var today = Day(Plan { ..small_farm, fields: [paddock, paddock] }, nine_o_clock)
  fly(edit today, 0, 2, 78)
  fly(edit today, 1, 2, 78)
  expect marks(today, 0)[..5] == [:covered, :overlapped, :covered, :interrupted, :unflown]
  expect [0, 3].map(strip => marks(today, 1)[strip]) == [:unflown, :unflown]
}

test "an overlap is counted once" {
  var today =
    Day(Plan { ..small_farm, fields: [paddock, Field { ..paddock, width: 81 }] }, nine_o_clock)
  fly(edit today, 0, 3, 72)
  fly(edit today, 1, 3, 72)
  expect farm_tally(today) == Tally { covered: 5, strips: 23, hectares: 12.0 }
}

test "a strip is marked as rejected until it's covered again, and its bad photos are no overlap" {
  var today = Day(begun_farm(4, []), nine_o_clock)
  fly(edit today, 0, 3, 70)
  reject(edit today, 3, 5)
  expect marks(today, 0)[1..7]
    == [:covered, :rejected, :rejected, :rejected, :covered, :interrupted]
  expect farm_tally(today) == Tally { covered: 3, strips: 20, hectares: 7.2 }

  fly(edit today, 1, 4, 60)
  expect marks(today, 0)[1..6] == [:overlapped, :covered, :covered, :rejected, :covered]
}

test "a strip is called unjoined only if that's why the last flight left it uncovered" {
  (finished, unjoined) = each<(Size, Size?)>((0, none), (3, none), (4, 6), (5, none))
  var today = Day(begun_farm(11, [5, 6, 7]), nine_o_clock)
  fly(edit today, 0, finished, 50)
  expect unjoined_strip(today) == unjoined
  reject(edit today, 1, 8)
  expect unjoined_strip(today) is none
}

test "a correction's effect names an added strip that doesn't join up" {
  var today = Day(begun_farm(11, [5, 6, 7]), nine_o_clock)
  fly(edit today, 0, 2, 50)
  fix = Correction { position: 0, shown: today.flights[0], finished: 4 }
  expect effect_of(today, fix)
    == Effect { gained: [5], lost: [], unjoined: [6], still_rejected: [] }
  expect effect_of(today, Correction { ..fix, position: 1 }) is none
}
