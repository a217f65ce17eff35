import ./forecast
import ./helpers { nine_o_clock, small_farm }
import ./plan { Plan }

test "a lone battery flies, cools, charges and flies again" {
  plan = Plan { ..small_farm, batteries: small_farm.batteries[..1] }
  today = forecast.forecast(Day(plan, nine_o_clock)).day
  spells = of_battery(today, 0)
  expect spells.map(spell => spell.activity)
    == [:flying(1), :cooling, :charging, :flying(2), :cooling]
  expect spells[..3].map(spell => spell.until - spell.from) == [954, 15 * 60, 40 * 60]
  expect hours_to_show(today) == (9, 11)
}

test "a day with no flights shows its hours of light" {
  expect hours_to_show(Day(small_farm, 0)) == (9, 15)
}
