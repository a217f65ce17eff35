// A pilot ignores the advice for one day on the example farm, and a notebook keeps the strips that
// were finished and the times of the landings.
import ./day { Day }
import ./example
import ./flight { Report }
import ./plan { Percent, Weather, Wind }

type Few = Int where 0 <= it <= 2

type Move =
  | wait(minutes: u8)
  | launch(field: Few, battery: Few)
  | land(strips: u8, used: Percent)
  | charge(battery: Few)
  | take_reading(battery: Few, charge: Percent)
  | blow(speed: Few, from: u8)

// What someone with a notebook would have written down.
data Notebook { finished: Set<(Int, Int)> = Set(), landed_at: Map<Int, Int> = Map() }

test "whatever the pilot does, the day agrees with a notebook" (moves: [Move; 40]) {
  var today = Day(example.farm, 10 * 3600), notes = Notebook {}
  for move in moves {
    // A refusal changes nothing, and is no mistake of the page's.
    act(edit today, edit notes, move) catch _ { continue }
    for field in 0..today.plan.fields.size {
      strips = today.strips(field)
      expect every strip in 0..30 {
        notes.finished.has((field, strip)) == strips.is_covered(strip)
      }
    }
  }
}

fn act(edit today: Day, edit notes: Notebook, move: Move) {
  match move {
    :wait(minutes) => today.advance_to(today.now + Int(minutes % 20) * 60)
    :launch(field, battery) => {
      launch = today.offer(field, battery) else return
      strips = List.filled_by(launch.sortie.count, nth => launch.first() + nth)
      overlap = strips.count(strip => notes.finished.has((field, strip)))
      expect overlap == (if notes.finished.has((field, 0)) { 1 } else { 0 })
      today.launch(launch)
    }
    :land(strips, used) => {
      launch = today.airborne else return
      finished = strips % (launch.sortie.count + 1)
      charge_left = max(launch.sortie.limits.charge - used, 0)
      today.land(Report { finished, charge_left, is_typical: used % 2 == 0 })
      for nth in 0..finished { notes.finished.add((launch.field, launch.first() + nth)) }
      notes.landed_at[launch.battery] = today.now
    }
    :charge(battery) => {
      today.put_on_charge(battery)
      expect today.now - (notes.landed_at.get(battery) else 0) >= 15 * 60
    }
    :take_reading(battery, charge) => today.take_reading(battery, charge)
    :blow(speed, from) => {
      today.set_weather(Weather { ..today.plan.weather, wind: Wind { speed: speed * 3, from } })
    }
  }
}
