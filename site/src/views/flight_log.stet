// A table of the day's flights.
import fields
import extra/data_table
import ../rules/day { Day }
import ../rules/flight { Flight }
import ../words

data Row { number: Int, time: Text, field: Text, strips: Text, battery: Text, used: Int, left: Int }

Row is fields.Fields

fn row(today: Day, index: Size, flown: Flight) -> Row {
  Row {
    number: index + 1,
    time: "{words.clock(flown.launch.at)}–{words.clock(flown.landed_at)}",
    field: today.plan.fields[flown.launch.field].name,
    strips: words.finished(flown),
    battery: today.plan.batteries[flown.launch.battery].name,
    used: flown.used(),
    left: flown.report.charge_left,
  }
}

const columns: List<data_table.Column> = [
  data_table.column("number", "Flight"),
  data_table.column("time", "Time"),
  data_table.column("field", "Field"),
  data_table.column("strips", "Strips finished", sortable: false),
  data_table.column("battery", "Battery"),
  data_table.column("used", "Used, %", numeric: true),
  data_table.column("left", "Left, %", numeric: true),
]

pub view FlightLog(today: Day) {
  live rows = List.filled_by(today.flights.size, index => row(today, index, today.flights[index]))
  live table = data_table.table(@rows, it => "{it.number}", columns, is_paged: false)

  <section class="panel padded" aria-label="Flight log">
    <h2>"Flight log"</h2>
    <data_table.Table table={@table} label="Flights" empty="No flight has landed yet."/>
  </section>
}
