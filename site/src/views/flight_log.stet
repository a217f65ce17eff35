// A table of the day's flights.
import fields
import extra/data_table
import ../rules/day { Day }
import ../rules/flight { Flight }
import ../words
import ./correction_form { CorrectionForm }

data Row { number: Int, time: Text, field: Text, strips: Text, battery: Text, used: Int, left: Int }

Row is fields.Fields

fn row(today: Day, index: Size, flown: Flight) -> Row {
  Row {
    number: index + 1,
    time: "{words.clock(flown.launch.at)}–{words.clock(flown.landed_at)}",
    field: today.plan.fields[flown.launch.field].name,
    strips: words.finished(flown),
    battery: today.plan.batteries[flown.launch.battery].name,
    used: flown.used(),
    left: flown.report.charge_left,
  }
}

const columns: List<data_table.Column> = [
  data_table.column("number", "Flight"),
  data_table.column("time", "Time"),
  data_table.column("field", "Field"),
  data_table.column("strips", "Strips finished", sortable: false),
  data_table.column("battery", "Battery"),
  data_table.column("used", "Used, %", numeric: true),
  data_table.column("left", "Left, %", numeric: true),
]

const buttons = data_table.actions_column("Correction", width: 104)

// A flight can be corrected only while its day is under way, where there's Undo.
pub view FlightLog(today: Day, is_under_way: Bool = false) {
  var correcting: (Size, Flight)? = none
  live shown_columns = if is_under_way { columns + [buttons] } else { columns }
  live rows = List.filled_by(today.flights.size, index => row(today, index, today.flights[index]))
  live table = data_table.table(@rows, it => "{it.number}", @shown_columns, is_paged: false)

  fn open_form(position: Size) { @correcting = (position, today.flights[position]) }

  <section class="panel padded" aria-label="Flight log">
    <h2>"Flight log"</h2>
    <data_table.Table table={@table} label="Flights" empty="No flight has landed yet.">
      view cell(entry, field) {
        if field == buttons.field {
          <button
            class="small"
            aria-label="Correct flight {entry.number}"
            disabled={today.airborne is not none}
            on.click={open_form(entry.number - 1)}
          >
            "Correct"
          </button>
        } else {
          {@table.cell_text(entry, field)}
        }
      }
    </data_table.Table>
  </section>
  if @correcting is some((position, shown)) {
    <CorrectionForm today={today} position={position} shown={shown} on.close={@correcting = none}/>
  }
}
