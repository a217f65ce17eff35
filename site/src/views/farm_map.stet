// The farm from above, with each strip colored by what has been flown over it.
import ../rules/coverage { Mark }
import ../rules/day { Day }
import ../rules/ground { pad }
import ../rules/plan { Field, Wind }
import ../words
import ./frame { Frame, map_height, map_width }

// `children` are drawn over the fields.
pub view FarmMap(
  today: Day,
  frame: Frame,
  label: Str,
  is_forecast: Bool = false,
  children: view(),
  ...svg,
) {
  <svg class="farm-map" viewBox="0 0 {map_width} {map_height}" role="img" aria-label={label} ...>
    <pattern id="rejected-bands" patternUnits="userSpaceOnUse" width="10" height="10">
      <rect class="between-bands" width="10" height="10"/>
      <rect class="rejected-band" width="10" height="4"/>
    </pattern>
    <Rings frame={frame}/>
    for position, field in today.plan.fields {
      marks = if is_forecast {
        coverage.planned_marks(today, position)
      } else {
        coverage.marks(today, position)
      }

      <Strips field={field} marks={marks} frame={frame}/>
    }
    <FlightNumbers today={today} frame={frame}/>
    <g class="pad" transform="translate({frame.x(pad)} {frame.y(pad)})">
      <circle r="12"/>
      <text>"H"</text>
    </g>
    children()
    for field in today.plan.fields { <FieldName field={field} frame={frame}/> }
    <WindRose wind={today.plan.weather.wind}/>
  </svg>
}

view Rings(frame: Frame) {
  step = frame.ring_step()

  <g class="rings">
    for ring in 1..=9 {
      <circle cx={frame.x(pad)} cy={frame.y(pad)} r={F64(ring * step) * frame.scale}/>
    }
  </g>
  <g class="scale" transform="translate(20 {map_height - 18.0})">
    <path d="M0 -5V0H{F64(step) * frame.scale}V-5"/>
    <text x="6" y="-7">"{step.with_commas()} m"</text>
  </g>
}

view Strips(field: Field, marks: [Mark], frame: Frame) {
  middle = ground.point_in(field, 0.5, 0.5)
  (across, along) = (F64(field.width) * frame.scale, F64(field.length) * frame.scale)
  strip_width = across / F64(marks.size)

  <g
    class="field"
    class.is-fine={strip_width < 3.0}
    data-field={field.name}
    transform="translate({frame.x(middle)} {frame.y(middle)}) rotate({field.heading}) translate({-across / 2.0} {-along / 2.0})"
  >
    <rect class="hedge" x="-2" y="-2" width={across + 4.0} height={along + 4.0} rx="3"/>
    for strip, mark in marks key strip {
      <rect
        class="strip"
        data-mark={mark.name}
        x={F64(strip) * strip_width}
        width={strip_width}
        height={along}
      />
    }
  </g>
}

// How far along the strips a number goes. These keep clear of the field's name, in the middle.
const number_rows = [0.15, 0.85, 0.32, 0.68]

// How many earlier flights finished more than one of the same strips.
fn flights_under(today: Day, index: Size) -> Int {
  flown = today.flights[index]
  today.flights[..index].count(it => {
    shared = min(it.end(), flown.end()) - max(it.launch.first(), flown.launch.first())
    it.launch.field == flown.launch.field and shared > 1
  })
}

// Each flight's number, on the strips that it finished.
view FlightNumbers(today: Day, frame: Frame) {
  for index, flown in today.flights key index {
    course = flown.launch.sortie.course
    strips = F64(course.field.strip_count(course.spacing))
    room = F64(flown.report.finished * course.field.width) / strips * frame.scale
    if room < 20.0 { continue }
    across = (F64(course.first) + F64(flown.report.finished) / 2.0) / strips
    along = number_rows[flights_under(today, index) % number_rows.size]
    spot = ground.point_in(course.field, across, along)
    <g class="flight-number" transform="translate({frame.x(spot)} {frame.y(spot)})">
      <circle r="11"/>
      <text>"{index + 1}"</text>
    </g>
  }
}

view FieldName(field: Field, frame: Frame) {
  middle = ground.point_in(field, 0.5, 0.5)

  <text class="field-name" x={frame.x(middle)} y={frame.y(middle)}>{field.name}</text>
}

view WindRose(wind: Wind) {
  <g class="wind-rose" transform="translate({map_width - 62.0} 54)">
    <circle r="26"/>
    <text y="-32">"N"</text>
    if wind.speed > 0 {
      <path d="M0 19L-9 4H-3V-19H3V4H9Z" transform="rotate({wind.from})"/>
    }
    <text class="wind-words" x="48" y="46">{words.wind(wind)}</text>
  </g>
}

pub view CoverageKey() {
  <ul class="legend map-key">
    <li data-mark="covered">"Covered"</li>
    <li data-mark="overlapped">"Overlap, flown twice"</li>
    <li data-mark="interrupted">"Interrupted"</li>
    <li data-mark="rejected">"Rejected"</li>
    <li data-mark="unflown">"Not flown"</li>
  </ul>
}
