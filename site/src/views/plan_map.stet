// The planning screen's map, where a field can be dragged to its place.
import page
import extra/sortable/dragging
import ../rules/day { Day }
import ../rules/ground { Point }
import ../rules/plan { Field }
import ../store
import ./farm_map { FarmMap }
import ./frame { Frame, around, map_width }

// The frame stays as it was when the drag began, or the map would slide away under the pointer.
data Grip { field: Field, frame: Frame, from: dragging.Point, meters_per_pixel: F64 }

// `moved` is the field at the place it has been dragged to, which isn't saved until it's let go.
pub view PlanMap(today: Day, edit moved: Field?) {
  var grip: Grip? = none
  live frame = @grip?.frame else around(today.plan.fields)

  // A finger has to rest on a field to lift it, since one that moves at once is scrolling.
  live drag = dragging.drag<Grip>(
    on.lift: lift(value),
    on.follow: follow(),
    on.drop: drop(),
    on.cancel: let_go(),
  )

  fn press(field: Field, pointer: PointerEvent) {
    map = page.rect(".farm-map") else panic("a field is pressed only while its map is drawn")
    from = dragging.Point { x: pointer.client_x, y: pointer.client_y }
    meters_per_pixel = map_width / map.width / @frame.scale
    @drag.begin(Grip { field, frame: @frame, from, meters_per_pixel }, pointer.handle)
  }

  fn lift(held: Grip) {
    @grip = held
    follow()
  }

  fn follow() {
    held = @grip else return
    pull = Point {
      east: (@drag.pointer.x - held.from.x) * held.meters_per_pixel,
      north: (held.from.y - @drag.pointer.y) * held.meters_per_pixel,
    }

    @moved = shifted(held.field, pull)
  }

  fn drop() {
    if @grip is some(held) and @moved is some(field) { _ = store.save_field(held.field, field) }
    let_go()
  }

  fn let_go() { (@grip, @moved) = (none, none) }

  <div class="panel map-panel">
    <FarmMap
      today={today}
      frame={@frame}
      label="The planned flights"
      is_forecast={true}
      on.touchmove={if @drag.is_lifted { event.prevent_default() }}
    >
      for field in today.plan.fields {
        <polygon
          class="grip"
          class.is-held={@grip?.field.id == field.id}
          data-field={field.name}
          points={@frame.outline(ground.corners(field))}
          on.pointerdown={press(field, event)}
        />
      }
    </FarmMap>
    <footer class="heading map-key">
      <ul class="legend">
        <li data-mark="covered">"Covered"</li>
        <li data-mark="rejected">"Rejected"</li>
        <li data-mark="planned">"Planned"</li>
        <li data-mark="overlapped">"Overlap"</li>
        <li data-mark="unflown">"Won't be flown"</li>
      </ul>
      <span class="hint">"H is the pad. Hold and drag a field to move it."</span>
    </footer>
  </div>
}

// A drag moves a field in steps of ten meters, and no further out than a plan allows.
fn shifted(field: Field, pull: Point) -> Field {
  east = F64(field.east) + (pull.east / 10.0).round() * 10.0
  north = F64(field.north) + (pull.north / 10.0).round() * 10.0
  Field {
    ..field,
    east: east.to_int_clamped(-5000, 5000),
    north: north.to_int_clamped(-5000, 5000),
  }
}
