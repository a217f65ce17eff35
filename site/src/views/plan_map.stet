// The planning screen's map, where a field can be dragged to its place.
import ../rules/day { Day }
import ../rules/ground { Point }
import ../rules/plan { Field }
import ../store
import ./farm_map { FarmMap }
import ./frame { Frame, around, map_width }

// The frame stays as it was when the drag began, or the map would slide away under the pointer.
data Grip { field: Field, frame: Frame, pointer: Int, pull: Point = ground.pad }

// `moved` is the field at the place it has been dragged to, which isn't saved until it's let go.
pub view PlanMap(today: Day, edit moved: Field?) {
  var grip: Grip? = none
  live frame = @grip?.frame else around(today.plan.fields)

  fn grab(field: Field, press: PointerEvent) {
    if press.button == 0 and @grip is none {
      @grip = Grip { field, frame: @frame, pointer: press.id }
    }
  }

  fn pull(motion: PointerEvent) {
    var held = @grip else return
    if held.pointer != motion.id { return }

    meters_per_pixel = map_width / motion.width / held.frame.scale
    held.pull.east += motion.dx * meters_per_pixel
    held.pull.north -= motion.dy * meters_per_pixel
    @moved = shifted(held.field, held.pull)
    @grip = held
  }

  fn drop() {
    if @grip is some(held) and @moved is some(field) { _ = store.save_field(held.field, field) }
    let_go()
  }

  fn let_go() { (@grip, @moved) = (none, none) }

  <div class="panel map-panel is-forecast">
    <FarmMap
      today={today}
      frame={@frame}
      label="The planned flights"
      on.pointermove={pull(event)}
      on.pointerup={drop()}
      on.pointercancel={let_go()}
      on.touchmove={if @grip is not none { event.prevent_default() }}
    >
      for field in today.plan.fields {
        <polygon
          class="grip"
          class.is-held={@grip?.field.id == field.id}
          data-field={field.name}
          points={@frame.outline(ground.corners(field))}
          on.pointerdown={grab(field, event)}
          on.pointermove={}
        />
      }
    </FarmMap>
    <footer class="heading map-key">
      <ul class="legend">
        <li data-mark="covered">"Planned"</li>
        <li data-mark="overlapped">"Overlap"</li>
        <li data-mark="unflown">"Won't be flown"</li>
      </ul>
      <span class="hint">"H is the pad. Drag a field to move it."</span>
    </footer>
  </div>
}

// A drag moves a field in steps of ten meters, and no further out than a plan allows.
fn shifted(field: Field, pull: Point) -> Field {
  east = F64(field.east) + (pull.east / 10.0).round() * 10.0
  north = F64(field.north) + (pull.north / 10.0).round() * 10.0
  Field {
    ..field,
    east: east.to_int_clamped(-5000, 5000),
    north: north.to_int_clamped(-5000, 5000),
  }
}
