// The button and the form for rejecting strips whose photos are bad.
import icons { Icon }
import widgets/dialog
import ../rules/day { Day }
import ../rules/flight { Flight }
import ../rules/plan { Field, Plan }
import ../rules/rejection { Choice, Fault }
import ../rules/strips { Strips }
import ../words
import ./entry { RangeEntry }

pub view DayRejectButton(today: Day, on.choose: Choice) {
  <RejectButton
    fields={today.plan.fields}
    strips_of={at => today.strips(at)}
    flights={today.flights}
    is_disabled={today.airborne is not none}
    on.choose={on.choose(value)}
  />
}

// `strips_of` takes a position in `fields`.
pub view RejectButton(
  fields: [Field],
  strips_of: fn(Size) -> Strips,
  flights: [Flight] = [],
  is_disabled: Bool = false,
  on.choose: Choice,
) {
  var is_open = false

  fn finish(choice: Choice) {
    @is_open = false
    on.choose(choice)
  }

  <button class="ghost" disabled={is_disabled} on.click={@is_open = true}>
    <Icon name={icons.image_off}/>"Reject strips"
  </button>
  if @is_open {
    <RejectForm
      fields={fields}
      strips_of={strips_of}
      flights={flights}
      on.choose={finish(value)}
      on.close={@is_open = false}
    />
  }
}

// For the screens that have no Undo.
pub fn confirm(plan: Plan, choice: Choice) -> Bool {
  field = plan.fields.first_where(it => it.id == choice.field_id) else panic("it was just chosen")
  await dialog.confirm(
    "Reject {words.named_strips(choice.lost())} of {field.name}?",
    detail: "A rejected strip isn't covered until it has been flown again.",
    accept: "Reject them",
    is_destructive: true,
  )
}

// The photos that have just been checked are likeliest to be the last flight's.
fn likeliest_field(fields: [Field], strips_of: fn(Size) -> Strips, flights: [Flight]) -> Int? {
  if flights.last() is some(flown) { return fields[flown.launch.field].id }
  for at, field in fields {
    if strips_of(at).is_begun() { return field.id }
  }

  fields.first()?.id
}

// The field goes by its id, since another tab may move or remove it.
view RejectForm(
  fields: [Field],
  strips_of: fn(Size) -> Strips,
  flights: [Flight],
  on.choose: Choice,
  on.close,
) {
  var field_id = likeliest_field(fields, strips_of, flights)
  var first: Int? = none
  var last: Int? = none
  var fault: Fault? = none
  live position = fields.find_where(field => field.id == @field_id)

  fn submit() {
    (some(at), some(from), some(to)) = (@position, @first, @last) else return
    choice = rejection.choose(fields[at].id, strips_of(at), from, to) catch refused {
      @fault = refused
      return
    }

    on.choose(choice)
  }

  <dialog.Dialog aria-label="Strips to reject" on.close={on.close()}>
    <h2>"Which strips have bad photos?"</h2>
    <form on.submit={submit()} on.input={@fault = none}>
      <label>
        "In field"
        <select required value={edit @field_id}>
          for field in fields { <option value={field.id}>{field.name}</option> }
        </select>
      </label>
      if @position is some(at) {
        strips = strips_of(at)
        <div class="entries">
          <RangeEntry label="First strip" low={1} high={strips.count}>
            <input required autofocus inputmode="numeric" value={edit @first}/>
          </RangeEntry>
          <RangeEntry label="Last strip" low={1} high={strips.count}>
            <input required inputmode="numeric" value={edit @last}/>
          </RangeEntry>
        </div>
        if @fault is some(refused) {
          <p class="danger" role="alert">{explain(refused, strips.count)}</p>
        }
        <p class="hint">"Covered now: {words.strip_list(strips.covered())}."</p>
      }
      <footer>
        <button class="primary">"Reject"</button>
        <button type="button" on.click={on.close()}>"Cancel"</button>
      </footer>
    </form>
  </dialog.Dialog>
}

fn explain(fault: Fault, count: Size) -> Text {
  match fault {
    :backward => "That range is backward: its first strip comes after its last."
    :outside_the_field => "That's outside the field, whose strips are from 1 to {count}."
    :none_covered => "No strip in that range is covered, so there's nothing to reject."
  }
}
