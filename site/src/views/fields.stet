// The list of fields, and the form for one of them.
import icons { Icon }
import extra/sortable { Sortable }
import widgets/dialog
import ../rules/edits
import ../rules/plan { Field, Plan }
import ../rules/rejection { Choice }
import ../store
import ../words
import ./entry { Entry, NameEntry, RowButtons }
import ./reject_button { RejectButton }

pub view FieldList(plan: Plan) {
  var editing: Field? = none

  if plan.fields.is_empty() {
    <p class="hint">"There are no fields yet."</p>
  } else {
    <Sortable
      class="plan-rows"
      items={plan.fields}
      id={field => field.id}
      name={field => field.name}
      label="Fields, in the order to fly them"
      on.move={store.change_plan(it => value.apply(edit it.fields, field => field.id))}
    >
      view row(field) {
        strips = field.strips(plan.gear.spacing)
        <div class="plan-row">
          <div>
            <b>{field.name}</b>
            <small>
              "{field.length} × {field.width} m · {words.hectares(field.hectares())} · "
              {words.strips(strips.count)}
              earlier = strips.covered().size
              if earlier > 0 { ", {earlier} covered already" }
            </small>
            if strips.is_begun() and not strips.is_complete() {
              <span class="hint left">{words.strips_left(strips)}</span>
            }
          </div>
          <RowButtons
            name={field.name}
            on.edit={@editing = field}
            on.remove={store.remove_field(field)}
          />
        </div>
      }
    </Sortable>
  }
  <div class="heading">
    <button on.click={@editing = store.new_field()}><Icon name={icons.plus}/>"Add a field"</button>
    if plan.fields.size > 1 { <span class="hint">"They're flown in this order."</span> }
  </div>
  if plan.fields.any(field => field.strips(plan.gear.spacing).is_begun()) {
    <div class="heading">
      <RejectButton
        fields={plan.fields}
        strips_of={at => plan.strips(at)}
        on.choose={ask_to_reject(plan, value)}
      />
      <button class="ghost" on.click={ask_to_start_over(plan)}>"Start the survey over"</button>
    </div>
  }
  if @editing is some(field) {
    <FieldForm key={field.id} field={field} on.close={@editing = none}/>
  }
}

action ask_to_reject(shown: Plan, choice: Choice) {
  skip if running

  if await reject_button.confirm(shown, choice) { store.reject_in_plan(choice) }
}

action ask_to_start_over(shown: Plan) {
  skip if running

  if await dialog.confirm(
    "Forget the strips that are covered or rejected?",
    accept: "Forget them",
    is_destructive: true,
  ) {
    store.start_over(shown.fields)
  }
}

view FieldForm(field: Field, on.close) {
  var draft = field
  live is_name_free = edits.can_name_field(store.plan, field.id, @draft.name)

  fn save() {
    if not @is_name_free { return }
    if store.save_field(field, Field { ..@draft, name: @draft.name.trim() }) { on.close() }
  }

  <dialog.Dialog aria-label="Field" on.close={on.close()}>
    <h2>
      if field.name.is_empty() { "New field" } else { {field.name} }
    </h2>
    <form on.submit={save()}>
      <div class="entries">
        <NameEntry name={edit @draft.name} is_free={@is_name_free}/>
        <Entry label="Length of a strip" unit="m" accepts={:side}>
          <input required inputmode="numeric" value={edit @draft.length}/>
        </Entry>
        <Entry label="Width across strips" unit="m" accepts={:side}>
          <input required inputmode="numeric" value={edit @draft.width}/>
        </Entry>
        <Entry label="Middle, east of pad" unit="m" accepts={:offset}>
          <input required value={edit @draft.east}/>
        </Entry>
        <Entry label="Middle, north of pad" unit="m" accepts={:offset}>
          <input required value={edit @draft.north}/>
        </Entry>
        <Entry label="Bearing of strips" unit="°" accepts={:bearing}>
          <input required inputmode="numeric" value={edit @draft.heading}/>
        </Entry>
      </div>
      <p class="hint">
        "West and south are negative. Strip 1 is on the left as you face the bearing."
      </p>
      <footer>
        <button class="primary" disabled={not @is_name_free}>"Save"</button>
        <button type="button" on.click={on.close()}>"Cancel"</button>
      </footer>
    </form>
  </dialog.Dialog>
}
