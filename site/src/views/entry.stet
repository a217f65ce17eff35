// Small parts that the forms share.
import browser
import icons { Icon }
import ../rules/accepted { Accepted }
import ../words

// A labeled field for a number, with its unit inside the box.
pub view Entry(label: Str, unit: Str, accepts: Accepted, children: view()) {
  <RangeEntry label={label} unit={unit} low={accepts.low} high={accepts.high}>
    children()
  </RangeEntry>
}

// The same, for a number whose bounds aren't fixed.
pub view RangeEntry(label: Str, unit: Str = "", low: Int, high: Int, children: view()) {
  var is_refused = false
  live rule = words.whole_number(low, high)

  // Stet reads the number, but says only "This isn't valid" of one that it refuses. Its notice and
  // the browser's bubble both show the field's message, so that's reworded here.
  fn reword(raised: browser.Event?) {
    input = raised?.target?.as<HTMLInputElement>() else return
    if input.validity.custom_error { input.set_custom_validity(@rule) }
  }

  fn watch(entry: HTMLElement) {
    input = entry.query_selector("input")?.as<HTMLInputElement>() else panic("an entry has a field")
    input.on_invalid(_ => @is_refused = true)
    input.on_input(_ => @is_refused = false)
  }

  <div
    on.mount={watch(element)}
    on.input={reword(browser.event_of(event.handle))}
    on.change={reword(browser.event_of(event.handle))}
  >
    <label>
      {label} " " <span class="input">children() <span class="muted">{unit}</span></span>
    </label>
    if @is_refused { <small class="danger" role="alert">{@rule}</small> }
  </div>
}

pub view NameEntry(edit name: Text, is_free: Bool) {
  <label class="across">"Name" <input required autofocus maxlength="24" value={edit @name}/></label>
  if not is_free and not @name.is_blank() {
    <p class="across danger" role="alert">"Another one has that name."</p>
  }
}

pub view RowButtons(name: Str, on.edit, on.remove) {
  <button class="ghost icon" aria-label="Edit {name}" data-tip="Edit" on.click={on.edit()}>
    <Icon name={icons.pencil}/>
  </button>

  // The next row moves under the pointer, so the second half of a double click would remove that.
  <button
    class="ghost icon"
    aria-label="Remove {name}"
    data-tip="Remove"
    on.click={if event.click_count < 2 { on.remove() }}
  >
    <Icon name={icons.trash}/>
  </button>
}
