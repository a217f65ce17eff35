// Small parts that the forms share.
import icons { Icon }

// A labeled field, with its unit inside the box.
pub view Entry(label: Str, unit: Str, children: view()) {
  <label>{label} " " <span class="input">children() <span class="muted">{unit}</span></span></label>
}

pub view NameEntry(edit name: Text, is_free: Bool) {
  <label class="across">"Name" <input required autofocus maxlength="24" value={edit @name}/></label>
  if not is_free and not @name.is_blank() {
    <p class="across danger" role="alert">"Another one has that name."</p>
  }
}

pub view RowButtons(name: Str, on.edit, on.remove) {
  <button class="ghost icon" aria-label="Edit {name}" data-tip="Edit" on.click={on.edit()}>
    <Icon name={icons.pencil}/>
  </button>

  // The next row moves under the pointer, so the second half of a double click would remove that.
  <button
    class="ghost icon"
    aria-label="Remove {name}"
    data-tip="Remove"
    on.click={if event.click_count < 2 { on.remove() }}
  >
    <Icon name={icons.trash}/>
  </button>
}
