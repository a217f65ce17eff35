// Checks to tick off. `on.change` hears whether they've all been made.
pub view Checklist(title: Str, checks: [Text], on.change: Bool) {
  var made = Set<Text>()

  fn set_made(check: Str, is_made: Bool) {
    if is_made { @made.add(check) } else { _ = @made.swap_remove(check) }
    on.change(checks.all(it => @made.has(it)))
  }

  <fieldset class="checklist">
    <legend>{title}</legend>
    for check in checks {
      <label>
        <input type="checkbox" checked={@made.has(check)} on.change={set_made(check, checked)}/>
        {check}
      </label>
    }
  </fieldset>
}
