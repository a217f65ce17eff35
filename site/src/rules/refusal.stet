// Every reason that a step is refused, and what the pilot is then told. `store.attempt` shows it.

pub table Refusal   | notice: Str {
  // The day's own rules.
  not_offered       | "That flight no longer fits, so don't take off. Look at the new one first."
  not_flying        | "That landing has been recorded already."
  impossible_report | "That report doesn't match the flight."
  not_on_shelf      | "That battery isn't on the shelf."
  still_warm        | "That battery hasn't cooled yet."
  no_free_bay       | "The charger has no free bay."
  in_the_air        | "Record the landing first."
  another_day       | "That step was part of another day."

  // The clock that an outing goes by.
  not_a_rehearsal   | "Only a rehearsal can skip ahead."
  wrong_clock       | "This device's clock has been changed, so don't take off."

  // The plan's names.
  name_taken        | "Another one has that name now."

  // Another tab got there first. The top of saved.stet says how a form is checked for that.
  put_away          | "That day has been put away in another tab, so nothing was saved."
  not_over          | "The day has been taken up again, so it wasn't cleared."
  stale_entry       | "That has been changed in another tab, so nothing was saved."
  stale_edit        | "That has been changed in another tab. Cancel, and open it again."
  stale_rejection   | "That has been changed in another tab, so nothing was rejected."
  stale_correction  | "That flight has been changed in another tab, so it wasn't corrected."
  stale_forgetting  | "That has been changed in another tab, so nothing was forgotten."
}
