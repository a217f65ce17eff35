// In a picture of a field, # is a covered strip, x a gap, and . one that was never flown.
fn drawn(picture: Str) -> Strips {
  gaps = between(0, picture.size).filter(strip => picture[strip] == 'x')
  coverage = Coverage { reached: picture.cut('.').0.size, gaps: Set.of(gaps) }
  Strips { count: picture.size, coverage }
}

fn Strips.runs(self) -> Text {
  between(0, @count).map(strip => if @is_in_a_run(strip) { "=" } else { " " }).join("")
}

test "a run takes in a covered strip on each side of a gap" {
  expect drawn("###xx####..").runs() == "  ====  ==="
  expect drawn("x#####x").runs() == "==   =="
  expect drawn("...").run_starts() == [0] and drawn("###").run_starts() == []
}

test "gaps that are one or two covered strips apart share a run, and those three apart don't" {
  expect ["##x#x##", "##x##x##", "##x###x##", "##x##.."].map(it => drawn(it).run_starts())
    == [[1], [1], [1, 5], [1]]
}

test "only covered strips are rejected" {
  expect drawn("#x###...").after_rejecting(3, 7) == drawn("#x#xx...")
  expect drawn("#x#xx...").left() == [1, 3, 4, 5, 6, 7] and drawn("#x#xx...").covered() == [0, 2]
}

test "a strip that's followed by a covered one is covered only along with it" {
  gap = drawn("#xxx##.")
  expect [1, 2, 3, 4, 5].map(end => gap.after_flying(0, end))
    == ["#xxx##.", "##xx##.", "###x##.", "###x##.", "######."].map(it => drawn(it))
  expect [1, 2, 3, 4, 5, 6, 7].map(end => gap.gain(0, end)) == [0, 1, 2, 2, 3, 3, 4]
}

test "a field is complete only with no strip rejected or unflown" {
  expect ["###", "##x", "##."].map(it => drawn(it).is_complete()) == [true, false, false]
}
