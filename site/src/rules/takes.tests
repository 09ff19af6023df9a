import ./helpers { played, recording, rest }

// Each moment that's kept, and its milliseconds.
fn kept_of(moments: [Moment]) -> Text {
  words = recording(moments).kept.moments.map(it => {
    name = if it.bowing is none { "rest" } else { it.tone?.name else "none" }
    "{name} {it.length() / 48}"
  })

  words.join(", ")
}

test "a take goes from its first stroke to its last, with the rests between" {
  expect kept_of([rest(500), played(none, 50), rest(2_999), played(:clean, 70), rest(900)])
    == "none 50, rest 2999, clean 70"
}

test "three seconds without a stroke end a take, whether or not it has a verdict" {
  first = played(each(none, some(:clean)), 100)
  expect kept_of([first, rest(1_000), rest(2_000), played(:crunch, 70)]) == "crunch 70"
}

test "a new take only replaces the old one once it has a verdict" {
  nudged: List<Moment> = [played(:clean, 100), rest(3_000), played(none, 50), rest(10)]
  expect kept_of(nudged) == "clean 100"
  expect kept_of(nudged + [played(:whistle, 20)]) == "none 50, rest 10, whistle 20"
  expect kept_of([played(none, 50)]) == ""
}

test "a take that's ended early isn't added to" {
  var recorder = recording([played(:clean, 100)])
  recorder.end()
  expect not recorder.add(played(none, 10)) and recorder.kept.length() == 4_800
  expect recorder.add(played(:clean, 10)) and recorder.kept.length() == 960
}

test "just the last 30 seconds are kept" {
  full: List<Moment> = [played(:crunch, 100), played(:whistle, 900), played(:clean, 29_000)]
  expect kept_of(full) == "crunch 100, whistle 900, clean 29000"
  expect kept_of(full + [rest(2_000)]) == kept_of(full)
  expect kept_of(full + [played(none, 100)]) == "whistle 900, clean 29000, none 100"
  expect kept_of(full + [rest(300), played(none, 1)])
    == "whistle 699, clean 29000, rest 300, none 1"
}
