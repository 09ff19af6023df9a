import ./helpers { played, rest }

test "a time belongs to the moment that begins there" {
  moments = [played(none, 10), played(:clean, 10)]
  expect [0, 479, 480, 959, 960].map(time => index_at(moments, time) else -1) == [0, 0, 1, 1, -1]
}

test "the keys go by tenths of a second, by moments or to the middles of notes, and stop at the ends" {
  moments = [played(:clean, 400), played(:crunch, 2), rest(98), played(:whistle, 200)]
  (from, step, to) = each<(Int, Step, Int)>(
    (0, :ahead(false), 4_800),
    (100, :back(false), 0),
    (33_000, :ahead(false), 33_599),
    (0, :ahead(true), 19_200),
    (20_000, :back(true), 19_295),
    (0, :next_note, 9_648),
    (9_648, :next_note, 28_800),
    (28_800, :next_note, 28_800),
    (30_000, :previous_note, 9_648),
    (9_648, :previous_note, 9_648),
    (500, :first, 0),
    (500, :last, 33_599),
  )
  expect step_from(moments, from, step) == to
}

test "playback starts with the picked note, or with the one after a rest" {
  moments = [played(none, 10), played(:clean, 10), rest(10), played(:clean, 10)]
  expect [0, 959, 960, 1_919].map(time => start_of_note(moments, time) else -1)
    == [0, 0, 1_440, 1_440]
}
