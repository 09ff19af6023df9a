import ./helpers { played, rest }

test "a time belongs to the moment that begins there" {
  moments = [played(none, 10), played(:clean, 10)]
  expect [0, 479, 480, 959, 960].map(time => index_at(moments, time) else -1) == [0, 0, 1, 1, -1]
}

test "the keys go by tenths of a second, by moments or to the middles of notes, and stop at the ends" {
  moments = [played(:clean, 400), played(:crunch, 2), rest(98), played(:whistle, 200)]
  (from, step, to) = each<(Size?, Step, Int)>(
    (0, :ahead(false), 4_800),
    (100, :back(false), 0),
    (33_000, :ahead(false), 33_599),
    (0, :ahead(true), 19_200),
    (20_000, :back(true), 19_295),
    (none, :next_note, 9_648),
    (0, :next_note, 28_800),
    (9_648, :next_note, 28_800),
    (28_800, :next_note, 28_800),
    (30_000, :previous_note, 9_648),
    (9_648, :previous_note, 9_648),
    (500, :first, 0),
    (500, :last, 33_599),
  )
  expect step_from(moments, from, step) == to
}

type Milliseconds = Int where 1 <= it <= 3
type Sound = silence | open_d | fingered_e

test "from anywhere, a step by notes goes to the middle of the nearest other one that way" (
  sounds: List<(Sound, Milliseconds)>,
) {
  var moments = List<Moment>(), spans = List<(Int, Int)>(), end = 0
  for i, (sound, milliseconds) in sounds {
    start = end
    end += 48 * milliseconds
    if sound == :silence {
      moments.push(rest(milliseconds))
      continue
    }

    moments.push(played(:clean, milliseconds, stop: if sound == :open_d { 0 } else { 2 }))
    is_held = i > 0 and sounds[i - 1].0 == sound
    if is_held { spans[spans.size - 1].1 = end } else { spans.push((start, end)) }
  }

  // These are the first and last samples of each millisecond.
  for time in 0..end {
    if time % 48 is 1..=46 { continue }
    later = spans.filter(span => span.0 > time).map(span => (span.0 + span.1) / 2)
    earlier = spans.filter(span => span.1 <= time).map(span => (span.0 + span.1) / 2)
    expect step_from(moments, time, :next_note) == (later.min() else time)
    expect step_from(moments, time, :previous_note) == (earlier.max() else time)
  }
}

test "playback starts with the picked note, or with the one after a rest" {
  moments = [played(none, 10), played(:clean, 10), rest(10), played(:clean, 10)]
  expect [0, 959, 960, 1_919].map(time => start_of_note(moments, time) else -1)
    == [0, 0, 1_440, 1_440]
}
