import ./lessons { Lesson }

const clean_d = Playing { note: Note { string: :d }, tone: :clean, distance: 40 }

fn play(edit attempt: Attempt, playing: Playing?, tenths: Int) {
  for _ in 0..tenths { attempt.observe(playing, 100_000) }
}

test "a tone has to be held without a break, and then stays done" {
  var attempt = Attempt(Lesson.near_bridge.goal())
  play(edit attempt, clean_d, 9)
  expect attempt.percent() == 90
  play(
    edit attempt,
    each(
      none,
      some(Playing { ..clean_d, tone: :whistle }),
      some(Playing { ..clean_d, distance: 41 }),
    ),
    1,
  )
  expect attempt.percent() == 0
  play(edit attempt, clean_d, 10)
  play(edit attempt, none, 1)
  expect attempt.is_done()
}

test "a repeated note has to be played twice" {
  var attempt = Attempt(Lesson.twinkle.goal())
  play(edit attempt, clean_d, 30)
  expect attempt.progress == 1
  play(edit attempt, none, 1)
  play(edit attempt, clean_d, 2)
  expect attempt.progress == 2
}

test "a tune's note has to be clean for a twentieth of a second" {
  var attempt = Attempt(Lesson.scale.goal())
  for elapsed in [100_000, 49_999] { attempt.observe(clean_d, elapsed) }
  expect attempt.progress == 0
  attempt.observe(clean_d, 1)
  expect attempt.progress == 1
}

test "a tune waits through wrong and rough notes, and takes the right pitch from any string" {
  var attempt = Attempt(Lesson.scale.goal())
  play(edit attempt, Playing { ..clean_d, tone: :crunch }, 5)
  play(edit attempt, Playing { ..clean_d, note: Note { string: :a, stop: 5 } }, 5)
  expect attempt.progress == 0
  play(edit attempt, Playing { ..clean_d, note: Note { string: :g, stop: 7 } }, 5)
  expect attempt.progress == 1
}
