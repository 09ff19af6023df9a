import ../physics/cello { Cello, Gesture }
import ../physics/helpers { bowing, good_stroke, open_d, sustain }
import ./bow { Stroke }
import ./lessons { Lesson }

const clean_d = Playing { note: Note { string: :d }, tone: :clean, distance: 40, count_number: 1 }

fn play(edit attempt: Attempt, playing: Playing?, tenths: Int) {
  for _ in 0..tenths { attempt.observe(playing, 100_000) }
}

test "a tone has to be held without a break, and then stays done" {
  var attempt = Attempt(Lesson.near_bridge.goal())
  play(edit attempt, clean_d, 9)
  expect attempt.percent() == 90
  play(
    edit attempt,
    each(
      none,
      some(Playing { ..clean_d, tone: :whistle }),
      some(Playing { ..clean_d, distance: 41 }),
    ),
    1,
  )
  expect attempt.percent() == 0
  play(edit attempt, clean_d, 10)
  play(edit attempt, none, 1)
  expect attempt.is_done()
}

test "a repeated note has to be played twice" {
  var attempt = Attempt(Lesson.twinkle.goal())
  play(edit attempt, clean_d, 30)
  expect attempt.progress == 1
  play(edit attempt, none, 1)
  play(edit attempt, clean_d, 2)
  expect attempt.progress == 1
  play(edit attempt, none, 1)
  play(edit attempt, Playing { ..clean_d, count_number: 2 }, 2)
  expect attempt.progress == 2
}

test "a tune's note has to be clean for a twentieth of a second" {
  var attempt = Attempt(Lesson.scale.goal())
  for elapsed in [100_000, 49_999] { attempt.observe(clean_d, elapsed) }
  expect attempt.progress == 0
  attempt.observe(clean_d, 1)
  expect attempt.progress == 1
}

test "a tune waits through wrong and rough notes, and takes the right pitch from any string" {
  var attempt = Attempt(Lesson.scale.goal())
  play(edit attempt, Playing { ..clean_d, tone: :crunch }, 5)
  play(edit attempt, Playing { ..clean_d, note: Note { string: :a, stop: 5 } }, 5)
  expect attempt.progress == 0
  play(edit attempt, Playing { ..clean_d, note: Note { string: :g, stop: 7 } }, 5)
  expect attempt.progress == 1
}

type Change = carry_on | lean | turn | stop | tap_finger
type Changes = List<Change> where it.size <= 4

fn listen(edit attempt: Attempt, edit cello: Cello, gesture: Gesture, hundredths: Int) {
  for _ in 0..hundredths {
    sustain(edit cello, gesture, 1)
    report = cello.report()
    attempt.observe(report.own_tone().map(tone => report.playing(tone, 60)), 10_000)
  }
}

test "a tune counts a note once for each time that it's begun and sings" (changes: Changes) {
  var attempt = Attempt(:tune(List.filled(9, open_d))), cello = Cello()
  var stroke = good_stroke, times_begun = 1
  listen(edit attempt, edit cello, bowing(open_d, stroke), 60)
  for change in changes {
    if change == :turn { stroke.velocity = -stroke.velocity }
    gesture = match change {
      :carry_on | :turn => bowing(open_d, stroke)
      :lean => bowing(open_d, Stroke { ..stroke, pressure: 90 })
      :stop => Gesture {}
      :tap_finger => bowing(Note { string: :d, stop: 2 }, stroke)
    }

    if change is :turn | :stop | :tap_finger { times_begun += 1 }
    listen(edit attempt, edit cello, gesture, 10)
    listen(edit attempt, edit cello, bowing(open_d, stroke), 100)
    expect attempt.progress == times_begun
  }
}
