import ../physics/cello { Cello, Gesture }
import ../physics/helpers { bowing, sustain }
import ./attempt { Attempt, Playing }
import ./bow { Bow }
import ./tone { judge }

test "the teacher's playing would pass each lesson, and never runs out of bow" {
  lesson = Lesson.all[each(0..Lesson.all.size)]
  var attempt = Attempt(lesson.goal()), cello = Cello(), held = Bow()
  held.carry_to(starting_place(moves_for(lesson)))
  held.land()
  for move in moves_for(lesson) {
    (held.pressure, held.distance) = (move.stroke.pressure, move.stroke.distance)
    for _ in 0..move.time.ms() / 10 {
      held.pull(move.stroke.velocity * 10)
      held.advance(10_000)
      expect not held.has_run_out()
      sustain(edit cello, Gesture { ..bowing(move.note, move.stroke), stroke: held.stroke() }, 1)
      playing = judge(cello.stretch).map(tone => cello.report().playing(tone, held.distance))
      attempt.observe(playing, 10_000)
    }
  }

  expect attempt.percent() == 100
}
