import ../rules/bow { Distance, Stroke }
import ../rules/notes { Note, Stop }
import ./helpers { bowed, bowing, good_stroke, open_d }

test "a film shows one vibration in two seconds, with the slips that were counted" {
  (pressure, expected) = each((60, 1), (15, 3))
  report = bowed(open_d, Stroke { ..good_stroke, pressure }).report()
  expect report.stretch.slips_per_vibration().round() == F64(expected)

  var film = Film(report.string)
  var frames = 0, slips = 0, was_slipping = false
  while not film.advance(0.01) {
    frames += 1
    if film.string.is_slipping() and not was_slipping { slips += 1 }
    was_slipping = film.string.is_slipping()
  }

  expect slips == expected
  expect 196 <= frames <= 202
}

test "a film of a note's first instant has its own finger and bow, and not the last note's" {
  (stop, velocity, distance) = each((0, 250, 60), (4, -30, 60), (4, 250, 25))
  var cello = bowed(Note { string: :d, stop: 4 }, good_stroke), block = List.filled(128, F32(0.0))
  note = Note { string: :d, stop: Stop(stop) }
  cello.play(bowing(note, Stroke { ..good_stroke, velocity, distance: Distance(distance) }))
  cello.fill(edit block)

  string = Film(cello.bowed_string()).string
  expect string.sounding_length().is_near(open_d.hertz() / note.hertz(), 0.005)
  expect (string.contact.velocity > 0.0) == (velocity > 0)
  expect (690.0 * string.point_under_bow().along).is_near(F64(distance), 1.5)
}

test "a singing string swings as far as Helmholtz said it would" {
  // The middle moves through speed * period / (4 * place), which is 0.25 * 327 / (4 * 60 / 690).
  film = Film(bowed(open_d, good_stroke).report().string)
  middles = film.outlines.map(shape => shape[33].aside).sorted()
  expect film.string.shape()[33].along.is_near(0.5, 0.01)
  expect (middles[middles.size - 1] - middles[0]).is_near(235.0, 30.0)
}

test "the string is held still at the bridge and at the finger" {
  shape = bowed(Note { string: :g, stop: 7 }, good_stroke).report().string.shape()
  finger = shape[shape.size - 1]
  expect shape[0].along == 0.0 and shape[0].aside.abs() < 1e-9
  expect finger.along.is_near(2.0 / 3.0, 0.002) and finger.aside.abs() < 1e-9
}
