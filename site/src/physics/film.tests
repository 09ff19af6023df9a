import ../rules/bow { Stroke }
import ../rules/notes { Note }
import ./helpers { bowed, good_stroke, open_d }

test "a film shows one vibration in two seconds, with the slips that were counted" {
  (pressure, expected) = each((60, 1), (15, 3))
  report = bowed(open_d, Stroke { ..good_stroke, pressure }).report()
  expect report.stretch.slips_per_vibration().round() == F64(expected)

  var film = Film(report.string)
  var frames = 0, slips = 0, was_slipping = false
  while not film.advance(0.01) {
    frames += 1
    if film.string.is_slipping() and not was_slipping { slips += 1 }
    was_slipping = film.string.is_slipping()
  }

  expect slips == expected
  expect 196 <= frames <= 202
}

test "a singing string swings as far as Helmholtz said it would" {
  // The middle moves through speed * period / (4 * place), which is 0.25 * 327 / (4 * 60 / 690).
  film = Film(bowed(open_d, good_stroke).report().string)
  middles = film.outlines.map(shape => shape[33].aside).sorted()
  expect film.string.shape()[33].along.is_near(0.5, 0.01)
  expect (middles[middles.size - 1] - middles[0]).is_near(235.0, 30.0)
}

test "the string is held still at the bridge and at the finger" {
  shape = bowed(Note { string: :g, stop: 7 }, good_stroke).report().string.shape()
  finger = shape[shape.size - 1]
  expect shape[0].along == 0.0 and shape[0].aside.abs() < 1e-9
  expect finger.along.is_near(2.0 / 3.0, 0.002) and finger.aside.abs() < 1e-9
}
