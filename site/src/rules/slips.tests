import ./helpers { play, repeating }

test "slips are counted against the note's vibrations" {
  expect repeating([(40, 360)]).slips_per_vibration() == 1.0
  expect repeating([(30, 120), (30, 220)]).slips_per_vibration() == 2.0
  expect repeating([(40, 760)]).slips_per_vibration().to_fixed(1) == "0.5"
  expect repeating([(0, 400)]).slips_per_vibration() == 0.0
}

test "only the recent stretch is kept" {
  var stretch = repeating([(20, 180)])
  play(edit stretch, [(40, 360)], times: 19)
  expect stretch.finished == List.filled(18, Cycle { slipped: 40, stuck: 360 })
}

test "a stretch is full after 0.15 seconds" {
  var stretch = Stretch(400)
  play(edit stretch, [(0, sample_rate * 15 / 100 - 1)])
  expect not stretch.is_full()
  stretch.record(false)
  expect stretch.is_full()
}
