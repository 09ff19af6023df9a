import ./helpers { play, repeating }

test "slips are counted against the note's vibrations" {
  expect repeating([(40, 360)]).slips_per_vibration() == 1.0
  expect repeating([(30, 120), (30, 220)]).slips_per_vibration() == 2.0
  expect repeating([(40, 760)]).slips_per_vibration().to_fixed(1) == "0.5"
  expect repeating([(0, 400)]).slips_per_vibration() == 0.0
}

test "only the recent stretch is kept" {
  var stretch = repeating([(20, 180)])
  play(edit stretch, [(40, 360)], times: 19)
  expect stretch.finished == List.filled(18, Cycle { slipped: 40, stuck: 360 })
}

test "a stretch is full after 0.15 seconds" {
  var stretch = Stretch(400)
  play(edit stretch, [(0, sample_rate * 15 / 100 - 1)])
  expect not stretch.is_full()
  stretch.record(false)
  expect stretch.is_full()
}

test "a steady tone's slips stand still, in the middle of each vibration" {
  var stretch = repeating([(40, 360)])
  play(edit stretch, [(40, each(0, 100, 300))])
  expect stretch.latest_slips(1200) == [(200, 240), (600, 640), (1000, 1040)]
}

test "a string that never sticks shows one long slip, and one that never slips shows none" {
  expect repeating([(400, 0)]).latest_slips(1200) == [(0, 1200)]
  expect repeating([(0, 400)]).latest_slips(1200).is_empty()
}
